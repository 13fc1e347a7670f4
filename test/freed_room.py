#!/usr/bin/env python3
"""Checks that freed room takes longer licenses with no restart, and that nobody suffers for it."""
import zlib

from support.filling import (
    check_restart_gains_little,
    fill,
    fresh_server,
    license_only,
    ok,
    publish,
    revoke_every_second,
    theme,
)
from support.harness import Client, Marketplace, in_parallel

with fresh_server("128M") as server:
    publish("t", license_only)
    revoke_every_second(fill(2_000))
    check_restart_gains_little(server, lambda: len(fill(3_000)))


def pause_transfer(bundle):
    """Returns the client, and the size and the CRC that it's owed."""
    shop, client = Marketplace(), Client()
    shop.set_details("ann", bundle, {"license": b"Pro"})
    download, size, crc = shop.begin("ann", bundle)
    client.ok(f"GET {download} 0 {size}")
    return client, size, crc


def check_finishes(client, size, crc):
    assert zlib.crc32(client.stream.read(size)) == crc


def cancel_and_fetch(sales):
    client, shop = Client(), Marketplace()
    for sale in sales:
        assert len(client.get(sale.download, 0, 8_112)) == 8_112
        shop.ok(f"CANCEL {sale.download}")
        assert Client().ask(f"STAT {sale.download}") == ["ERR", "missing"]


# The store is read again while other clients are at work, and while transfers hold an edition.
video = {"video": [bytes(20_000_000)]}
with fresh_server("96M") as server:
    publish("t", license_only)
    publish("w", {**theme(10_000), **video})
    transfers = [pause_transfer("w") for _ in range(10)]
    sales = revoke_every_second(fill(8_000))
    jobs = [lambda: len(fill(12_000))] + [lambda i=i: cancel_and_fetch(sales[i::4]) for i in range(4)]
    assert in_parallel(lambda job: job(), jobs)[0] > 0.6 * len(sales)
    for transfer in transfers:
        check_finishes(*transfer)

# It waits for transfers that hold so many editions that a second copy of each wouldn't fit.
with fresh_server("96M") as server:
    publish("t", license_only)
    transfers = []
    for _ in range(12):
        publish("w", {**theme(10_000), **video})
        transfers.append(pause_transfer("w"))
    sales = revoke_every_second(fill(8_000))
    fill(12_000)
    assert ok(f"CANCEL {sales[0].download}") == []
    assert server.peak_memory() < 96 << 20

    for transfer in transfers:
        check_finishes(*transfer)
    assert len(fill(12_000)) > 100
