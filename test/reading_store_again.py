#!/usr/bin/env python3
"""Checks that no client suffers when the server reads its store again to use freed memory."""
from support.bundles import license_only, theme, video
from support.filling import fill, ok, publish, revoke_every_second
from support.harness import Client, Marketplace, fresh_server, in_parallel, pause_transfer


def pause_anns_transfer():
    return pause_transfer(Marketplace().sell("ann", "w", {"license": b"Pro"}))


def cancel_and_fetch(sales):
    client, shop = Client(), Marketplace()
    for sale in sales:
        assert len(client.get(sale.download, 0, 8_112)) == 8_112
        shop.ok(f"CANCEL {sale.download}")
        assert Client().ask(f"STAT {sale.download}") == ["ERR", "missing"]


# The store is read again while other clients are at work, and while transfers hold an edition.
large_theme = {**theme(10_000), **video(20_000_000)}
with fresh_server("96M") as server:
    publish("t", license_only)
    publish("w", large_theme)
    transfers = [pause_anns_transfer() for _ in range(10)]
    sales = revoke_every_second(fill(8_000))
    jobs = [lambda: len(fill(12_000))] + [lambda i=i: cancel_and_fetch(sales[i::4]) for i in range(4)]
    assert in_parallel(lambda job: job(), jobs)[0] > 0.6 * len(sales)
    for transfer in transfers:
        transfer.check_finishes()

# It waits for transfers that hold so many editions that a second copy of each wouldn't fit.
with fresh_server("96M") as server:
    publish("t", license_only)
    transfers = []
    for _ in range(12):
        publish("w", large_theme)
        transfers.append(pause_anns_transfer())
    sales = revoke_every_second(fill(8_000))
    fill(12_000)
    assert ok(f"CANCEL {sales[0].download}") == []
    assert server.peak_memory() < 96 << 20

    for transfer in transfers:
        transfer.check_finishes()
    assert len(fill(12_000)) > 100
