#!/usr/bin/env python3
"""Checks that no client suffers when the server reads its store again to use freed memory."""
import subprocess
from concurrent.futures import ThreadPoolExecutor

from support.bundles import license_only, theme, video
from support.filling import fill, ok, publish, revoke_every_second, sell_until_stopped
from support.harness import Client, Marketplace, fresh_server, in_parallel, pause_transfer

large_theme = {**theme(10_000), **video(20_000_000)}


def pause_anns_transfer():
    return pause_transfer(Marketplace().sell("ann", "w", {"license": b"Pro"}))


def pause_transfers_of_new_editions(count):
    transfers = []
    for _ in range(count):
        publish("w", large_theme)
        transfers.append(pause_anns_transfer())
    return transfers


def cancel_and_fetch(sales):
    client, shop = Client(), Marketplace()
    for sale in sales:
        assert len(client.get(sale.download, 0, 8_112)) == 8_112
        shop.ok(f"CANCEL {sale.download}")
        assert Client().ask(f"STAT {sale.download}") == ["ERR", "missing"]


# The store is read again while other clients are at work, and while transfers hold an edition.
with fresh_server("96M") as server:
    publish("t", license_only)
    publish("w", large_theme)
    transfers = [pause_anns_transfer() for _ in range(10)]
    sales = revoke_every_second(fill(8_000))
    jobs = [lambda: len(fill(12_000))] + [lambda i=i: cancel_and_fetch(sales[i::4]) for i in range(4)]
    assert in_parallel(lambda job: job(), jobs)[0] > 0.6 * len(sales)
    for transfer in transfers:
        transfer.check_finishes()

# It waits for transfers that hold so many editions that a second copy of each wouldn't fit.
with fresh_server("96M") as server:
    publish("t", license_only)
    transfers = pause_transfers_of_new_editions(12)
    sales = revoke_every_second(fill(8_000))
    fill(12_000)
    assert ok(f"CANCEL {sales[0].download}") == []
    assert server.peak_memory() < 96 << 20

    for transfer in transfers:
        transfer.check_finishes()
    assert len(fill(12_000)) > 100

# With twenty such transfers, only counting their editions keeps it from reading the store too soon.
with fresh_server("96M") as server:
    publish("t", license_only)
    transfers = pause_transfers_of_new_editions(20)
    assert {transfer.download[1:] for transfer in transfers} == {(21_367_888, 0xE05DEFE8)}
    revoke_every_second(fill(8_000))
    fill(12_000)
    assert server.peak_memory() < 96 << 20

    for transfer in transfers:
        transfer.check_finishes()
    assert len(fill(12_000)) > 100


def stop_when_reading_again(server):
    for line in server.process.stderr:
        if b"reading the store again" in line:
            server.process.terminate()
            server.process.communicate()
            return server.process.returncode


# SIGTERM arrives while the store is being read, and no sale or ending is lost.
with fresh_server("96M", log=subprocess.PIPE) as server, ThreadPoolExecutor() as pool:
    exit_code = pool.submit(stop_when_reading_again, server)
    try:
        publish("t", license_only)
        sales = fill(8_000)
        kept = revoke_every_second(sales)
        later, _ = sell_until_stopped(12_000)
        assert exit_code.result(timeout=60) == 0
    finally:
        server.kill()

    server.log = None
    server.start()
    client = Client()
    for sale in kept + later:
        client.ok(f"STAT {sale.download}")
    for sale in sales[1::2]:
        assert Client().ask(f"STAT {sale.download}") == ["ERR", "missing"]
