#!/usr/bin/env python3
"""Checks that a full server takes the commands that free its memory, and then uses it again."""
import itertools
import os
from contextlib import closing

from support.bundles import license_only, long_files
from support.filling import numbers, ok
from support.harness import Client, Marketplace, fresh_server


def sell_until_full(license_size, fetches=False, only_buyer=None):
    """Returns each sale's buyer and download."""
    sales = []
    with closing(Marketplace()) as shop:
        while True:
            number = next(numbers)
            buyer = only_buyer or f"buyer-{number}"
            shop.write(f"DETAILS {buyer} t")
            shop.write(f"FIELD license {license_size}", b"%0*d" % (license_size, number))
            reply = shop.ask("END")
            if reply == ["OK"]:
                reply = shop.ask(f"BEGIN {buyer} t")
            if reply == ["ERR", "down"]:
                return sales
            sales.append((buyer, reply[1]))
            if fetches:
                shop.get(reply[1], 0, 1)


def publish_until_full(files):
    """Returns how many editions it published."""
    with closing(Marketplace()) as shop:
        for count in itertools.count():
            shop.write("PUBLISH t")
            for path in files:
                shop.write(f"FILE {path}")
            reply = shop.ask("END")
            if reply == ["ERR", "down"]:
                return count
            assert reply[0] == "OK", reply


# Revoking every sale makes room for new ones.
with fresh_server("128M"):
    Marketplace().publish("t", license_only)
    sales = sell_until_full(20_000, fetches=True)
    assert len(sales) > 2_000
    shop = Marketplace()
    for buyer, _ in sales:
        assert shop.ok(f"REVOKE {buyer} t") == ["1"]
    assert len(sell_until_full(20_000, fetches=True)) > 0.9 * len(sales)

# One buyer has every download, and each way of ending them frees their cached details too.
with fresh_server("48M"):
    Marketplace().publish("t", license_only)
    first_count = None
    for command in ["CANCEL", "REVOKE", "WITHDRAW", None]:
        sales = sell_until_full(100_000, fetches=True, only_buyer="ann")
        first_count = first_count or len(sales)
        assert len(sales) > 0.9 * first_count > 100
        if command == "CANCEL":
            for _, download in sales:
                assert ok(f"CANCEL {download}") == []
        elif command == "REVOKE":
            assert ok("REVOKE ann t") == [str(len(sales))]
        elif command == "WITHDRAW":
            assert ok("WITHDRAW t 1") == [str(len(sales))]
            Marketplace().publish("t", license_only)

# Each command ends far more downloads than the store could remove in one change.
with fresh_server("40M"):
    Marketplace().publish("t", license_only)
    counts = []
    for command in ["REVOKE ann t", "WITHDRAW t 1", None]:
        sales = sell_until_full(4_000, only_buyer="ann")
        counts.append(len(sales))
        if command:
            assert ok(command) == [str(len(sales))]
            assert Client().ask(f"STAT {sales[-1][1]}") == ["ERR", "missing"]
        if command == "WITHDRAW t 1":
            Marketplace().publish("t", license_only)
    assert min(counts) > 0.9 * max(counts) > 4_000, counts

# Editions have filled the memory.
with fresh_server("48M"):
    icons = [f"theme/assets/icon-{i}.svg" for i in range(500)]
    count = publish_until_full(icons)
    assert ok("PRUNE t") == [str(count - 1)] and len(os.listdir("data/packs")) == 1
    assert publish_until_full(icons) > 0.9 * count > 100

# The cached descriptions of a full server's downloads don't take what memory is left.
with fresh_server("48M"):
    Marketplace().publish("t", long_files)
    sales, client = sell_until_full(200_000), Client()
    for _, download in sales:
        client.get(download, 0, 1)
    assert ok("WITHDRAW t 1") == [str(len(sales))]


def sell(count):
    shop, sales = Marketplace(), []
    for _ in range(count):
        buyer = f"buyer-{next(numbers)}"
        download = shop.sell(buyer, "t", {"license": b"Pro"}).id
        shop.get(download, 0, 1)
        sales.append((buyer, download))
    return sales


def time_endings(server):
    sales, shop = sell(500), Marketplace()
    before = server.processor_time()
    for buyer, download in sales:
        shop.ok(f"CANCEL {download}")
        shop.ok(f"REVOKE {buyer} t")
    return server.processor_time() - before


# CANCEL and REVOKE are about as quick beside many other buyers' downloads.
with fresh_server("512M") as server:
    Marketplace().publish("t", license_only)
    alone = time_endings(server)
    sell(10_000)
    beside_others = time_endings(server)
    print(f"{alone:.2f} s alone, {beside_others:.2f} s beside others")
    assert beside_others < 3 * alone + 0.3
