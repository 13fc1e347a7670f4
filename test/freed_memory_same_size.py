#!/usr/bin/env python3
"""Checks that each way of ending things gives a full server room for as much of the same again."""
import os

from support.bundles import license_only
from support.filling import cancel, fill, fill_with_editions, ok, publish, revoke
from support.harness import fresh_server

# Revoking every sale makes room for new ones.
with fresh_server("128M"):
    publish("t", license_only)
    sales = fill(20_000, fetches=True)
    assert len(sales) > 2_000
    revoke(sales)
    assert len(fill(20_000, fetches=True)) > 0.9 * len(sales)

# One buyer has every download, and each way of ending them frees their cached details too.
with fresh_server("48M"):
    publish("t", license_only)
    first_count = None
    for command in ["CANCEL", "REVOKE", "WITHDRAW", None]:
        sales = fill(100_000, fetches=True, only_buyer="ann")
        first_count = first_count or len(sales)
        assert len(sales) > 0.9 * first_count > 100
        if command == "CANCEL":
            cancel(sales)
        elif command == "REVOKE":
            assert ok("REVOKE ann t") == [str(len(sales))]
        elif command == "WITHDRAW":
            assert ok("WITHDRAW t 1") == [str(len(sales))]
            publish("t", license_only)

# Editions have filled the memory.
with fresh_server("48M"):
    icons = {f"theme/assets/icon-{i}.svg": [] for i in range(500)}
    count = fill_with_editions("t", icons)
    assert ok("PRUNE t") == [str(count - 1)] and len(os.listdir("data/packs")) == 1
    assert fill_with_editions("t", icons) > 0.9 * count > 100
