#!/usr/bin/env python3
"""Checks that one command can end far more downloads than the store could remove in one change."""
from support.bundles import license_only
from support.filling import fill, ok, publish
from support.harness import Client, fresh_server

with fresh_server("40M"):
    publish("t", license_only)
    counts = []
    for command in ["REVOKE ann t", "WITHDRAW t 1", None]:
        sales = fill(4_000, only_buyer="ann")
        counts.append(len(sales))
        if command:
            assert ok(command) == [str(len(sales))]
            assert Client().ask(f"STAT {sales[-1].download}") == ["ERR", "missing"]
        if command == "WITHDRAW t 1":
            publish("t", license_only)
    assert min(counts) > 0.9 * max(counts) > 4_000, counts
