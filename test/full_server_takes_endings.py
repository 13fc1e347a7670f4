#!/usr/bin/env python3
"""Checks that a full server takes each command that ends something, at the first try."""
from support.bundles import license_only, long_files, theme
from support.filling import fill, ok, publish, revoke
from support.harness import Client, fresh_server

# It has an edition of many files, and has just been restarted.
with fresh_server("64M") as server:
    publish("t", license_only)
    publish("big", theme(20_000))
    for _ in range(3):
        publish("u", {"a": [b"1"]})
    first, second, *_ = fill(20_000)
    for command, reply in [
        (f"CANCEL {first.download}", []),
        (f"REVOKE {second.buyer} t", ["1"]),
        ("WITHDRAW u 1", ["0"]),
        ("PRUNE u", ["1"]),
    ]:
        server.restart()
        assert ok(command) == reply

# The largest details fill it, again and again.
with fresh_server("128M"):
    publish("t", license_only)
    for _ in range(6):
        revoke(fill(128 << 10, field_count=8))

# The cached descriptions of a full server's downloads don't take what memory is left.
with fresh_server("48M"):
    publish("t", long_files)
    sales, client = fill(200_000), Client()
    for _, download in sales:
        client.get(download, 0, 1)
    assert ok("WITHDRAW t 1") == [str(len(sales))]
