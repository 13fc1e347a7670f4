#!/usr/bin/env python3
"""Checks that a server with 128 MB serves the downloads that began before sales filled it."""
import zlib

from support.filling import fill, fresh_server, license_only, publish
from support.harness import Client, Marketplace

# One file has very many parts.
for pairs, size, crc in [(20_000, 80_114, 0x47D8F6FE), (50_000, 200_114, 0xE0B0FEF1)]:
    with fresh_server("128M") as server:
        publish("t", license_only)
        publish("p", {"data.sql": [b"x", "license"] * pairs})
        shop = Marketplace()
        shop.set_details("ann", "p", {"license": b"Pro"})
        download, *totals = shop.begin("ann", "p")
        assert totals == [size, crc]
        fill(20_000)
        server.restart()

        assert Client().ok(f"GET {download} 0 10") == ["10", "eacd4121"]
        assert zlib.crc32(Client().get(download, 0, size)) == crc
