#!/usr/bin/env python3
"""Checks that a server with 128 MB serves the downloads that began before sales filled it."""
import random

from support.bundles import license_only, video
from support.filling import fill, publish
from support.harness import Client, Marketplace, check_whole, fresh_server, totals_of

# One file has very many parts.
for pairs, size, crc in [(20_000, 80_114, 0x47D8F6FE), (50_000, 200_114, 0xE0B0FEF1)]:
    with fresh_server("128M") as server:
        publish("t", license_only)
        publish("p", {"data.sql": [b"x", "license"] * pairs})
        shop = Marketplace()
        download = shop.sell("ann", "p", {"license": b"Pro"})
        assert (download.size, download.crc) == (size, crc)
        fill(20_000)
        server.restart()

        assert Client().ok(f"GET {download.id} 0 10") == ["10", "eacd4121"]
        check_whole(download)

# Editions are at the limit on parts, however those are divided among files, and details are at
# theirs. The last is as costly as any to describe, since each of its long files has its own header.
rng = random.Random(7)
fields = {f"{i:064}": rng.randbytes(1 if i else 1_000) for i in range(255)}
fields["license"] = rng.randbytes((1 << 20) - 1_254)
layouts = [[100_000 // count] * count for count in [1, 2, 30, 389, 392, 20_000]]
layouts += [[80_000] + [1] * 19_999, [256, 1] * 389]

for layout in layouts:
    with fresh_server("128M") as server:
        files = {
            f"{i:0255}": [rng.choice([b"x", f"{rng.randrange(255):064}"]) for _ in range(count)]
            for i, count in enumerate(layout)
        }
        files[f"{0:0255}"][0] = "license"
        publish("t", license_only)
        publish("p", files)
        shop = Marketplace()
        download = shop.sell("ann", "p", fields)
        fill(20_000)

        for _ in range(2):
            check_whole(download)
            assert Client().ok(f"STAT {download.id}") == totals_of(download)
            server.restart()

# Sales leave a smaller server room for a transfer too.
with fresh_server("32M"):
    publish("t", license_only)
    publish("v", video(1_000_000))
    shop = Marketplace()
    download = shop.sell("ann", "v", {})
    fill(20_000)
    check_whole(download)
