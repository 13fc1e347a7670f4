#!/usr/bin/env python3
"""Checks that the cache of descriptions stays near its 128 MiB, whatever makes a description large."""
from support.bundles import long_files
from support.harness import Client, Marketplace, fresh_server, totals_of

# The cache, the description that's being made, and what the allocator holds on to.
MAX_GROWTH = 190_000_000

# The last kind has the largest descriptions there are, and keeping them all would take over 250 MB.
bundles = {
    "long-paths": ({f"{i:0255}": ["license"] for i in range(20_000)}, b"", 24),
    "short-paths": ({f"{i}": [] for i in range(20_000)}, b"", 70),
    "many-parts": ({"a": [b"x", "license"] * 50_000}, b"", 70),
    "long-license": ({"a": ["license"]}, bytes(1_000_000), 300),
    "many-files-of-many-parts": (long_files, b"", 800),
}

for name, (files, license, count) in bundles.items():
    with fresh_server() as server:
        shop = Marketplace()
        shop.publish(name, files)
        downloads = [shop.sell("ann", name, {"license": license + b"%d" % i}) for i in range(count)]

        server.crash_and_restart()
        client, before = Client(), server.peak_memory()
        # The first is asked for again, once it has been evicted.
        for download in downloads + downloads[:1]:
            assert client.ok(f"CRC {download.id} 0 {download.size}") == totals_of(download)
        growth = server.peak_memory() - before
        print(f"{name}: {growth / 1e6:.0f} MB", flush=True)
        assert growth < MAX_GROWTH, name
