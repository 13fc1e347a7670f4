#!/usr/bin/env python3
"""Compares a server that buyers have fetched from with the same one after a restart."""
from support.bundles import license_only, long_files
from support.filling import fetch_as_new_buyers, fill, fill_with_editions, publish
from support.harness import fresh_server

# Whichever command fills the server after the fetches, a restart makes room for little more. With or
# without them, it frees a few megabytes that the runtime has kept for itself.
for memory, buyers in [("64M", 150), ("128M", 40), ("128M", 300)]:
    for add in [fill_with_editions, lambda: len(fill(20_000)), lambda: len(fill(128 << 10, 8))]:
        with fresh_server(memory) as server:
            publish("t", license_only)
            publish("w", long_files)
            fetch_as_new_buyers("w", buyers)
            before = add()
            server.restart()
            after = add()
            assert after <= 1 + before // 10, (memory, buyers, before, after)
