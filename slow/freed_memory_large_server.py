#!/usr/bin/env python3
"""Does as test/freed_memory_any_size.py does, with a larger server and with far more sales."""
from support.bundles import license_only
from support.filling import check_restart_gains_little, fill, publish, revoke
from support.harness import fresh_server

for memory, size, keep_one_in, new_size in [("512M", 2_000, 2, 3_000), ("128M", 200, 10, 20_000)]:
    with fresh_server(memory) as server:
        publish("t", license_only)
        revoke([sale for i, sale in enumerate(fill(size)) if i % keep_one_in])
        check_restart_gains_little(server, lambda: len(fill(new_size)))
