#!/usr/bin/env python3
"""Checks that what buyers have fetched doesn't make the server refuse a command."""
from support.filling import (
    fetch_as_new_buyers,
    fill,
    fill_with_editions,
    fresh_server,
    license_only,
    publish,
    theme,
)
from support.harness import Client, Marketplace

# Its descriptions are large, so a few buyers do what thousands would in slow/many_fetches.py.
long_files = {f"{i:0255}": [b""] * 256 for i in range(390)}

with fresh_server("64M"):
    publish("w", long_files)
    fetch_as_new_buyers("w", 150)
    publish("w", theme(10_000))

# Whichever command fills the server after that, a restart makes room for next to no more.
for memory, buyers in [("64M", 150), ("128M", 40), ("128M", 300)]:
    for add in [fill_with_editions, lambda: len(fill(20_000)), lambda: len(fill(128 << 10, 8))]:
        with fresh_server(memory) as server:
            publish("t", license_only)
            publish("w", long_files)
            fetch_as_new_buyers("w", buyers)
            before = add()
            server.restart()
            after = add()
            assert after <= 1 + before // 50, (memory, buyers, before, after)

# The buyers fetch while the edition is on its way.
with fresh_server("64M"):
    publish("w", long_files)
    shop = Marketplace()
    shop.write("PUBLISH w")
    for i in range(20_000):
        shop.write(f"FILE theme/assets/file-{i}.css\nINSERT license")
    shop.stream.flush()
    fetch_as_new_buyers("w", 150)
    assert shop.ask("END") == ["OK", "2"]

# Nor do they keep later buyers from their transfers.
with fresh_server("128M"):
    publish("w", long_files)
    publish("t", {"video": [bytes(30_000_000)]})
    shop = Marketplace()
    shop.set_details("ann", "t", {})
    download, size, _ = shop.begin("ann", "t")
    fetch_as_new_buyers("w", 300)
    clients = [Client() for _ in range(100)]
    for client in clients:
        client.ok(f"GET {download} 0 {size}")
