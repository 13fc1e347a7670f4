#!/usr/bin/env python3
"""Checks that what buyers have fetched doesn't make the server refuse a command."""
from support.bundles import long_files, theme, video
from support.filling import fetch_as_new_buyers, publish
from support.harness import Marketplace, fresh_server, pause_transfer

# A few buyers do here what thousands do in slow/many_fetches.py.
with fresh_server("64M"):
    publish("w", long_files)
    fetch_as_new_buyers("w", 150)
    publish("w", theme(10_000))

# The buyers fetch while the edition is on its way.
with fresh_server("64M"):
    publish("w", long_files)
    shop = Marketplace()
    shop.write("PUBLISH w")
    for i in range(20_000):
        shop.write(f"FILE theme/assets/file-{i}.css\nINSERT license")
    shop.stream.flush()
    fetch_as_new_buyers("w", 150)
    assert shop.ask("END") == ["OK", "2"]

# Nor do they keep later buyers from their transfers.
with fresh_server("128M"):
    publish("w", long_files)
    publish("t", video(30_000_000))
    shop = Marketplace()
    download = shop.sell("ann", "t", {})
    fetch_as_new_buyers("w", 300)
    transfers = [pause_transfer(download) for _ in range(100)]
