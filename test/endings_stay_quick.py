#!/usr/bin/env python3
"""Checks that CANCEL and REVOKE are about as quick beside many other buyers' downloads."""
from support.bundles import license_only
from support.filling import fetch_as_new_buyers, publish
from support.harness import Marketplace, fresh_server


def time_endings(server):
    sales, shop = fetch_as_new_buyers("t", 500), Marketplace()
    before = server.processor_time()
    for buyer, download in sales:
        shop.ok(f"CANCEL {download}")
        shop.ok(f"REVOKE {buyer} t")
    return server.processor_time() - before


with fresh_server("512M") as server:
    publish("t", license_only)
    alone = time_endings(server)
    fetch_as_new_buyers("t", 10_000)
    beside_others = time_endings(server)
    print(f"{alone:.2f} s alone, {beside_others:.2f} s beside others")
    assert beside_others < 3 * alone + 0.3
