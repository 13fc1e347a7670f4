#!/usr/bin/env python3
"""Checks that a server that's full of 1 MiB licenses takes every REVOKE at the first try."""
from support.bundles import license_only
from support.filling import fill, publish, revoke, revoke_every_second
from support.harness import fresh_server

with fresh_server("128M"):
    publish("t", license_only)
    for _ in range(6):
        revoke(fill(1 << 20))

with fresh_server("128M"):
    publish("t", license_only)
    sales = revoke_every_second(fill(2_000))
    sales = revoke_every_second(sales + fill(20_000))
    fill(1 << 20)
    revoke(sales[:1])
