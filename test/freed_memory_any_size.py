#!/usr/bin/env python3
"""Checks that room that's freed in any way takes nine tenths of what it would after a restart."""
from support.bundles import license_only
from support.filling import (
    cancel,
    check_restart_gains_little,
    fill,
    fill_with_editions,
    ok,
    publish,
    revoke,
    revoke_every_second,
)
from support.harness import Marketplace, fresh_server


def withdraw_all(sales):
    assert ok("WITHDRAW t 1") == [str(len(sales))]
    publish("t", license_only)


def shorten_details(sales):
    # A full server refuses any DETAILS, so a few buyers go first.
    revoke(sales[: len(sales) // 10])
    shop = Marketplace()
    for sale in sales[len(sales) // 10 :]:
        shop.set_details(sale.buyer, "t", {})


# However the room was freed, and whatever had it, anything else can use it.
for free, add in [
    (revoke_every_second, fill_with_editions),
    (cancel, lambda: len(fill(40_000))),
    (withdraw_all, lambda: len(fill(12_000))),
    (withdraw_all, lambda: len(fill(4_000))),
    (shorten_details, lambda: len(fill(128 << 10))),
]:
    with fresh_server("96M") as server:
        publish("t", license_only)
        free(fill(8_000))
        check_restart_gains_little(server, add)

# Half of a larger server is freed, and takes licenses that are only a little longer.
with fresh_server("128M") as server:
    publish("t", license_only)
    revoke_every_second(fill(2_000))
    check_restart_gains_little(server, lambda: len(fill(3_000)))
