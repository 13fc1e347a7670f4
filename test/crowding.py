#!/usr/bin/env python3
"""Checks that buyers who hold all the connections that they can don't lock the marketplace out."""
from contextlib import closing

from support.filling import fresh_server
from support.harness import TOKEN, Client, Marketplace

SIZE = 30_000_108


def sell_video(buyers):
    """Returns their downloads."""
    with closing(Marketplace()) as shop:
        shop.publish("v", {"video": [bytes(30_000_000)]})
        for buyer in buyers:
            shop.set_details(buyer, "v", {})
        begun = [shop.begin(buyer, "v") for buyer in buyers]
    assert all(totals == [SIZE, 0x5042EC3E] for _, *totals in begun)
    return [download for download, _, _ in begun]


def check_four_get_in(download):
    shops = [Client() for _ in range(4)]
    for shop in shops:
        assert shop.ask(f"AUTH {TOKEN}") == ["OK"]
    assert shops[0].ask(f"CANCEL {download}") == ["OK"]
    assert shops[1].ask(f"STAT {download}") == ["ERR", "missing"]


for request in ["GET {} 0 30000108", "STAT {}"]:
    with fresh_server("128M"):
        [download] = sell_video(["ann"])
        held = [Client()]
        while (reply := held[-1].ask(request.format(download))) != ["ERR", "down"]:
            assert reply == ["OK", str(SIZE), "5042ec3e"]
            held.append(Client())
        held.pop().close()
        check_four_get_in(download)
