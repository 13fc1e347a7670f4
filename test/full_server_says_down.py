#!/usr/bin/env python3
"""Fills a server that has 128 MB, and expects it to say so, and to go on serving downloads."""
import os
import time

from support.harness import Client, Marketplace, check_whole, fresh_server, totals_of

OK, DOWN = ["OK"], ["ERR", "down"]
icons = [(f"theme/assets/icon-{i}.svg", b"x") for i in range(20_000)]


def begin_download():
    shop = Marketplace()
    shop.publish("aurora", {"LICENSE": ["license"], "photo": [bytes(1_000_000)]})
    begun = shop.sell("ann", "aurora", {"license": b"Ann"})
    shop.close()
    return begun


def set_largest_details(buyer):
    shop = Marketplace()
    shop.write(f"DETAILS {buyer} aurora")
    shop.write("FIELD license 1048576", bytes(1_048_576))
    reply = shop.ask("END")
    shop.close()
    return reply


def publish_icons(pauses=0):
    """Sends all of the upload before it reads, and takes 0.1 s longer for each pause."""
    shop = Marketplace()
    shop.write("PUBLISH icons")
    for path, contents in icons:
        shop.write(f"FILE {path}\nDATA {len(contents)}", contents)
    for _ in range(pauses):
        shop.write("INSERT license")
        shop.stream.flush()
        time.sleep(0.1)
    reply = shop.ask("END")
    shop.close()
    return reply


with fresh_server("128M"):
    download = begin_download()
    packs = os.listdir("data/packs")

    replies = [set_largest_details(f"buyer-{i}") for i in range(150)]
    assert all(reply in [OK, DOWN] for reply in replies) and DOWN in replies, replies
    assert publish_icons() == DOWN
    assert publish_icons(pauses=10) == DOWN
    assert os.listdir("data/packs") == packs
    check_whole(download)

# Buyers stay connected until there's no connection left.
with fresh_server("128M"):
    download = begin_download()
    clients, stat = [], OK + totals_of(download)
    while len(clients) < 500:
        clients.append(Client())
        reply = clients[-1].ask(f"STAT {download.id}")
        if reply != stat:
            break

    assert reply == DOWN, (len(clients), reply)
    assert clients[0].ask(f"STAT {download.id}") == stat
