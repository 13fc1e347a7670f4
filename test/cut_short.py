#!/usr/bin/env python3
"""Ends downloads of 200 MB while their readers have paused."""
import os
import random
import time
import zlib

from support.harness import Client, Marketplace, fresh_server, pause_transfer

MB = 1_000_000
photo = random.Random(5).randbytes(MB) * 200


def pause_both():
    """Returns Ann's transfer and Bob's."""
    return [pause_transfer(shop.sell(buyer, "t", {}), after=MB) for buyer in ["ann", "bob"]]


def check_cut_short(transfer):
    received = transfer.read_on()
    assert len(received) < 50 * MB and copy.startswith(received), len(received)


def check_prompt(command, reply):
    start = time.monotonic()
    assert shop.ok(command) == reply
    assert time.monotonic() - start < 2, command


with fresh_server():
    shop = Marketplace()
    shop.publish("t", {"photo": [photo]})
    download, size, crc = shop.sell("bob", "t", {})
    copy = Client().get(download, 0, size)
    assert zlib.crc32(copy) == crc and photo in copy

    for command, reply in [("REVOKE ann t", ["1"]), ("CANCEL {}", [])]:
        ann, bob = pause_both()
        check_prompt(command.format(ann.download.id), reply)
        check_cut_short(ann)
        assert bob.read_on() == copy

    ann, bob = pause_both()
    check_prompt("WITHDRAW t 1", ["2"])
    assert os.listdir("data/packs") == []
    check_cut_short(ann)
    check_cut_short(bob)
