#!/usr/bin/env python3
"""Ends downloads of 200 MB while their readers have paused."""
import os
import random
import shutil
import time
import zlib

from support.harness import Client, Marketplace, Server

MB = 1_000_000
photo = random.Random(5).randbytes(MB) * 200


class Transfer:
    """A GET of a buyer's whole copy, which pauses after 1 MB."""

    def __init__(self, buyer):
        shop.set_details(buyer, "t", {})
        self.download, size, _ = shop.begin(buyer, "t")
        self.client = Client()
        self.client.ok(f"GET {self.download} 0 {size}")
        self.received = bytearray(self.client.stream.read(MB))

    def read_on(self):
        try:
            while len(self.received) < len(copy) and (more := self.client.stream.read1(MB)):
                self.received += more
        except ConnectionResetError:
            pass
        return self.received

    def check_cut_short(self):
        received = self.read_on()
        assert len(received) < 50 * MB and copy.startswith(received), len(received)


def check_prompt(command, reply):
    start = time.monotonic()
    assert shop.ok(command) == reply
    assert time.monotonic() - start < 2, command


try:
    with Server():
        shop = Marketplace()
        shop.publish("t", {"photo": [photo]})
        shop.set_details("bob", "t", {})
        download, size, crc = shop.begin("bob", "t")
        copy = Client().get(download, 0, size)
        assert zlib.crc32(copy) == crc and photo in copy

        for command, reply in [("REVOKE ann t", ["1"]), ("CANCEL {}", [])]:
            ann, bob = Transfer("ann"), Transfer("bob")
            check_prompt(command.format(ann.download), reply)
            ann.check_cut_short()
            assert bob.read_on() == copy

        ann, bob = Transfer("ann"), Transfer("bob")
        check_prompt("WITHDRAW t 1", ["2"])
        assert os.listdir("data/packs") == []
        ann.check_cut_short()
        bob.check_cut_short()
finally:
    shutil.rmtree("data", ignore_errors=True)
