#!/usr/bin/env python3
"""Has 150 buyers of one large theme all download it at once, from a server that has 512 MB."""
import os
import shutil
import zlib

from support.harness import Client, Marketplace, Server

os.environ["STET_MEMORY"] = "512M"
files = {f"theme/assets/icons/set-{i // 100}/icon-{i}.svg": [bytes(1_000)] for i in range(19_999)}
files["LICENSE"] = ["license"]

with Server():
    shop = Marketplace()
    shop.publish("aurora", files)
    transfers = []
    for i in range(150):
        shop.set_details(f"buyer-{i}", "aurora", {"license": b"Licensed to buyer %d" % i})
        download, size, crc = shop.begin(f"buyer-{i}", "aurora")
        client = Client()
        client.ok(f"GET {download} 0 {size}")  # The rest waits until everyone has begun.
        transfers.append((client, size, crc))

    for client, size, crc in transfers:
        assert zlib.crc32(client.stream.read(size)) == crc

shutil.rmtree("data")
