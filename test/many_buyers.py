#!/usr/bin/env python3
"""Has 150 buyers of one large theme all download it at once, from a server that has 512 MB."""
import os
import shutil
import zlib

from support.harness import Client, Marketplace, Server, in_parallel

os.environ["STET_MEMORY"] = "512M"
files = {f"theme/assets/icons/set-{i // 100}/icon-{i}.svg": [bytes(1_000)] for i in range(19_999)}
files["LICENSE"] = ["license"]


def finish(transfer):
    client, (_, size, crc) = transfer
    total = 0
    for at in range(0, size, 1 << 20):
        total = zlib.crc32(client.stream.read(min(1 << 20, size - at)), total)
    assert total == crc


with Server():
    shop = Marketplace()
    shop.publish("aurora", files)
    downloads = []
    for i in range(150):
        shop.set_details(f"buyer-{i}", "aurora", {"license": b"Licensed to buyer %d" % i})
        downloads.append(shop.begin(f"buyer-{i}", "aurora"))

    # Nobody reads any of their copy until all of the transfers are under way.
    clients = []
    for download, size, _ in downloads:
        clients.append(Client())
        clients[-1].ok(f"GET {download} 0 {size}")
    in_parallel(finish, zip(clients, downloads), threads=len(clients))

shutil.rmtree("data")
