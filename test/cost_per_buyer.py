#!/usr/bin/env python3
"""Checks that each further buyer costs little memory and time, whatever makes a copy large."""
from support.harness import Client, Marketplace, fresh_server, pause_transfer

BUYERS, RANGES, RANGE_SIZE = 50, 20, 4_096
MEMORY_PER_CONNECTION = 512 << 10  # what src/estimates.stet allows

# Each copy is too large for a socket's buffers, so the server has to wait partway through it.
photo = {"photo": [bytes(20_000_000)]}
bundles = {
    "long-paths": ({f"{i:0255}": ["license"] for i in range(19_999)}, b""),
    "short-paths": ({f"{i}": [] for i in range(19_999)}, b""),
    "many-parts": ({"a": [b"x", "license"] * 49_999}, b""),
    "many-files-of-many-parts": ({f"{i:0255}": [b"x", "license"] * 128 for i in range(390)}, b""),
    "long-license": ({"a": ["license"]}, bytes(1_000_000)),
}

too_costly = []
for name, (files, license) in bundles.items():
    with fresh_server() as server:
        shop = Marketplace()
        shop.publish(name, {**files, **photo})
        downloads = [
            shop.sell(f"buyer-{i}", name, {"license": license + b"%d" % i}) for i in range(BUYERS)
        ]

        # What it takes to make a description is freed again, so the first isn't counted.
        server.crash_and_restart()
        Client().get(downloads[0].id, 0, 1)
        memory_before, time_before = server.memory(), server.processor_time()
        transfers = [pause_transfer(download) for download in downloads]
        memory = (server.memory() - memory_before) // BUYERS
        first = server.processor_time() - time_before
        for transfer in transfers:
            transfer.client.close()

        # The buyers take turns, and their later ranges should each be far cheaper than their first.
        client, time_before = Client(), server.processor_time()
        for i in range(RANGES):
            for download, size, _ in downloads:
                client.get(download, (size - RANGE_SIZE) * i // (RANGES - 1), RANGE_SIZE)
        later = server.processor_time() - time_before

    print(f"{name}: {memory >> 10} KB each, {first:.2f} s at first, {later:.2f} s later", flush=True)
    if memory > MEMORY_PER_CONNECTION or later > 4 * first + 0.5:
        too_costly.append(name)

assert not too_costly, too_costly
