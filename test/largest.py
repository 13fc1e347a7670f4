#!/usr/bin/env python3
"""Serves a copy that's at every limit at once: bytes, files, parts, paths and fields."""
import os
import random
import shutil
import sys
import time

from support.harness import Client, Marketplace, check_whole, fresh_server, in_parallel

MAX_COPY, FILES, FIELDS = 4_000_000_000, 20_000, 256

if shutil.disk_usage(".").free < 2 * MAX_COPY:
    with open(os.environ["SKIP_FILE"], "w") as file:
        file.write("it needs 8 GB of free disk space")
    sys.exit(0)

rng = random.Random(2)
fields = {f"f{i}": rng.randbytes(4_096) for i in range(FIELDS)}

# Each file has 5 parts and a path of 255 bytes. The last one takes the bytes that are left over.
records = FILES * (30 + 46 + 2 * 255) + 22
shared, left_over = divmod(MAX_COPY - records - FILES * (2 * 4_096 + 2), FILES)
block = rng.randbytes(shared)
files = {f"{i:0255}": [b"<", f"f{i % FIELDS}", block, "f0", b">"] for i in range(FILES)}
files[f"{FILES - 1:0255}"][2] += bytes(left_over)


def timed(name, work):
    start = time.monotonic()
    result = work()
    print(f"{name}: {time.monotonic() - start:.2f} s", flush=True)
    return result


def fetch_small_range(_):
    Client().get(download.id, rng.randrange(download.size - 100_000), 100_000)


with fresh_server() as server:
    shop = Marketplace()
    timed("PUBLISH", lambda: shop.publish("huge", files))
    shop.set_details("ann", "huge", fields)
    download = timed("BEGIN", lambda: shop.begin("ann", "huge"))
    assert download.size == MAX_COPY

    server.crash_and_restart()
    timed("GET of it all", lambda: check_whole(download))
    timed("500 connections", lambda: in_parallel(fetch_small_range, range(500), threads=100))
    assert server.peak_memory() < 250_000_000

    assert timed("WITHDRAW", lambda: Marketplace().ok("WITHDRAW huge 1")) == ["1"]
    assert os.listdir("data/packs") == []
