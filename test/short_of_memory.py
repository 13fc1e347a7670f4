#!/usr/bin/env python3
"""Has several clients at once send drawn requests to a small server, until long after it's full.

Each request has to get its whole reply, or ERR down and nothing more, or a reply that's cut short
and right as far as it goes. Each edition has to be saved with its pack, or leave none.
"""
import collections
import os
import random
import re
import threading
import zlib

from support.harness import TOKEN, Client, Marketplace, fresh_server, in_parallel

# A larger field may wait 30 s for memory, so slow/large_fields.py tries those.
MAX_FIELD = int(os.environ.get("MAX_FIELD", 128 << 10))
rng = random.Random(4)


def publish(bundle, file_count):
    files = "".join(f"FILE theme/assets/icon-{i}.svg\nDATA 1\nx\n" for i in range(file_count))
    return f"PUBLISH {bundle}\n{files}END\n".encode()


def set_details(buyer, size):
    return f"DETAILS {buyer} aurora\nFIELD license {size}\n{'x' * size}\nEND\n".encode()


def draw_request(name):
    """Returns a request, a pattern for its reply's line, and the bytes that follow that."""
    start = rng.randrange(len(copy))
    part = memoryview(copy)[start:]
    header = f"OK {len(part)} {zlib.crc32(part):08x}"
    return rng.choice([
        lambda: (publish(name, rng.choice([1, rng.randint(1, 20_000)])), "OK 1", b""),
        lambda: (set_details(name, rng.choice([MAX_FIELD, rng.randrange(MAX_FIELD)])), "OK", b""),
        lambda: (f"BEGIN buyer-{rng.randrange(50)} aurora\n".encode(), r"OK \w+ \d+ \w+", b""),
        lambda: (f"STAT {download}\n".encode(), f"OK {size} {crc:08x}", b""),
        lambda: (f"CRC {download} {start} {len(part)}\n".encode(), header, b""),
        lambda: (f"GET {download} {start} {len(part)}\n".encode(), header, part),
    ])()


def send_all(client, requests):
    try:
        client.socket.sendall(b"".join(request for request, _, _ in requests))
    except OSError:
        pass  # The server has hung up, and what it said first is checked below.


def pipeline(requests):
    """Returns how the connection ended."""
    client = Client()
    threading.Thread(target=send_all, args=(client, requests)).start()
    try:
        for request, pattern, body in requests:
            line = client.stream.readline().decode()
            if line == "ERR down\n":
                assert client.read_up_to(1) == b""
                return "down"
            assert re.fullmatch(pattern + "\n", line), (request[:40], line)
            received = client.read_up_to(len(body))
            assert received == body[: len(received)]
            if len(received) < len(body):
                return "cut short"
        return "whole"
    finally:
        client.close()


def is_published(bundle):
    """If it is, this also checks that a copy of it can be downloaded."""
    shop = Marketplace()
    shop.set_details("ann", bundle, {})
    words = shop.ask(f"BEGIN ann {bundle}")
    if words != ["ERR", "missing"]:
        shop.get(words[1], 0, int(words[2]))
    shop.close()
    return words[0] == "OK"


for memory in ["24M", "48M"]:
    with fresh_server(memory) as server:
        shop = Marketplace()
        shop.publish("aurora", {f"{i}": [rng.randbytes(500), "license"] for i in range(2_000)})
        for i in range(50):
            shop.set_details(f"buyer-{i}", "aurora", {"license": b"Buyer %d" % i})
        download, size, crc = shop.begin("buyer-0", "aurora")
        copy = shop.get(download, 0, size)

        sign_in = (f"AUTH {TOKEN}\n".encode(), "OK", b"")
        pipelines = [[sign_in] + [draw_request(f"n{i}-{j}") for j in range(3)] for i in range(200)]
        endings = collections.Counter(in_parallel(pipeline, pipelines, threads=8))
        assert endings["whole"] and endings["down"], endings
        assert Client().get(download, 0, size) == copy
        packs = os.listdir("data/packs")

        server.memory_limit = None
        server.crash_and_restart()
        sent = [request for requests in pipelines for request, _, _ in requests]
        bundles = [each.split(None, 2)[1].decode() for each in sent if each.startswith(b"PUBLISH")]
        editions = 1 + sum(map(is_published, bundles))
        assert len(packs) == editions, f"{len(packs)} packs for {editions} editions"
