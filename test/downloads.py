#!/usr/bin/env python3
"""Downloads copies from the built server, and checks them with Python's own ZIP reader and CRC."""
import io
import os
import random
import zipfile
import zlib

from support.harness import (
    Client,
    Download,
    Marketplace,
    Server,
    in_parallel,
    pause_transfer,
    size_on_disk,
)

rng = random.Random(1)
files = {
    "LICENSE": ["license"],
    "empty": [],
    "photos/été 1.jpg": [rng.randbytes(20_000_000)],
    **{
        f"css/{i}.css": [b"/* ", "license", b" */", rng.randbytes(rng.randrange(9_000)), "color"]
        for i in range(300)
    },
}
fields = {"license": "Licensed to Zoë\n".encode() * 40, "color": b"teal"}


def fetch(download, start, end):
    """Fetches `start..end` in random ranges, each on its own connection."""
    cuts = sorted([start, end] + [rng.randrange(start, end) for _ in range(60)])
    ranges = zip(cuts, cuts[1:])
    return b"".join(in_parallel(lambda r: Client().get(download, r[0], r[1] - r[0]), ranges))


def check_unpacks(copy):
    archive = zipfile.ZipFile(io.BytesIO(copy))
    assert archive.namelist() == list(files)
    for path, parts in files.items():
        expected = b"".join(fields[part] if isinstance(part, str) else part for part in parts)
        assert archive.read(path) == expected, path


# A download begins. Then its details and its bundle change, and the server is killed mid-upload.
with Server():
    shop = Marketplace()
    shop.publish("aurora", files)
    [pack] = os.listdir("data/packs")
    download, size, crc = shop.sell("zoe", "aurora", fields)
    first_half = fetch(download, 0, size // 2)

    # A hundred more copies, of 20 MB each, take less than 1 MB of the disk in all.
    before = size_on_disk("data")
    for i in range(100):
        Client().get(shop.sell(f"buyer-{i}", "aurora", {**fields, "color": b"#%d" % i}).id, 0, 1_000)
    assert size_on_disk("data") - before < 1_000_000

    shop.set_details("zoe", "aurora", {"license": b"Someone else", "color": b"red"})
    shop.publish("aurora", {"LICENSE": ["license"]})
    shop.write("PUBLISH aurora\nFILE big\nDATA 99000000", bytes(50_000_000))
    shop.stream.flush()
    assert len(os.listdir("data/packs")) == 3

with Server():
    assert len(os.listdir("data/packs")) == 2
    copy = first_half + fetch(download, size // 2, size)
    assert (len(copy), zlib.crc32(copy)) == (size, crc)
    check_unpacks(copy)

    client = Client()
    for _ in range(300):
        start, end = sorted(rng.randrange(size + 1) for _ in range(2))
        told = client.ok(f"CRC {download} {start} {end - start}")
        assert told == [str(end - start), f"{zlib.crc32(copy[start:end]):08x}"]

    # Damage in the middle of the pack ends a transfer, and no wrong byte is sent.
    with open(f"data/packs/{pack}", "r+b") as file:
        file.seek(10_000_000)
        file.write(b"rot")
    received = pause_transfer(Download(download, size, crc)).read_on()
    assert len(received) < size and copy.startswith(received)
    assert Client().ask(f"GET {download} 10000000 10") == ["ERR", "down"]
    assert Client().get(download, 0, 1_000) == copy[:1_000]
