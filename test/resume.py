#!/usr/bin/env python3
"""Resumes downloads from data folders that earlier builds saved (rule 4).

Each archive has a data folder, and the copies that its build served, named by their ids. If this
fails, the change would break downloads that have begun, so mend the code and keep the archive.
"""
import shutil
import tarfile
import zlib
from pathlib import Path

from support.harness import Client, Marketplace, Server

archives = sorted((Path(__file__).parent / "earlier_builds").glob("*.tar.gz"))
assert archives


def check_resumes(download, copy):
    client, size = Client(), len(copy)
    assert client.ok(f"STAT {download}") == [str(size), f"{zlib.crc32(copy):08x}"]
    for have in [size // 2, 0, 1, size - 1]:
        assert client.ok(f"CRC {download} 0 {have}") == [str(have), f"{zlib.crc32(copy[:have]):08x}"]
        assert copy[:have] + client.get(download, have, size - have) == copy


for path in archives:
    with tarfile.open(path) as archive:
        archive.extractall()
    copies = {file.name: file.read_bytes() for file in Path("copies").iterdir()}
    assert len(copies) >= 4

    with Server():
        for download, copy in copies.items():
            check_resumes(download, copy)

        # The purchases were kept too, so BEGIN finds the download that she already has.
        shop = Marketplace()
        assert shop.begin("zoe", "aurora")[0] in copies
        shop.publish("aurora", {"LICENSE": ["license"]})
        assert shop.begin("zoe", "aurora")[0] not in copies

    # They still resume once this build has written to the folder.
    with Server():
        for download, copy in copies.items():
            check_resumes(download, copy)

    shutil.rmtree("data")
    shutil.rmtree("copies")
