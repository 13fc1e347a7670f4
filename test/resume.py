#!/usr/bin/env python3
"""Resumes downloads from data folders that earlier builds saved (rule 4).

Each archive has a data folder, and the copies that its build served, named by their ids. If this
fails, the change would break downloads that have begun, so mend the code and keep the archive.
"""
import shutil
import tarfile
import zlib
from contextlib import contextmanager
from pathlib import Path

from support.harness import Client, Marketplace, Server

earlier_builds = Path(__file__).parent / "earlier_builds"
archives = sorted(earlier_builds.glob("*.tar.gz"))
assert archives


def check_resumes(download, copy):
    client, size = Client(), len(copy)
    assert client.ok(f"STAT {download}") == [str(size), f"{zlib.crc32(copy):08x}"]
    for have in [size // 2, 0, 1, size - 1]:
        assert client.ok(f"CRC {download} 0 {have}") == [str(have), f"{zlib.crc32(copy[:have]):08x}"]
        assert copy[:have] + client.get(download, have, size - have) == copy


@contextmanager
def unpacked(path):
    """Puts an archive's data folder in place, and gives its copies."""
    with tarfile.open(path) as archive:
        archive.extractall()
    yield {file.name: file.read_bytes() for file in Path("copies").iterdir()}
    shutil.rmtree("data")
    shutil.rmtree("copies")


for path in archives:
    with unpacked(path) as copies:
        assert len(copies) >= 4

        with Server():
            for download, copy in copies.items():
                check_resumes(download, copy)

            # The purchases were kept too, so BEGIN finds the download that she already has.
            shop = Marketplace()
            assert shop.begin("zoe", "aurora")[0] in copies
            shop.publish("aurora", {"LICENSE": ["license"]})
            assert shop.begin("zoe", "aurora")[0] not in copies

        # They still resume once this build has written to the folder.
        with Server():
            for download, copy in copies.items():
                check_resumes(download, copy)

# This one also has the bundle `old`, whose files are LICENSE, license and `notes.`.
with unpacked(earlier_builds / "2027-01-09-clashing-paths.tar.gz") as copies, Server():
    shop = Marketplace()
    download, size, crc = shop.begin("ann", "old")
    assert (size, crc) == (297, 0x77C5A6D9)
    assert Client().get(download, 0, size) == copies[download]

    shop.set_details("bob", "old", {"license": b"Robert"})
    download, size, crc = shop.begin("bob", "old")
    assert (size, crc) == (300, 0x1499F27E)
    assert zlib.crc32(Client().get(download, 0, size)) == crc

    shop.write("PUBLISH old\nFILE LICENSE\nINSERT license\nFILE license")
    shop.write("DATA 3", b"MIT")
    shop.write("FILE notes.")
    shop.write("DATA 1", b"x")
    assert shop.ask("END") == ["ERR", "duplicate"]
