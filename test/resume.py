#!/usr/bin/env python3
"""Resumes downloads from data folders that earlier builds saved (rule 4).

Each archive has a data folder, and the copies that its build served, named by their ids. If this
fails, the change would break downloads that have begun, so mend the code and keep the archive.
"""
import shutil
import tarfile
import zlib
from contextlib import contextmanager
from pathlib import Path

from support.harness import Client, Marketplace, Server, modes_in

earlier_builds = Path(__file__).parent / "earlier_builds"
archives = sorted(earlier_builds.glob("*.tar.gz"))
assert archives


def check_resumes(download, copy):
    client, size = Client(), len(copy)
    assert client.ok(f"STAT {download}") == [str(size), f"{zlib.crc32(copy):08x}"]
    for have in [size // 2, 0, 1, size - 1]:
        assert client.ok(f"CRC {download} 0 {have}") == [str(have), f"{zlib.crc32(copy[:have]):08x}"]
        assert copy[:have] + client.get(download, have, size - have) == copy


def has_ended(download):
    return Client().ask(f"STAT {download}") == ["ERR", "missing"]


@contextmanager
def unpacked(path):
    """Puts an archive's data folder in place, and gives its copies."""
    with tarfile.open(path) as archive:
        archive.extractall()
    yield {file.name: file.read_bytes() for file in Path("copies").iterdir()}
    shutil.rmtree("data")
    shutil.rmtree("copies")


for path in archives:
    with unpacked(path) as copies:
        assert len(copies) >= 4

        with Server():
            for download, copy in copies.items():
                check_resumes(download, copy)

            # The purchases were kept too, so BEGIN finds the download that she already has.
            shop = Marketplace()
            assert shop.begin("zoe", "aurora")[0] in copies
            shop.publish("aurora", {"LICENSE": ["license"]})
            assert shop.begin("zoe", "aurora")[0] not in copies

        # They still resume once this build has written to the folder.
        with Server():
            for download, copy in copies.items():
                check_resumes(download, copy)

# This one also has the bundle `old`, whose files are LICENSE, license and `notes.`.
with unpacked(earlier_builds / "2027-01-09-clashing-paths.tar.gz") as copies, Server():
    shop = Marketplace()
    download, size, crc = shop.begin("ann", "old")
    assert (size, crc) == (297, 0x77C5A6D9)
    assert Client().get(download, 0, size) == copies[download]

    shop.set_details("bob", "old", {"license": b"Robert"})
    download, size, crc = shop.begin("bob", "old")
    assert (size, crc) == (300, 0x1499F27E)
    assert zlib.crc32(Client().get(download, 0, size)) == crc

    shop.write("PUBLISH old\nFILE LICENSE\nINSERT license\nFILE license")
    shop.write("DATA 3", b"MIT")
    shop.write("FILE notes.")
    shop.write("DATA 1", b"x")
    assert shop.ask("END") == ["ERR", "duplicate"]

# In this one, which didn't record buyers, Ann began A and then B of the bundle `t`, and Bob began C.
with unpacked(earlier_builds / "2027-01-09-before-endings.tar.gz") as copies, Server():
    a = "e86740790340a4a3388072c2cc595176"
    b = "91fa71147703abf53b7e4bae83c0a434"
    c = "b1780164d6a5d0e226592c00215648a0"
    shop = Marketplace()
    shop.publish("t", {"LICENSE": ["license"], "v": [b"2"]})
    assert shop.ok("PRUNE t") == ["0"]
    d, size, crc = shop.begin("ann", "t")
    assert (size, crc) == (195, 0x7B4D96B0)

    assert shop.ok("REVOKE ann t") == ["2"]
    assert has_ended(b) and has_ended(d)
    for download in [a, c]:
        assert shop.ok(f"STAT {download}") == ["194", "3e835342"]
        check_resumes(download, copies[download])

    assert shop.ok("WITHDRAW t 1") == ["2"]
    assert has_ended(a) and has_ended(c)

    # Zoe has begun nothing since the upgrade, so her earlier download takes a CANCEL.
    assert shop.ok("REVOKE zoe aurora") == ["1"]
    [earlier] = [id for id, copy in copies.items() if b"teal" in copy]
    check_resumes(earlier, copies[earlier])
    shop.ok(f"CANCEL {earlier}")
    assert has_ended(earlier)

# This one records both of Zoe's downloads, and that edition 2 of `birch` was withdrawn.
with unpacked(earlier_builds / "2027-01-09-endings.tar.gz"), Server():
    shop = Marketplace()
    assert shop.ok("REVOKE zoe aurora") == ["2"]
    assert shop.ask("PUBLISH birch\nFILE key\nEND") == ["OK", "3"]

# This one is from before scripts were executable. Nobody has bought `s`, and Ann has begun `tools`.
with unpacked(earlier_builds / "2027-01-09-before-scripts.tar.gz") as copies:
    earlier = "73d7f4d0d16e7f8d22c61168302042f7"
    with Server():
        shop = Marketplace()
        shop.set_details("ann", "s", {"license": b"Pro"})
        download, size, crc = shop.begin("ann", "s")
        assert (size, crc) == (230, 0xF95BC907)
        assert modes_in(Client().get(download, 0, size)) == {
            "LICENSE": "-rw-r--r--",
            "install.sh": "-rwxr-xr-x",
        }

        # She gets a second download, which differs only in one byte for each script.
        later, size, _ = shop.begin("ann", "tools")
        copy = Client().get(later, 0, size)
        assert list(modes_in(copy).values()) == ["-rw-r--r--", "-rwxr-xr-x", "-rwxr-xr-x"]
        assert size == len(copies[earlier])
        assert [(a, b) for a, b in zip(copies[earlier], copy) if a != b] == [(0xA4, 0xED)] * 2
        check_resumes(earlier, copies[earlier])

    with Server():
        shop = Marketplace()
        assert shop.begin("ann", "tools")[0] == later
        check_resumes(earlier, copies[earlier])
        check_resumes(later, copy)
        assert shop.ok("REVOKE ann tools") == ["2"]
        assert has_ended(earlier) and has_ended(later)
