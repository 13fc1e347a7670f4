#!/usr/bin/env python3
"""Checks the modes in a copy with Python's ZIP reader, and runs a script that `unzip` unpacked."""
import os
import shutil
import subprocess
import zlib
from pathlib import Path

from support.harness import Client, Marketplace, Server, modes_in


def copy_of(bundle, files):
    shop = Marketplace()
    shop.publish(bundle, files)
    download, size, crc = shop.sell("ann", bundle, {"license": b"Pro"})
    copy = Client().get(download, 0, size)
    assert zlib.crc32(copy) == crc
    return copy


with Server():
    paths = {f"f{i}.sh" if i % 2 else f"f{i}.css": i % 2 for i in range(20_000)}
    many = copy_of("many", {path: ["license"] for path in paths})
    assert (len(many), zlib.crc32(many)) == (1_937_802, 0xDBE94B18)
    assert modes_in(many) == {
        path: "-rwxr-xr-x" if is_script else "-rw-r--r--" for path, is_script in paths.items()
    }

    small = copy_of("s", {"LICENSE": ["license"], "install.sh": [b"#!/bin/sh\necho ", "license", b"\n"]})
    assert modes_in(small) == {"LICENSE": "-rw-r--r--", "install.sh": "-rwxr-xr-x"}

if shutil.which("unzip"):
    Path("s.zip").write_bytes(small)
    subprocess.run(["unzip", "-q", "s.zip"], check=True)
    assert subprocess.check_output(["./install.sh"]) == b"Pro\n"
    assert os.stat("LICENSE").st_mode == 0o100644
else:
    Path(os.environ["SKIP_FILE"]).write_text("running a copy's script needs unzip")
