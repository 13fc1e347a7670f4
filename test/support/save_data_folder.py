"""Saves a data folder, and the copies that the same build serves from it, for test/resume.py.

Run it again after a change to the saved types, with a new name. Never replace an archive, since
it stands for downloads that buyers have already begun. From the test folder:

    PROGRAM=$PWD/../tmp/main PORT=9000 python3 -m support.save_data_folder earlier_builds/NAME.tar.gz
"""
import os
import sys
import tarfile
import tempfile

from support.harness import Client, Marketplace, Server

# It covers three of a pack's blocks. They all differ, and yet it compresses well.
photo = bytes(i % 251 for i in range(150_000))
first_edition = {
    "LICENSE": ["license"],
    "empty": [],
    "photos/été 1.jpg": [photo],
    "css/site.css": [b"/* ", "license", b" */ a { color: ", "color", b"", b" }"],
}
# The last file has too many parts for one stretch.
tools = {"README": [b"Run it"], "install.sh": [b"echo ", "license"], "bin/long": ["license"] * 300}
zoe = {"license": "Licensed to Zoë\n".encode(), "color": b"teal"}


def save_copy(shop, buyer, bundle):
    download, size, _ = shop.begin(buyer, bundle)
    with open(f"copies/{download}", "wb") as file:
        file.write(Client().get(download, 0, size))


with tarfile.open(sys.argv[1], "x:gz") as archive, tempfile.TemporaryDirectory() as folder:
    os.chdir(folder)
    os.mkdir("copies")
    with Server():
        shop = Marketplace()
        shop.publish("aurora", first_edition)
        shop.publish("birch", {"key": ["key"]})
        shop.set_details("zoe", "aurora", zoe)
        save_copy(shop, "zoe", "aurora")
        shop.set_details("bob", "aurora", {"color": b"", "license": bytes(range(256)), "spare": b"x"})
        save_copy(shop, "bob", "aurora")
        shop.set_details("zoe", "birch", {"key": b"1234"})
        save_copy(shop, "zoe", "birch")
        shop.publish("aurora", {**first_edition, "NEWS": [b"The second edition"]})
        shop.set_details("zoe", "aurora", {**zoe, "color": b"red"})
        save_copy(shop, "zoe", "aurora")
        shop.publish("birch", {"key": ["key"]})
        shop.ok("WITHDRAW birch 2")
        shop.publish("tools", tools)
        shop.set_details("ann", "tools", {"license": b"Pro"})
        save_copy(shop, "ann", "tools")
        shop.publish("s", {"LICENSE": ["license"], "install.sh": [b"#!/bin/sh\necho ", "license", b"\n"]})

    archive.add("data")
    archive.add("copies")
