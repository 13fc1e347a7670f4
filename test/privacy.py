#!/usr/bin/env python3
"""Checks that a stranger can't guess a download's id, or find a copy in the files or log (rule 6)."""
import os
import stat

from support.harness import TOKEN, Client, Marketplace, fresh_server

LICENSE = b"Licensed to Ann of 12 Elm Street"


def check_data_is_private():
    for folder, _, names in os.walk("data"):
        assert names
        for path in [folder] + [os.path.join(folder, name) for name in names]:
            assert stat.S_IMODE(os.stat(path).st_mode) & 0o077 == 0, f"others can use {path}"


def begin_downloads(log):
    """Sends the same requests to a new server each time, and returns the ids that it gives."""
    with fresh_server(log=log) as server:
        shop = Marketplace()
        shop.publish("aurora", {"LICENSE": [b"Theme: ", "license"]})
        downloads = []
        for i in range(64):
            download, size, _ = shop.sell(f"buyer-{i}", "aurora", {"license": LICENSE})
            assert LICENSE in Client().get(download, 0, size)
            assert Client().ask(f"GET {download} 1 {size}") == ["ERR", "range"]
            downloads.append(download)

        # A pack that can't be read is logged.
        [pack] = os.listdir("data/packs")
        os.truncate(f"data/packs/{pack}", 1)
        assert Client().ask(f"GET {download} 40 1") == ["ERR", "down"]

        server.kill()
        check_data_is_private()
    return downloads


os.umask(0)  # Whatever keeps the files private has to be the server's own doing.
with open("log", "wb") as log:
    downloads = begin_downloads(log) + begin_downloads(log)

# No id comes twice, and each of the 128 bits varies. By chance, that fails once in 2^114 runs.
assert len(set(downloads)) == 128 and all(len(download) == 32 for download in downloads)
for bit in range(128):
    assert {int(download, 16) >> bit & 1 for download in downloads} == {0, 1}, bit

with open("log") as log:
    logged = log.read()
assert "damaged" in logged
for secret in [TOKEN, LICENSE.decode(), *downloads]:
    assert secret not in logged
