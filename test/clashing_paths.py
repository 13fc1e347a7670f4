#!/usr/bin/env python3
"""Publishes drawn bundles, and expects just those to be accepted that unpack without a loss.

Each is unpacked into a model of a folder that ignores case and Unicode form, by Python's tables.
"""
import collections
import io
import os
import random
import sys
import unicodedata
import zipfile

from support.harness import Client, Marketplace, Server

rng = random.Random(3)


def caseless(name):
    return unicodedata.normalize("NFD", unicodedata.normalize("NFD", name).casefold())


def loses_a_file(paths):
    top = {}
    for path in paths:
        *folders, name = map(caseless, path.split("/"))
        folder = top
        for each in folders:
            folder = folder.setdefault(each, {})
            if folder == "a file":
                return True
        if name in folder:
            return True
        folder[name] = "a file"
    return False


def respellings(name):
    forms = [unicodedata.normalize(form, name) for form in ["NFC", "NFD", "NFKD"]]
    return [name, name.upper(), name.lower(), name.casefold(), name[::-1], *forms]


# U+0345 folds to a letter, so it matters that marks are put in order first. The others have a case
# that's longer or special, or only look like a letter, a dot, a space or a slash.
awkward = "aAeEéÉsSßẞkK\u212aiIıİσςΣᾳﬁf\u0301\u0323\u0345ａ．\u00a0／. "
with_spellings = [
    c for c in map(chr, range(0x80, sys.maxunicode + 1)) if caseless(c) != c and not "가" <= c <= "힢"
]


def draw_paths():
    names = ["".join(rng.choices(awkward, k=rng.randint(1, 3))) for _ in range(2)]
    return [
        "/".join(rng.choice(respellings(rng.choice(names))) for _ in range(rng.randint(1, 3)))
        for _ in range(rng.randint(2, 3))
    ]


def expected_replies(paths):
    """A bundle that has both faults may be refused for either."""
    replies = ["duplicate"] if loses_a_file(paths) else []
    if any(not name or name[-1] in ". " for path in paths for name in path.split("/")):
        replies.append("bad")
    return replies or ["OK"]


def publish(paths):
    shop = Marketplace()
    words = shop.ask("PUBLISH t\n" + "".join(f"FILE {path}\n" for path in paths) + "END")
    shop.close()
    return words[0] if words[0] == "OK" else words[1]


with Server():
    shop, buyer, counts = Marketplace(), Client(), collections.Counter()
    shop.set_details("ann", "t", {})
    bundles = [draw_paths() for _ in range(1_500)] + [[c, caseless(c)] for c in with_spellings]
    for paths in bundles:
        reply = publish(paths)
        assert reply in expected_replies(paths), (ascii(paths), reply)
        counts[reply] += 1
        if reply == "OK":
            download, size, _ = shop.begin("ann", "t")
            assert zipfile.ZipFile(io.BytesIO(buyer.get(download, 0, size))).namelist() == paths

    assert min(counts[reply] for reply in ["OK", "duplicate", "bad"]) >= 100, counts
    assert len(os.listdir("data/packs")) == counts["OK"]
