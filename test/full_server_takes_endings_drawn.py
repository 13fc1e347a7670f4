#!/usr/bin/env python3
"""Draws histories that fill a server in different ways, and ends things whenever it's full.

Whatever is saved, and however it got there, each ending has to get its reply at the first try.
"""
import random

from support.bundles import license_only, theme
from support.filling import fill, ok, publish, revoke
from support.harness import Client, fresh_server

rng = random.Random(26)
bundles = [
    theme(10_000),
    {"data.sql": [b"x", "license"] * 25_000},
    {f"{i:0255}": [] for i in range(4_000)},
    {"a": [b"1"]},
]
# The size of a field, and how many there are.
details = [(8_000, 1), (20_000, 1), (4_000, 256), (128 << 10, 8)]


def cancel_one(sales, number):
    sale = sales.pop(rng.randrange(len(sales)))
    assert ok(f"CANCEL {sale.download}") == []
    assert Client().ask(f"STAT {sale.download}") == ["ERR", "missing"]


def revoke_one(sales, number):
    revoke([sales.pop(rng.randrange(len(sales)))])


def withdraw(sales, number):
    assert ok(f"WITHDRAW spare-{number} 2") == ["0"]


def prune(sales, number):
    assert ok(f"PRUNE spare-{number}") == ["1"]


for files in bundles:
    with fresh_server(rng.choice(["64M", "96M"])) as server:
        publish("t", license_only)
        publish("other", files)
        for number in 2 * list(range(4)):
            publish(f"spare-{number}", {"a": [b"1"]})

        sales = []
        for number, end in enumerate(rng.sample([cancel_one, revoke_one, withdraw, prune], 4)):
            sales += fill(*rng.choice(details))
            if rng.random() < 0.5:
                server.restart()
            end(sales, number)

            rng.shuffle(sales)
            revoke(sales[len(sales) // 2 :])
            del sales[len(sales) // 2 :]
