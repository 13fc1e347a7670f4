#!/usr/bin/env python3
"""Checks that buyers who hold all the connections that they can don't lock the marketplace out."""
import random
import threading
import time
from contextlib import closing, suppress

from support.bundles import license_only, video
from support.filling import fill, ok, publish, revoke
from support.harness import TOKEN, Client, Marketplace, Transfer, fresh_server, in_parallel

SIZE = 30_000_108


def sell_video(buyers):
    """Returns their downloads."""
    with closing(Marketplace()) as shop:
        shop.publish("v", video(30_000_000))
        downloads = [shop.sell(buyer, "v", {}) for buyer in buyers]
    assert all(totals == [SIZE, 0x5042EC3E] for _, *totals in downloads)
    return downloads


def check_four_get_in(download):
    shops = [Client() for _ in range(4)]
    for shop in shops:
        assert shop.ask(f"AUTH {TOKEN}") == ["OK"]
    assert shops[0].ask(f"CANCEL {download.id}") == ["OK"]
    assert shops[1].ask(f"STAT {download.id}") == ["ERR", "missing"]


for request in ["GET {} 0 30000108", "STAT {}"]:
    with fresh_server("128M"):
        [download] = sell_video(["ann"])
        held = [Client()]
        while (reply := held[-1].ask(request.format(download.id))) != ["ERR", "down"]:
            assert reply == ["OK", str(SIZE), "5042ec3e"]
            held.append(Client())
        held.pop().close()
        check_four_get_in(download)

# Buyers get exactly 120 connections, and silent clients don't take the rest.
with fresh_server("128M"):
    publish("t", license_only)
    with closing(Marketplace()) as shop:
        download = shop.sell("ann", "t", {"license": b"Pro"})
    buyers = []
    for _ in range(120):
        buyers.append(Client())
        assert buyers[-1].ask(f"STAT {download.id}") == ["OK", "115", "35693cfe"]
    with closing(Client()) as refused:
        assert refused.ask(f"STAT {download.id}") == ["ERR", "down"]
        assert refused.read_up_to(1) == b""

    silent = [Client() for _ in range(50)]
    time.sleep(1)
    shops = [Marketplace() for _ in range(4)]
    assert shops[0].ok(f"CANCEL {download.id}") == []

# Each way of holding a connection is a query, and what the buyer sends once it's been answered.
ways = [
    ("GET {} 0 30000108", b""),
    ("GET {} 0 100", b""),
    ("STAT {}", b""),
    ("CRC {} 0 100", b"STAT "),
    ("STAT {}", b"nonsense\n"),
    ("STAT {}", b"x" * 2_000),
]
rng = random.Random(2)


def crowd(downloads, chosen_ways, clients):
    """Adds clients until 20 have been refused, and closes none. Returns the paused transfers."""
    transfers, refusals = [], 0
    while refusals < 20:
        client, download = Client(f"127.0.0.{rng.randint(1, 200)}"), rng.choice(downloads)
        query, rest = rng.choice(chosen_ways)
        reply = client.ask(query.format(download.id))
        if reply == ["ERR", "down"]:
            refusals += 1
        elif reply[1] == str(SIZE) and query.startswith("GET"):
            transfers.append(Transfer(client, download))
            continue
        else:
            client.socket.sendall(rest)
        clients.append(client)
    return transfers


def check_finish(transfers):
    in_parallel(Transfer.check_finishes, transfers, threads=4)


def keep_sending(clients, is_over):
    """A server waits longer for a client that's still sending after its error."""
    while not is_over.wait(0.05):
        for client in clients[:]:
            with suppress(OSError):
                client.socket.send(b"x")


# However buyers hold on, four more get in, and the other transfers finish. The memory may be full
# too, and the marketplace may have connections already.
for chosen_ways in [[way] for way in ways] + [ways]:
    for is_full in [False, True]:
        with fresh_server("128M"):
            downloads = sell_video(["ann", "bob", "cy"])
            publish("t", license_only)
            sales = fill(20_000) if is_full else []
            pool = [Marketplace() for _ in range(rng.choice([0, 12]))]

            clients, is_over = [], threading.Event()
            threading.Thread(target=keep_sending, args=(clients, is_over), daemon=True).start()
            transfers = crowd(downloads, chosen_ways, clients)
            assert len(transfers) + len(clients) > 40
            check_four_get_in(downloads[0])
            revoke(sales[:10])
            is_over.set()

            check_finish([each for each in transfers[::10] if each.download != downloads[0]])

# Sales fill the server around transfers that are under way.
with fresh_server("128M"):
    downloads = sell_video(["ann", "bob"])
    publish("t", license_only)
    transfers = crowd(downloads[1:], ways[:1], [])
    sales = fill(20_000)
    check_four_get_in(downloads[0])
    assert ok("WITHDRAW t 1") == [str(len(sales))]
    check_finish(transfers)
