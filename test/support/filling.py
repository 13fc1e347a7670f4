"""Fills a server with sales of the bundle `t`, for the scripts about one that's short of room."""
import collections
import itertools
import os
import socket
import threading
from contextlib import closing, suppress

from support.bundles import theme
from support.harness import Marketplace

Sale = collections.namedtuple("Sale", "buyer download")

numbers = itertools.count()


def new_buyer():
    return f"buyer-{next(numbers)}"


def ok(command):
    with closing(Marketplace()) as shop:
        return shop.ok(command)


def publish(bundle, files):
    with closing(Marketplace()) as shop:
        shop.publish(bundle, files)


def fill(size, field_count=1, only_buyer=None, fetches=False):
    """Makes sales until ERR down, and returns them."""
    sales, last_reply = sell_until_stopped(size, field_count, only_buyer, fetches)
    assert last_reply == ["ERR", "down"], last_reply
    return sales


def sell_until_stopped(size, field_count=1, only_buyer=None, fetches=False):
    """Pipelines sales, and returns them and the last reply. Each field has `size` random bytes.

    With `fetches`, each sale waits until the last one's first byte has been fetched. A full server
    takes 30 s to refuse a field of over 128 KB, so several fields are quicker.
    """
    shop, buyers, sales = Marketplace(), [], []
    names = [b"license"] + [b"spare-%d" % i for i in range(1, field_count)]
    has_fetched = threading.Semaphore(0)

    def send():
        with suppress(OSError):
            while True:
                buyers.append(only_buyer or new_buyer())
                buyer = buyers[-1].encode()
                fields = b"".join(b"FIELD %s %d\n%s\n" % (name, size, os.urandom(size)) for name in names)
                shop.socket.sendall(b"DETAILS %s t\n%sEND\nBEGIN %s t\n" % (buyer, fields, buyer))
                if fetches:
                    has_fetched.acquire()

    def next_reply():
        with suppress(ConnectionResetError):
            return shop.stream.readline().decode().split()
        return []

    sender = threading.Thread(target=send, daemon=True)
    sender.start()
    while (reply := next_reply())[:1] == ["OK"]:
        if len(reply) > 1:
            sales.append(Sale(buyers[len(sales)], reply[1]))
            if fetches:
                shop.get(reply[1], 0, 1)
                has_fetched.release()

    with suppress(OSError):
        shop.socket.shutdown(socket.SHUT_RDWR)
    has_fetched.release()
    sender.join()
    shop.close()
    return sales, reply


def fill_with_editions(bundle="other", files=theme(3_000)):
    """Publishes the bundle until ERR down, and returns how many editions that added."""
    with closing(Marketplace()) as shop:
        for count in itertools.count():
            shop.send_files(bundle, files)
            reply = shop.ask("END")
            if reply == ["ERR", "down"]:
                return count
            assert reply[:1] == ["OK"], reply


def cancel(sales):
    with closing(Marketplace()) as shop:
        for sale in sales:
            assert shop.ok(f"CANCEL {sale.download}") == []


def revoke(sales):
    with closing(Marketplace()) as shop:
        for sale in sales:
            assert shop.ok(f"REVOKE {sale.buyer} t") == ["1"]


def revoke_every_second(sales):
    """Returns those that are left."""
    revoke(sales[1::2])
    return sales[::2]


def fetch_as_new_buyers(bundle, count):
    """Sells the bundle to that many buyers, who each fetch its first byte. Returns the sales."""
    sales = []
    with closing(Marketplace()) as shop:
        for i in range(count):
            buyer = new_buyer()
            download = shop.sell(buyer, bundle, {"license": b"Licensed to %d" % i})
            shop.get(download.id, 0, 1)
            sales.append(Sale(buyer, download.id))
    return sales


def check_restart_gains_little(server, add):
    """`add` fills the server, and returns a count. Nine tenths have to come before a restart."""
    before = add()
    server.restart()
    after = add()
    print(f"{before} before the restart, and {after} after it", flush=True)
    assert before >= 9 * after and before > 0
