"""Starts the built server, and speaks its protocol over real sockets."""
import collections
import io
import os
import shutil
import socket
import stat
import subprocess
import zipfile
import zlib
from concurrent.futures import ThreadPoolExecutor
from contextlib import contextmanager, suppress

PORT = int(os.environ["PORT"])
TOKEN = "a-token-for-the-scripts"
CHUNK_SIZE = 1 << 20

Download = collections.namedtuple("Download", "id size crc")


class Server:
    """Runs the server for the length of a `with` block, and then kills it."""

    def __init__(self, memory_limit=None, log=None):
        self.memory_limit, self.log = memory_limit, log

    def __enter__(self):
        self.start()
        return self

    def __exit__(self, *_):
        self.kill()

    def start(self):
        limit = {"STET_MEMORY": self.memory_limit} if self.memory_limit else {}
        self.process = subprocess.Popen(
            [os.environ["PROGRAM"], "--listen", f"127.0.0.1:{PORT}"],
            env={**os.environ, "TOKENS": f"shop:{TOKEN}", **limit},
            stdout=subprocess.PIPE,
            stderr=self.log,
        )
        assert self.process.stdout.readline().startswith(b"listening"), "the server didn't start"

    def kill(self):
        self.process.kill()
        self.process.wait()

    def restart(self):
        """Stops it with SIGTERM, which has to end it cleanly."""
        self.process.terminate()
        assert self.process.wait() == 0
        self.start()

    def crash_and_restart(self):
        self.kill()
        self.start()

    def memory(self, measure="VmRSS"):
        with open(f"/proc/{self.process.pid}/status") as status:
            line = next(line for line in status if line.startswith(measure))
        return int(line.split()[1]) * 1024

    def peak_memory(self):
        return self.memory("VmHWM")

    def processor_time(self):
        """Returns seconds, which other work on the machine hardly adds to."""
        with open(f"/proc/{self.process.pid}/stat") as file:
            user, system = file.read().rpartition(")")[2].split()[11:13]
        return (int(user) + int(system)) / os.sysconf("SC_CLK_TCK")


@contextmanager
def fresh_server(memory_limit=None, log=None):
    """Runs a server that has no data yet, and deletes its data afterward."""
    try:
        with Server(memory_limit, log) as server:
            yield server
    finally:
        shutil.rmtree("data", ignore_errors=True)


class Client:
    def __init__(self, address=None):
        self.socket = socket.create_connection(("127.0.0.1", PORT), 120, address and (address, 0))
        self.stream = self.socket.makefile("rwb")

    def close(self):
        self.stream.close()
        self.socket.close()

    def write(self, line, body=None):
        self.stream.write(f"{line}\n".encode())
        if body is not None:
            self.stream.write(body + b"\n")

    def ask(self, line):
        """Returns the words of the reply."""
        self.write(line)
        self.stream.flush()
        return self.stream.readline().decode().split()

    def ok(self, line):
        """Returns the words that follow OK."""
        words = self.ask(line)
        assert words[:1] == ["OK"], (line, words)
        return words[1:]

    def get(self, download, offset, size):
        """Returns a range, after checking it against the checksum that came with it."""
        told_size, crc = self.ok(f"GET {download} {offset} {size}")
        data = self.stream.read(size)
        assert (int(told_size), len(data), int(crc, 16)) == (size, size, zlib.crc32(data))
        return data

    def read_up_to(self, count):
        """Returns fewer bytes if the connection is closed or reset first."""
        received = bytearray()
        with suppress(ConnectionResetError):
            while more := self.stream.read1(min(CHUNK_SIZE, count - len(received))):
                received += more
        return received


class Marketplace(Client):
    def __init__(self):
        super().__init__()
        self.ok(f"AUTH {TOKEN}")

    def publish(self, bundle, files):
        self.send_files(bundle, files)
        self.ok("END")

    def send_files(self, bundle, files):
        """Sends a PUBLISH up to its END. A file's parts are bytes or the names of fields."""
        self.write(f"PUBLISH {bundle}")
        for path, parts in files.items():
            self.write(f"FILE {path}")
            for part in parts:
                if isinstance(part, str):
                    self.write(f"INSERT {part}")
                else:
                    self.write(f"DATA {len(part)}", part)

    def set_details(self, buyer, bundle, fields):
        self.write(f"DETAILS {buyer} {bundle}")
        for name, value in fields.items():
            self.write(f"FIELD {name} {len(value)}", value)
        self.ok("END")

    def begin(self, buyer, bundle):
        download, size, crc = self.ok(f"BEGIN {buyer} {bundle}")
        return Download(download, int(size), int(crc, 16))

    def sell(self, buyer, bundle, fields):
        self.set_details(buyer, bundle, fields)
        return self.begin(buyer, bundle)


class Transfer(collections.namedtuple("Transfer", "client download received", defaults=[b""])):
    """A GET of a whole copy, whose reader has paused."""

    def read_on(self):
        """Returns all that has arrived by the time that it finishes or is cut short."""
        return self.received + self.client.read_up_to(self.download.size - len(self.received))

    def check_finishes(self):
        """Keeps none of the copy, which may have gigabytes."""
        count, crc = len(self.received), zlib.crc32(self.received)
        while more := self.client.read_up_to(min(CHUNK_SIZE, self.download.size - count)):
            count, crc = count + len(more), zlib.crc32(more, crc)
        assert (count, crc) == (self.download.size, self.download.crc)


def pause_transfer(download, after=0):
    """Asks for the whole copy on a new connection, and reads only `after` of its bytes."""
    client = Client()
    assert client.ok(f"GET {download.id} 0 {download.size}") == totals_of(download)
    return Transfer(client, download, client.stream.read(after))


def check_whole(download):
    pause_transfer(download).check_finishes()


def totals_of(download):
    """Returns the words that follow OK in the reply to STAT."""
    return [str(download.size), f"{download.crc:08x}"]


def in_parallel(work, items, threads=16):
    with ThreadPoolExecutor(threads) as pool:
        return list(pool.map(work, items))


def modes_in(copy):
    """Returns each path's mode, as `ls -l` would show it."""
    files = zipfile.ZipFile(io.BytesIO(copy)).infolist()
    return {file.filename: stat.filemode(file.external_attr >> 16) for file in files}


def size_on_disk(folder):
    return sum(
        os.path.getsize(os.path.join(parent, name))
        for parent, _, names in os.walk(folder)
        for name in names
    )
