"""Starts the built broker, and talks to it over real sockets."""
import base64
import os
import resource
import shutil
import socket
import subprocess
import tempfile
import time
from collections import defaultdict
from contextlib import contextmanager

from samples import ruling

PROGRAM = os.environ["PROGRAM"]
PORT = int(os.environ["PORT"])
TOKEN = "a-token-for-these-scripts"
MAX_EDITORS = 10_000


def quick_folder():
    """Some scripts make hundreds of thousands of rulings, so this is in memory if there's room."""
    has_room = os.access("/dev/shm", os.W_OK) and shutil.disk_usage("/dev/shm").free > 2 << 30
    return tempfile.TemporaryDirectory(dir="/dev/shm" if has_room else None)


@contextmanager
def running_broker(max_files=None, **settings):
    """It starts with an empty sheet, unless DATA is given."""
    folder = quick_folder()
    _, all_files = resource.getrlimit(resource.RLIMIT_NOFILE)
    resource.setrlimit(resource.RLIMIT_NOFILE, (all_files, all_files))
    server = subprocess.Popen(
        [PROGRAM, "serve", "--listen", f"127.0.0.1:{PORT}"],
        env={**os.environ, "PUBLISHERS": f"press:{TOKEN}", "DATA": folder.name, **settings},
        stdout=subprocess.PIPE,
        preexec_fn=lambda: resource.setrlimit(resource.RLIMIT_NOFILE, [max_files or all_files] * 2),
    )
    try:
        assert server.stdout.readline().startswith(b"listening on ")
        yield server
    finally:
        server.kill()
        server.wait()
        folder.cleanup()


@contextmanager
def timed(what):
    start = time.monotonic()
    yield
    print(f"{what}: {time.monotonic() - start:.2f} s", flush=True)


def subscription(bits, since=None):
    line = f"subscribe editor {base64.b64encode(bits).decode()}"
    return line if since is None else f"{line} since {since}"


class Client:
    def __init__(self, narrow=False):
        """A narrow socket holds little, so that what's unread soon backs up into the broker."""
        self.socket = socket.socket()
        if narrow:
            self.socket.setsockopt(socket.SOL_SOCKET, socket.SO_RCVBUF, 4096)
            self.socket.setsockopt(socket.IPPROTO_TCP, socket.TCP_MAXSEG, 1024)
        self.socket.settimeout(60)
        self.socket.connect(("127.0.0.1", PORT))
        self.lines = self.socket.makefile("rb")

    def send(self, line):
        self.socket.sendall(line.encode() + b"\n")

    def read(self):
        return self.lines.readline().decode().rstrip("\n")

    def ask(self, line):
        self.send(line)
        return self.read()

    def expect(self, lines):
        for line in lines:
            assert self.read() == line, line[:40]

    def close(self):
        self.lines.close()
        self.socket.close()


class Editor(Client):
    def __init__(self, bits, reply="subscribed", since=None, narrow=False):
        super().__init__(narrow)
        self.bits = bits
        answer = self.ask(subscription(bits, since))
        assert answer == reply, answer


class Publisher(Client):
    def __init__(self):
        super().__init__()
        assert self.ask(f"login {TOKEN}") == "welcome press"

    def fill_sheet(self, texts):
        """Makes these rulings on an empty sheet, where they reach nobody."""
        for number, text in enumerate(texts, 1):
            assert self.ask(f"rule {text}") == f"ruled {number} 0"

    def slowest_ruling(self):
        """Makes 20 rulings on "zzz", and returns the seconds that the slowest took."""

        def seconds():
            start = time.monotonic()
            assert self.ask("rule zzz: A.").startswith("ruled ")
            return time.monotonic() - start

        return max(seconds() for _ in range(20))

    def wait_for_editor_count(self, count):
        deadline = time.monotonic() + 30
        while self.ask("report") != f"editors {count} overfull 0":
            assert time.monotonic() < deadline
            time.sleep(0.05)


class Press(Publisher):
    """A publisher who is never refused, and who records the rulings on each word."""

    def __init__(self):
        super().__init__()
        self.number, self.rulings = 0, defaultdict(list)

    def rule(self, word, size=2000):
        """Returns the count of recipients."""
        self.number += 1
        text = ruling(word, size)
        self.rulings[word].append((self.number, text))
        reply = self.ask(f"rule {text}")
        assert reply.startswith(f"ruled {self.number} "), (self.number, reply)
        return int(reply.split()[2])

    def owed(self, words):
        return sorted(entry for word in words for entry in self.rulings[word])


def check_heard(editor, owed):
    """Reads all that's owed, or a first part and then `bye behind`. Returns true if it was all."""
    for number, text in owed:
        line = editor.read()
        if line == "bye behind":
            assert editor.lines.read() == b""
            return False
        assert line == f"ruling {number} {text}", (number, line[:40])
    return True
