"""Starts the built broker, and talks to it over real sockets."""
import base64
import os
import resource
import shutil
import socket
import subprocess
import tempfile
from contextlib import contextmanager

PROGRAM = os.environ["PROGRAM"]
PORT = int(os.environ["PORT"])
TOKEN = "a-token-for-these-scripts"


def quick_folder():
    """Some scripts make hundreds of thousands of rulings, so this is in memory if there's room."""
    has_room = os.access("/dev/shm", os.W_OK) and shutil.disk_usage("/dev/shm").free > 2 << 30
    return tempfile.TemporaryDirectory(dir="/dev/shm" if has_room else None)


@contextmanager
def running_broker(max_files=None, **settings):
    """It starts with an empty sheet, unless DATA is given."""
    folder = quick_folder()
    _, all_files = resource.getrlimit(resource.RLIMIT_NOFILE)
    resource.setrlimit(resource.RLIMIT_NOFILE, (all_files, all_files))
    server = subprocess.Popen(
        [PROGRAM, "serve", "--listen", f"127.0.0.1:{PORT}"],
        env={**os.environ, "PUBLISHERS": f"press:{TOKEN}", "DATA": folder.name, **settings},
        stdout=subprocess.PIPE,
        preexec_fn=lambda: resource.setrlimit(resource.RLIMIT_NOFILE, [max_files or all_files] * 2),
    )
    try:
        assert server.stdout.readline().startswith(b"listening on ")
        yield server
    finally:
        server.kill()
        server.wait()
        folder.cleanup()


class Client:
    def __init__(self, narrow=False):
        """A narrow socket holds little, so that what's unread soon backs up into the broker."""
        self.socket = socket.socket()
        if narrow:
            self.socket.setsockopt(socket.SOL_SOCKET, socket.SO_RCVBUF, 4096)
            self.socket.setsockopt(socket.IPPROTO_TCP, socket.TCP_MAXSEG, 1024)
        self.socket.settimeout(60)
        self.socket.connect(("127.0.0.1", PORT))
        self.lines = self.socket.makefile("rb")

    def send(self, line):
        self.socket.sendall(line.encode() + b"\n")

    def read(self):
        return self.lines.readline().decode().rstrip("\n")

    def ask(self, line):
        self.send(line)
        return self.read()

    def close(self):
        self.lines.close()
        self.socket.close()


class Editor(Client):
    def __init__(self, bits, reply="subscribed", narrow=False):
        super().__init__(narrow)
        self.bits = bits
        answer = self.ask(f"subscribe editor {base64.b64encode(bits).decode()}")
        assert answer == reply, answer


class Publisher(Client):
    def __init__(self):
        super().__init__()
        assert self.ask(f"login {TOKEN}") == "welcome press"
