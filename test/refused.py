#!/usr/bin/env python3
"""Runs a full 32 MB broker, with editors who were refused and stay connected."""
import time
from contextlib import suppress

from harness import TOKEN, Client, Editor, Publisher, running_broker, subscription
from model import filter_of

GOOD = subscription(filter_of("email"))
REFUSED_LINES = {
    "bad_since": subscription(filter_of("email"), since=5),
    "bad_name": GOOD.replace("editor", "José", 1),
    "bad_filter": GOOD[:-4],
    "not_subscribed": "current",
    "bad_command": f"{GOOD} after 5",
    "too_long": GOOD + "A" * 400,
}


def refused_clients(code, count):
    clients = []
    for _ in range(count):
        clients.append(Client())
        assert clients[-1].ask(REFUSED_LINES[code]).split()[1] == code
    return clients


def fill_places():
    editors = [Editor(filter_of("email")) for _ in range(120)]
    assert Client().ask(GOOD) == "bye full"
    return editors


def check_publisher_gets_in(code, count, comes_first):
    with running_broker(STET_MEMORY="32M"):
        editors = [] if comes_first else fill_places()
        refused = refused_clients(code, count)
        editors = editors or fill_places()
        for number in [1, 2]:
            start = time.monotonic()
            publisher = Publisher()
            assert time.monotonic() - start < 1
            assert publisher.ask("rule email: One word.") == f"ruled {number} {len(editors)}"
            for client in refused:
                with suppress(ConnectionError):
                    client.send("current")
            time.sleep(0.1)


def check_not_reading(line_count):
    """Their replies fill their sockets, so the broker may be blocked, or unable to say goodbye."""
    with running_broker(STET_MEMORY="32M"):
        refused = [Client(narrow=True) for _ in range(8)]
        for client in refused:
            client.socket.sendall(b"current\n" * line_count)
        time.sleep(0.5)
        editors = fill_places()
        publishers = [Client() for _ in range(8)]
        for publisher in publishers:
            assert publisher.ask(f"login {TOKEN}") == "welcome press", line_count
        assert publishers[0].ask("rule email: One word.") == f"ruled 1 {len(editors)}"


def main():
    for code in REFUSED_LINES:
        for count, comes_first in [(8, False), (8, True), (300, False), (300, True)]:
            check_publisher_gets_in(code, count, comes_first)
    for line_count in [50, 200, 1000, 4000]:
        check_not_reading(line_count)


if __name__ == "__main__":
    main()
