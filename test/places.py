#!/usr/bin/env python3
"""Fills the built broker's places, with 32 MB or as many as its argument says."""
import socket
import sys
import time

from harness import Client, Editor, Press, Publisher, running_broker, subscription
from model import filter_of
from samples import rng

NO_ROOM = "error full the broker has no room for that"


def turned_away_editor():
    """Returns a client who found no place, and hasn't closed their own end."""
    client = Client()
    assert client.ask(subscription(filter_of("email"))) == "bye full"
    assert client.lines.read() == b""
    return client


def check_places():
    editors = [Editor(filter_of("email")) for _ in range(120)]
    refused = [turned_away_editor() for _ in range(20)]
    publisher = Publisher()
    assert publisher.ask("rule email: One word.") == "ruled 1 120"
    for editor in editors:
        assert editor.read() == "ruling 1 email: One word."

    assert publisher.ask(subscription(filter_of("email"))) == NO_ROOM
    assert publisher.ask("report") == "editors 120 overfull 0"
    assert editors[0].ask(subscription(filter_of("pears"))) == "subscribed"
    editors.pop().close()
    publisher.wait_for_editor_count(119)
    Editor(filter_of("email"))


def check_spare_connections(connection_count):
    """Whatever becomes of the editors, they hold all but eight connections, and no more."""
    press, others = Press(), []

    # Of each kind there are more than eight, and each keeps its connection by not reading.
    for word in ["leaving", "stalled"]:
        for at in range(9):
            editor = Editor(filter_of(f"{word}{at}"), narrow=True)
            for _ in range(120):
                press.rule(f"{word}{at}")
            if word == "leaving":
                editor.socket.shutdown(socket.SHUT_WR)
            others.append(editor)
    readers = [Publisher() for _ in range(9)]
    for reader in readers:
        assert reader.ask(subscription(filter_of("pears"))) == "subscribed"
    while len(others) + len(readers) < connection_count - 8:
        readers.append(Editor(filter_of("pears")))
    others += [turned_away_editor() for _ in range(20)]

    publishers = [press] + [Publisher() for _ in range(7)]
    assert Client().ask("report") == "bye full"
    for number, publisher in enumerate(publishers, press.number + 1):
        assert publisher.ask(subscription(filter_of("pears"))) == NO_ROOM
        assert publisher.ask("rule pear: A.") == f"ruled {number} {len(readers)}"
        for reader in readers:
            assert reader.read() == f"ruling {number} pear: A."


def check_turnover():
    """Many editors give way at once, and newcomers take each place as it comes free."""
    press, line = Press(), subscription(filter_of("pears"))
    words = ["email"] * 60 + [f"w{at}" for at in range(60)]
    editors = [Editor(filter_of(word), narrow=True) for word in words]
    for word in ["email"] * 400 + words[60:] * 150:
        press.rule(word)

    # They close one by one, and a publisher can get in all the while.
    leaving, deadline = editors[:60], time.monotonic() + 4
    while time.monotonic() < deadline:
        if leaving and rng.random() < 0.3:
            leaving.pop().close()
        client = Client()
        reply = client.ask(line)
        if reply == "subscribed":
            editors.append(client)
        else:
            assert reply == "bye full"
            client.close()
            Publisher().close()
            time.sleep(0.01)


def main():
    megabytes = int(sys.argv[1]) if len(sys.argv) > 1 else 32
    for check in [check_places, check_turnover]:
        with running_broker(STET_MEMORY="32M"):
            check()
    with running_broker(STET_MEMORY=f"{megabytes}M"):
        check_spare_connections(4 * megabytes)

    # Here it's files that are short. With 400, the listener logs a limit of 250 connections.
    with running_broker(max_files=400):
        check_spare_connections(250)


if __name__ == "__main__":
    main()
