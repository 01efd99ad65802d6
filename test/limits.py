#!/usr/bin/env python3
"""Runs the built broker short of memory, which a simulated one never is."""
import base64
import socket
import struct
import time

from harness import Client, Editor, Publisher, running_broker
from model import filter_of

NO_ROOM = "error full the broker has no room for that"
SUBSCRIPTION = f"subscribe editor {base64.b64encode(filter_of('pears')).decode()}"


def ruling(word):
    return f"{word}: ".ljust(2000, ".")


def wait_for_editors(publisher, editor_count):
    deadline = time.monotonic() + 30
    while publisher.ask("report") != f"editors {editor_count} overfull 0":
        assert time.monotonic() < deadline
        time.sleep(0.01)


def reset(client):
    client.socket.setsockopt(socket.SOL_SOCKET, socket.SO_LINGER, struct.pack("ii", 1, 0))
    client.close()


def fill_memory(publisher, editor_count):
    """Queues rulings for editors who aren't reading. Returns the numbers that each is owed."""
    owed = [[] for _ in range(editor_count)]
    for sent in range(900 * editor_count):
        at = sent % editor_count
        reply = publisher.ask(f"rule {ruling(at)}")
        if reply == NO_ROOM:
            return owed
        assert reply == f"ruled {sent + 1} 1", reply
        owed[at].append(sent + 1)
    raise AssertionError("memory never ran short")


def check_low_memory(editor_count):
    publisher, newcomer = Publisher(), Client()
    assert newcomer.ask("report").startswith("error not_logged_in ")
    editors = [Editor(filter_of(str(at)), narrow=True) for at in range(editor_count)]
    owed = fill_memory(publisher, len(editors))
    assert newcomer.ask(SUBSCRIPTION) == NO_ROOM
    assert publisher.ask("report") == f"editors {len(editors)} overfull 0"

    # What was accepted is all delivered, and a reset editor's backlog is let go.
    for at, editor in enumerate(editors[:10]):
        for number in owed[at]:
            assert editor.read() == f"ruling {number} {ruling(at)}"
    for editor in editors[10:]:
        reset(editor)
    wait_for_editors(publisher, 10)

    # The refused ruling took no number, and reached nobody.
    number = sum(map(len, owed)) + 1
    assert newcomer.ask(SUBSCRIPTION) == "subscribed"
    assert publisher.ask("rule pear: A.") == f"ruled {number} 1"
    assert newcomer.read() == f"ruling {number} pear: A."


def check_heard(editor, owed):
    """Reads all that's owed, or a first part and then `bye behind`. Returns true if it was all."""
    for number, text in owed:
        line = editor.read()
        if line == "bye behind":
            assert editor.lines.read() == b""
            return False
        assert line == f"ruling {number} {text}", (number, line[:40])
    return True


def check_stalled_editors():
    publisher, ann = Publisher(), Editor(filter_of("pear"))
    stalled = [Editor(filter_of(f"w{at}"), narrow=True) for at in range(50)]
    rulings = [(sent + 1, ruling(f"w{sent % 50}")) for sent in range(20_000)]
    for number, text in rulings:
        reply = publisher.ask(f"rule {text}")
        assert reply.startswith(f"ruled {number} "), (number, reply)
    assert publisher.ask("rule pear: Lower case.") == "ruled 20001 1"
    assert ann.read() == "ruling 20001 pear: Lower case."
    assert ann.ask(SUBSCRIPTION) == "subscribed"
    newcomer = Editor(filter_of("plums"))

    # Just those who get all of their rulings are still subscribed.
    kept = [editor for at, editor in enumerate(stalled) if check_heard(editor, rulings[at::50])]
    assert 0 < len(kept) < 50
    assert publisher.ask("report") == f"editors {len(kept) + 2} overfull 0"
    for editor in kept + [newcomer]:
        assert editor.ask(SUBSCRIPTION) == "subscribed"


def check_full_listener():
    publisher, editors = Publisher(), []
    for _ in range(1000):
        client = Client()
        reply = client.ask(SUBSCRIPTION)
        if reply != "subscribed":
            break
        editors.append(client)
    assert reply == "bye full" and len(editors) > 100, reply

    # No editor lost their place to a newcomer.
    assert publisher.ask("rule pear: A.") == f"ruled 1 {len(editors)}"
    for editor in editors:
        assert editor.read() == "ruling 1 pear: A."


def main():
    with running_broker(STET_MEMORY="32M"):
        check_stalled_editors()
    # Each megabyte lets four clients connect. Two of them are the publisher and the newcomer.
    for megabytes in [32, 128]:
        for share in [0.4, 0.6, 0.8, 1]:
            with running_broker(STET_MEMORY=f"{megabytes}M"):
                check_low_memory(int(4 * megabytes * share) - 2)
    with running_broker(STET_MEMORY="32M"):
        check_full_listener()


if __name__ == "__main__":
    main()
