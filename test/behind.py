#!/usr/bin/env python3
"""Runs the built broker with an editor who has fallen behind, and talks while they read."""
import time

from harness import Editor, Publisher, running_broker
from model import filter_of

TEXT = "email: " + "x" * 200


def fall_behind():
    """Returns the editor, and the lines that they're owed."""
    ann, publisher, owed = Editor(filter_of("email")), Publisher(), []
    while (receipt := publisher.ask(f"rule {TEXT}").split())[2] == "1":
        owed.append(f"ruling {receipt[1]} {TEXT}")
    return ann, owed + ["bye behind"]


def check_reading(chatter, pause):
    with running_broker():
        ann, owed = fall_behind()
        for at, line in enumerate(owed):
            if at % 100 == 0:
                ann.send(chatter)
                time.sleep(pause)
            assert ann.read() == line, (at, len(owed))
        assert ann.lines.read() == b""


def check_place_is_held():
    """That lasts until the editor closes, and a shutdown doesn't wait for it."""
    with running_broker(STET_MEMORY="32M") as server:
        others = [Editor(filter_of("pear")) for _ in range(119)]
        for leave in [Editor.close, lambda _: server.terminate()]:
            ann, owed = fall_behind()
            assert ann.lines.read().decode().splitlines() == owed
            time.sleep(3)
            Editor(filter_of("pear"), "bye full")
            leave(ann)
            time.sleep(0.5)
        assert server.wait(5) == 0 and others[0].read() == "bye shutdown"


if __name__ == "__main__":
    check_reading("current", 1)
    check_reading("current\n" * 1_000_000, 0)
    check_place_is_held()
