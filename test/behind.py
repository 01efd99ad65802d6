#!/usr/bin/env python3
"""Runs the built broker with an editor who has fallen behind, and talks while they read."""
import time

from harness import Editor, Publisher, running_broker
from model import filter_of

TEXT = "email: " + "x" * 200


def fall_behind():
    """Returns the editor, and the lines that they're owed."""
    ann, publisher, owed = Editor(filter_of("email")), Publisher(), []
    while publisher.ask(f"rule {TEXT}") == f"ruled {len(owed) + 1} 1":
        owed.append(f"ruling {len(owed) + 1} {TEXT}")
    return ann, owed + ["bye behind"]


def check_reading(chatter, pause):
    with running_broker():
        ann, owed = fall_behind()
        for at, line in enumerate(owed):
            if at % 100 == 0:
                ann.send(chatter)
                time.sleep(pause)
            assert ann.read() == line, (at, len(owed))
        assert ann.lines.read() == b""


if __name__ == "__main__":
    check_reading("current", 1)
