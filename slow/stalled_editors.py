#!/usr/bin/env python3
"""Fills the broker with editors who never read, and rules until all of their outboxes are full.

Set PROGRAM to the built program, and PORT to a free port.
"""
import sys
from pathlib import Path

sys.path.insert(0, str(Path(__file__).parent.parent / "test"))

from harness import MAX_EDITORS, Editor, Publisher, running_broker, timed
from model import filter_of
from samples import ruling


def main():
    with running_broker():
        publisher, bits = Publisher(), filter_of("email")
        stalled = [Editor(bits, narrow=True) for _ in range(MAX_EDITORS - 1)]
        reader = Editor(bits)
        text = ruling("email")
        number, count = 0, len(stalled) + 1
        while count > 1:
            with timed(f"100 rulings for {count} editors"):
                for number in range(number + 1, number + 101):
                    reply = publisher.ask(f"rule {text}")
                    assert reply.startswith(f"ruled {number} "), reply
                    assert reader.read() == f"ruling {number} {text}"
            count = int(reply.split()[2])


if __name__ == "__main__":
    main()
