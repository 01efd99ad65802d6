#!/usr/bin/env python3
"""Runs the built broker with a sheet that's larger than its memory."""
import tempfile

from harness import Editor, Publisher, running_broker
from model import filter_of
from samples import ruling


def check_sheet_larger_than_memory():
    text, email = ruling("email"), filter_of("email")
    with tempfile.TemporaryDirectory() as folder:
        with running_broker(STET_MEMORY="32M", DATA=folder):
            publisher = Publisher()
            publisher.fill_sheet([text] * 20_000)
            ann = Editor(email, since=0, narrow=True)
            assert publisher.ask("rule email: Last.") == "ruled 20001 1"
            last = "ruling 20001 email: Last."
            Editor(email, since=19_999).expect([f"ruling 20000 {text}", last, "current 20001"])
            ann.expect(f"ruling {number} {text}" for number in range(1, 20_001))
            ann.expect(["current 20000", last])

        # Every place is taken by an editor who stalls in a catch-up.
        with running_broker(STET_MEMORY="32M", DATA=folder):
            stalled = [Editor(email, since=0, narrow=True) for _ in range(120)]
            publisher = Publisher()
            assert publisher.ask("withdraw 12345") == "withdrew 20002 120"
            assert publisher.ask("sheet") == "sheet 20000"
            for number in [*range(1, 12_345), *range(12_346, 20_001)]:
                assert publisher.read() == f"standing {number} {text}"
            assert publisher.read() == "standing 20001 email: Last."
            stalled[-1].expect(f"ruling {number} {text}" for number in range(1, 20_001))
            stalled[-1].expect([last, "current 20001", f"withdrawal 20002 12345 {text}"])


if __name__ == "__main__":
    check_sheet_larger_than_memory()
