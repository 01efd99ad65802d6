#!/usr/bin/env python3
"""Drives the built broker over real sockets, with 2,000 editors or as many as its argument says.

Filters and forms come from model.py, and the recipients of each ruling are worked out by asking
every filter. So this shares neither the broker's forms, its hashing nor its tree.
"""
import base64
import socket
import subprocess
import sys
from functools import cache, reduce
from itertools import compress
from operator import and_

import model
from harness import MAX_EDITORS, PROGRAM, Editor, Publisher, running_broker, timed
from model import filter_of, positions
from samples import prose, rng, ruling, word

BOOKS = 500


def concerned(editors, forms):
    """Asks all the filters at once, through big integers that have a byte for each editor."""
    filters = b"".join(editor.bits for editor in editors)
    column = cache(lambda at: int.from_bytes(filters[at::32_768], "little"))
    everyone = int.from_bytes(b"\1" * len(editors), "little")
    found = 0
    for form in forms:
        found |= reduce(and_, (column(n // 8) >> n % 8 for n in positions(form)), everyone)
    return list(compress(editors, found.to_bytes(len(editors), "little")))


def check_ruling(publisher, editors, spelling):
    owed = concerned(editors, model.forms(spelling))
    assert owed, f"nobody uses {spelling}"
    text = ruling(spelling)
    _, number, count = publisher.ask(f"rule {text}").split()
    assert int(count) == len(owed)

    # A repeated or stray ruling would be found in place of that editor's next line.
    for editor in owed:
        assert editor.read() == f"ruling {number} {text}"


def check_fingerprint():
    chapter = f"an e-mail from the café {prose(20_000)}"
    printed = subprocess.check_output([PROGRAM, "fingerprint"], input=chapter.encode())
    assert base64.b64decode(printed) == filter_of(chapter)


def check_broker(server, editor_count):
    publisher = Publisher()
    common = filter_of(f"an e-mail {prose(1500)}")
    compounds = [f"{word()}{rng.choice(' -')}{word()}" for _ in range(BOOKS)]
    books = [filter_of(f"{compound} {prose(1000)}", common) for compound in compounds]
    with timed(f"{editor_count} editors subscribe"):
        editors = [Editor(filter_of(prose(50), books[i % BOOKS])) for i in range(editor_count - 1)]
        editors.append(Editor(b"\xff" * 32_768, "subscribed overfull 100%"))
    if editor_count == MAX_EDITORS:
        Editor(common, "bye full").close()
    assert publisher.ask("report") == f"editors {editor_count} overfull 1"
    assert publisher.read() == "overfull editor 100%"

    with timed("checking a ruling that reaches everyone"):
        check_ruling(publisher, editors, "email")
    longest = ",".join(f"{word(47)}ma {word(48)}ma" for _ in range(8))
    with timed("checking a ruling with the most and longest spellings"):
        check_ruling(publisher, editors, longest)

    rng.shuffle(editors)
    with timed("a quarter of the editors leave"):
        for _ in range(editor_count // 4):
            editor = editors.pop()
            editor.socket.shutdown(socket.SHUT_WR)
            assert editor.read() == ""
            editor.close()
    for compound in compounds[:10]:
        check_ruling(publisher, editors, compound.replace(" ", "").replace("-", ""))

    with timed("a shutdown with a ruling on its way"):
        assert publisher.ask("rule email: last") == f"ruled 13 {len(editors)}"
        server.terminate()
        for editor in editors:
            assert editor.lines.read() == b"ruling 13 email: last\nbye shutdown\n"
        assert server.wait(30) == 0


def main():
    check_fingerprint()
    with running_broker() as server:
        check_broker(server, int(sys.argv[1]) if len(sys.argv) > 1 else 2000)


if __name__ == "__main__":
    main()
