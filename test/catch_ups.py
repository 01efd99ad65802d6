#!/usr/bin/env python3
"""Runs the built broker with many catch-ups at once."""
import socket
import struct
import time
from concurrent.futures import ThreadPoolExecutor

import model
from harness import Editor, Publisher, running_broker, timed
from model import filter_of
from samples import rng, word


def check_catch_ups_among_rulings():
    def publish(publisher):
        for _ in range(450):
            assert publisher.ask("rule email: A.").startswith("ruled ")

    def listen(moment):
        time.sleep(moment)
        editor = Editor(email, since=0)
        heard = [editor.read() for _ in range(901)]
        current = next(at for at, line in enumerate(heard) if line.startswith("current "))
        assert heard.pop(current) == f"current {current}"
        assert heard == [f"ruling {number} email: A." for number in range(1, 901)]
        assert editor.ask("report").startswith("error not_logged_in ")
        return current

    email = filter_of("email")
    with running_broker(), ThreadPoolExecutor(52) as pool:
        editors = [pool.submit(listen, at / 150) for at in range(50)]
        list(pool.map(publish, [Publisher(), Publisher()]))
        print("editors came at", sorted(editor.result() for editor in editors))


def check_speed():
    spellings = [" ".join(word(rng.randint(4, 12)) for _ in range(1 + at % 2)) for at in range(5000)]
    bits = filter_of(". x. ".join(spelling.replace(" ", "-") + "s" for spelling in spellings[::20]))
    owed = [
        f"ruling {number} {spelling}: A."
        for number, spelling in enumerate(spellings, 1)
        if any(model.contains(bits, form) for form in model.forms(spelling))
    ]
    with running_broker():
        publisher = Publisher()
        publisher.fill_sheet(f"{spelling}: A." for spelling in spellings)

        # The bounds leave room for a slow machine that's running other scripts too.
        start = time.monotonic()
        with timed(f"a catch-up on 5,000 rulings that finds {len(owed)}"):
            Editor(bits, since=0).expect([*owed, "current 5000"])
        assert time.monotonic() - start < 2
        searching = [Editor(bytes(32_768), since=0) for _ in range(500)]
        with timed(f"20 rulings during {len(searching)} catch-ups"):
            assert publisher.slowest_ruling() < 1

        # Searching to the end for all of them would take minutes.
        for editor in searching:
            editor.socket.setsockopt(socket.SOL_SOCKET, socket.SO_LINGER, struct.pack("ii", 1, 0))
            editor.close()
        with timed("those editors are reset, and leave"):
            publisher.wait_for_editor_count(0)


if __name__ == "__main__":
    check_catch_ups_among_rulings()
    check_speed()
