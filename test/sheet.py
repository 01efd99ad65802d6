#!/usr/bin/env python3
"""Runs the built broker with large sheets, many catch-ups at once, and real kills."""
import socket
import struct
import tempfile
import time
from concurrent.futures import ThreadPoolExecutor

import model
from harness import Editor, Publisher, running_broker, timed
from model import filter_of
from samples import long_spelling, rng, ruling, word


def check_sheet_larger_than_memory():
    text, email = ruling("email"), filter_of("email")
    with tempfile.TemporaryDirectory() as folder:
        with running_broker(STET_MEMORY="32M", DATA=folder):
            publisher = Publisher()
            publisher.fill_sheet([text] * 20_000)
            ann = Editor(email, since=0, narrow=True)
            assert publisher.ask("rule email: Last.") == "ruled 20001 1"
            last = "ruling 20001 email: Last."
            Editor(email, since=19_999).expect([f"ruling 20000 {text}", last, "current 20001"])
            ann.expect(f"ruling {number} {text}" for number in range(1, 20_001))
            ann.expect(["current 20000", last])

        # Every place is taken by an editor who stalls in a catch-up.
        with running_broker(STET_MEMORY="32M", DATA=folder):
            stalled = [Editor(email, since=0, narrow=True) for _ in range(120)]
            publisher = Publisher()
            assert publisher.ask("withdraw 12345") == "withdrew 20002 120"
            assert publisher.ask("sheet") == "sheet 20000"
            for number in [*range(1, 12_345), *range(12_346, 20_001)]:
                assert publisher.read() == f"standing {number} {text}"
            assert publisher.read() == "standing 20001 email: Last."
            stalled[-1].expect(f"ruling {number} {text}" for number in range(1, 20_001))
            stalled[-1].expect([last, "current 20001", f"withdrawal 20002 12345 {text}"])


def check_catch_ups_among_rulings():
    def publish(publisher):
        for _ in range(450):
            assert publisher.ask("rule email: A.").startswith("ruled ")

    def listen(moment):
        time.sleep(moment)
        editor = Editor(email, since=0)
        heard = [editor.read() for _ in range(901)]
        current = next(at for at, line in enumerate(heard) if line.startswith("current "))
        assert heard.pop(current) == f"current {current}"
        assert heard == [f"ruling {number} email: A." for number in range(1, 901)]
        assert editor.ask("report").startswith("error not_logged_in ")
        return current

    email = filter_of("email")
    with running_broker(), ThreadPoolExecutor(52) as pool:
        editors = [pool.submit(listen, at / 150) for at in range(50)]
        list(pool.map(publish, [Publisher(), Publisher()]))
        print("editors came at", sorted(editor.result() for editor in editors))


def check_kills():
    def publish(publisher, first):
        try:
            for number in range(first, 10**9):
                text = ruling(f"email, r{round}", 20 + number * 37 % 1980)
                reply = publisher.ask(f"rule {text}")
                if not reply:
                    return
                assert reply.startswith(f"ruled {number} ")
                told.append(f"{number} {text}")
        except ConnectionError:
            pass

    def listen(editor):
        try:
            while (line := editor.lines.readline().decode()).endswith("\n"):
                if line != "bye behind\n":
                    told.append(line.removeprefix("ruling ")[:-1])
        except ConnectionError:
            pass

    told = []
    with tempfile.TemporaryDirectory() as folder, ThreadPoolExecutor(2) as pool:
        for round in range(16):
            with running_broker(DATA=folder) as server:
                publisher = Publisher()
                count = int(publisher.ask("sheet").removeprefix("sheet "))
                listed = [publisher.read().removeprefix("standing ") for _ in range(count)]
                assert [int(line.split()[0]) for line in listed] == list(range(1, count + 1))
                assert set(told) <= set(listed)
                told += listed
                editor = Editor(filter_of("email"))
                tasks = [pool.submit(listen, editor), pool.submit(publish, publisher, count + 1)]
                time.sleep(rng.random() / 10)
                server.kill()
                for task in tasks:
                    task.result()
    assert count > 0


def check_speed():
    spellings = [" ".join(word(rng.randint(4, 12)) for _ in range(1 + at % 2)) for at in range(5000)]
    bits = filter_of(". x. ".join(spelling.replace(" ", "-") + "s" for spelling in spellings[::20]))
    owed = [
        f"ruling {number} {spelling}: A."
        for number, spelling in enumerate(spellings, 1)
        if any(model.contains(bits, form) for form in model.forms(spelling))
    ]
    with running_broker():
        publisher = Publisher()
        publisher.fill_sheet(f"{spelling}: A." for spelling in spellings)

        # The bounds leave room for a slow machine that's running other scripts too.
        start = time.monotonic()
        with timed(f"a catch-up on 5,000 rulings that finds {len(owed)}"):
            Editor(bits, since=0).expect([*owed, "current 5000"])
        assert time.monotonic() - start < 2
        searching = [Editor(bytes(32_768), since=0) for _ in range(500)]
        with timed(f"20 rulings during {len(searching)} catch-ups"):
            assert publisher.slowest_ruling() < 1

        # Searching to the end for all of them would take minutes.
        for editor in searching:
            editor.socket.setsockopt(socket.SOL_SOCKET, socket.SO_LINGER, struct.pack("ii", 1, 0))
            editor.close()
        with timed("those editors are reset, and leave"):
            publisher.wait_for_editor_count(0)


def check_longest_rulings():
    """They're made, withdrawn and caught up on, in a broker whose places are all catching up."""
    texts = [ruling(",".join(long_spelling(3) for _ in range(8))) for _ in range(6)]
    with running_broker(STET_MEMORY="96M"):
        publisher = Publisher()
        publisher.fill_sheet(texts)

        # They all have the same few words, so only a closed-up form tells them apart.
        bits = filter_of(texts[1].split(",")[-2].replace(" ", ""))
        with timed("a catch-up on the longest rulings"):
            editor = Editor(bits, since=0)
            editor.expect([f"ruling 2 {texts[1]}", "current 6"])
        with timed("375 editors start on them"):
            searching = [Editor(bytes(32_768), since=0) for _ in range(375)]
        with timed(f"making and withdrawing one during {len(searching)} catch-ups"):
            assert publisher.ask(f"rule {texts[1]}") == "ruled 7 1"
            assert publisher.ask("withdraw 2") == "withdrew 8 1"
            editor.expect([f"ruling 7 {texts[1]}", f"withdrawal 8 2 {texts[1]}"])
        with timed("20 short rulings"):
            assert publisher.slowest_ruling() < 1


if __name__ == "__main__":
    check_sheet_larger_than_memory()
    check_catch_ups_among_rulings()
    check_kills()
    check_speed()
    check_longest_rulings()
