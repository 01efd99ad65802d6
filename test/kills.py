#!/usr/bin/env python3
"""Kills the built broker as it makes rulings, and looks for each that anyone was told of."""
import tempfile
import time
from concurrent.futures import ThreadPoolExecutor

from harness import Editor, Publisher, running_broker
from model import filter_of
from samples import rng, ruling


def check_kills():
    def publish(publisher, first):
        try:
            for number in range(first, 10**9):
                text = ruling(f"email, r{round}", 20 + number * 37 % 1980)
                reply = publisher.ask(f"rule {text}")
                if not reply:
                    return
                assert reply.startswith(f"ruled {number} ")
                told.append(f"{number} {text}")
        except ConnectionError:
            pass

    def listen(editor):
        try:
            while (line := editor.lines.readline().decode()).endswith("\n"):
                if line != "bye behind\n":
                    told.append(line.removeprefix("ruling ")[:-1])
        except ConnectionError:
            pass

    told = []
    with tempfile.TemporaryDirectory() as folder, ThreadPoolExecutor(2) as pool:
        for round in range(16):
            with running_broker(DATA=folder) as server:
                publisher = Publisher()
                count = int(publisher.ask("sheet").removeprefix("sheet "))
                listed = [publisher.read().removeprefix("standing ") for _ in range(count)]
                assert [int(line.split()[0]) for line in listed] == list(range(1, count + 1))
                assert set(told) <= set(listed)
                told += listed
                editor = Editor(filter_of("email"))
                tasks = [pool.submit(listen, editor), pool.submit(publish, publisher, count + 1)]
                time.sleep(rng.random() / 10)
                server.kill()
                for task in tasks:
                    task.result()
    assert count > 0


if __name__ == "__main__":
    check_kills()
