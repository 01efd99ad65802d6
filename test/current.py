#!/usr/bin/env python3
"""Runs the built broker with editors who ask for the current number all the time."""
from concurrent.futures import ThreadPoolExecutor

from harness import Editor, Publisher, running_broker, timed
from model import filter_of


def check_asking_among_rulings():
    def publish(publisher):
        for _ in range(450):
            told.append(int(publisher.ask("rule email: A.").split()[1]))

    def keep_asking(editor):
        heard = 0
        while heard < 900:
            least = max(told)
            line = editor.ask("current")
            while line.startswith("ruling "):
                heard += 1
                assert line == f"ruling {heard} email: A."
                line = editor.read()
            assert line == f"current {heard}" and heard >= least

    told = [0]
    with running_broker(), ThreadPoolExecutor(12) as pool:
        editors = [Editor(filter_of("email")) for _ in range(10)]
        asking = [pool.submit(keep_asking, editor) for editor in editors]
        list(pool.map(publish, [Publisher(), Publisher()]))
        for task in asking:
            task.result()


def check_flood_of_asking():
    """Every place but one is taken by an editor who asks and asks, and doesn't read."""

    def check_answers(editor):
        numbers = [int(editor.read().removeprefix("current ")) for _ in range(8000)]
        assert numbers == sorted(numbers) and numbers[-1] <= 20

    with running_broker(STET_MEMORY="32M"):
        publisher, ann = Publisher(), Editor(filter_of("zzz"))
        flooding = [Editor(filter_of("email"), narrow=True) for _ in range(119)]
        for editor in flooding:
            editor.socket.sendall(b"current\n" * 8000)
        with timed(f"20 rulings while {len(flooding)} editors ask 8,000 times each"):
            assert publisher.slowest_ruling() < 1
        ann.send("current")
        for number in range(1, 21):
            assert ann.read() == f"ruling {number} zzz: A."
        assert ann.read() == "current 20"

        # A narrow socket may wait for TCP's next retry, which takes as long again as it has been
        # blocked. Read one after another, they would double that wait until some were reset.
        with ThreadPoolExecutor(len(flooding)) as pool:
            list(pool.map(check_answers, flooding))
        assert publisher.ask("report") == "editors 120 overfull 0"


if __name__ == "__main__":
    check_asking_among_rulings()
    check_flood_of_asking()
