#!/usr/bin/env python3
"""Runs the built broker with stalled editors, and 32 MB or as many as its argument says."""
import socket
import sys
import time

from harness import Client, Editor, Press, Publisher, check_heard, running_broker, subscription
from model import filter_of
from samples import rng, ruling


def check_stalled_editors():
    publisher, ann = Publisher(), Editor(filter_of("pear"))
    stalled = [Editor(filter_of(f"w{at}"), narrow=True) for at in range(50)]
    rulings = [(sent + 1, ruling(f"w{sent % 50}")) for sent in range(20_000)]
    for number, text in rulings:
        reply = publisher.ask(f"rule {text}")
        assert reply.startswith(f"ruled {number} "), (number, reply)
    assert publisher.ask("rule pear: Lower case.") == "ruled 20001 1"
    assert ann.read() == "ruling 20001 pear: Lower case."
    assert ann.ask(subscription(filter_of("pears"))) == "subscribed"
    newcomer = Editor(filter_of("plums"))

    # Just those who get all of their rulings are still subscribed.
    kept = [editor for at, editor in enumerate(stalled) if check_heard(editor, rulings[at::50])]
    assert 0 < len(kept) < 50
    assert publisher.ask("report") == f"editors {len(kept) + 2} overfull 0"
    for editor in kept + [newcomer]:
        assert editor.ask(subscription(filter_of("pears"))) == "subscribed"


def check_low_memory(megabytes, editor_count):
    """However the stalled editors fall behind, it costs the publisher and the others nothing."""
    press = Press()
    reader, idle = Editor(filter_of("pear")), Editor(filter_of("fig"))
    slow = Editor(filter_of("plum"), narrow=True)
    chapters = [[f"w{at}", f"book{at % 7}"] for at in range(editor_count - 4)]
    stalled = [Editor(filter_of(" ".join(words)), narrow=True) for words in chapters]

    # Nobody gives way while the rulings take only an eighth of the memory.
    for sent in range(megabytes * 64):
        assert press.rule(f"w{sent % len(stalled)}") == 1

    # This editor is behind all along, but never the furthest.
    for _ in range(50):
        assert press.rule("plum") == 1

    # The rulings come to about twice the memory. Their size changes, and some are shared.
    owed_at_leaving, read_counts, gone = {}, [0] * len(stalled), set()
    for size in [2000, 2000, 300, 1100, 2000, 2000] * 2:
        for _ in range(megabytes * 100):
            words = rng.choice(chapters)
            press.rule(words[1] if rng.random() < 0.01 else words[0], size)
        assert press.rule("pear") == 1 and check_heard(reader, press.rulings["pear"][-1:])
        assert reader.ask(subscription(filter_of("pear"))) == "subscribed"

        # Some read a part and stall again, and some say goodbye while they're still owed rulings.
        for at in rng.sample(range(len(stalled)), len(stalled) // 10):
            if at in gone or at in owed_at_leaving:
                continue
            owed = press.owed(chapters[at])
            if rng.random() < 0.3:
                stalled[at].socket.shutdown(socket.SHUT_WR)
                owed_at_leaving[at] = len(owed)
            part = owed[read_counts[at] :][: rng.randrange(100)]
            read_counts[at] += len(part)
            if not check_heard(stalled[at], part):
                gone.add(at)

    newcomer = Editor(filter_of("fig"))
    assert press.rule("fig") == 2
    assert check_heard(idle, press.owed(["fig"])) and check_heard(newcomer, press.owed(["fig"]))
    assert press.rule("plum") == 1 and check_heard(slow, press.owed(["plum"]))

    # One who said goodbye may also get later rulings, until the broker has read that.
    kept_count = 0
    for at, editor in enumerate(stalled):
        owed = press.owed(chapters[at])
        if at in gone or not check_heard(editor, owed[read_counts[at] : owed_at_leaving.get(at)]):
            continue
        if at in owed_at_leaving:
            rest = editor.lines.read().decode().removesuffix("bye behind\n").splitlines()
            later = owed[owed_at_leaving[at] :][: len(rest)]
            assert rest == [f"ruling {number} {text}" for number, text in later]
        else:
            kept_count += 1
    assert 0 < kept_count < len(stalled) - len(owed_at_leaving)
    assert press.ask("report") == f"editors {kept_count + 4} overfull 0"


def check_crowd(megabytes):
    """Newcomers need room for their lines before they have subscribed."""
    press, line = Press(), subscription(filter_of("pears"))
    stalled = [Editor(filter_of(f"w{at}"), narrow=True) for at in range(megabytes // 2)]
    for sent in range(900 * len(stalled)):
        press.rule(f"w{sent % len(stalled)}")
    newcomers = [Client() for _ in range(3 * megabytes)]
    for newcomer in newcomers:
        assert newcomer.ask(line[:-4]).startswith("error bad_filter ")

    # As many pause partway as the listener puts up with, which README.md gives.
    paused_count = 2 * megabytes // 3
    for newcomer in newcomers[:paused_count]:
        newcomer.socket.sendall(line[:-1].encode())
    time.sleep(1)
    for at, newcomer in enumerate(newcomers):
        assert newcomer.ask(line[-1] if at < paused_count else line) == "subscribed"
    assert press.rule("pear") == len(newcomers)


def main():
    megabytes = int(sys.argv[1]) if len(sys.argv) > 1 else 32
    with running_broker(STET_MEMORY="32M"):
        check_stalled_editors()

    # Each megabyte lets four clients connect, and editors may take all but eight of those.
    for share in [0.4, 0.6, 0.8, 1]:
        with running_broker(STET_MEMORY=f"{megabytes}M"):
            check_low_memory(megabytes, int((4 * megabytes - 8) * share))
    with running_broker(STET_MEMORY=f"{megabytes}M"):
        check_crowd(megabytes)


if __name__ == "__main__":
    main()
