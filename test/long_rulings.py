#!/usr/bin/env python3
"""Makes rulings with long spellings, in a broker with 32 MB or as many as its argument says.

The very longest get 96 MB.
"""
import sys

from harness import Editor, Press, Publisher, check_heard, running_broker, timed
from model import filter_of
from samples import long_spelling, ruling


def check_longest_among_catch_ups():
    """They're made, withdrawn and caught up on, in a broker whose places are all catching up."""
    texts = [ruling(",".join(long_spelling(3) for _ in range(8))) for _ in range(6)]
    with running_broker(STET_MEMORY="96M"):
        publisher = Publisher()
        publisher.fill_sheet(texts)

        # They all have the same few words, so only a closed-up form tells them apart.
        bits = filter_of(texts[1].split(",")[-2].replace(" ", ""))
        with timed("a catch-up on the longest rulings"):
            editor = Editor(bits, since=0)
            editor.expect([f"ruling 2 {texts[1]}", "current 6"])
        with timed("375 editors start on them"):
            searching = [Editor(bytes(32_768), since=0) for _ in range(375)]
        with timed(f"making and withdrawing one during {len(searching)} catch-ups"):
            assert publisher.ask(f"rule {texts[1]}") == "ruled 7 1"
            assert publisher.ask("withdraw 2") == "withdrew 8 1"
            editor.expect([f"ruling 7 {texts[1]}", f"withdrawal 8 2 {texts[1]}"])
        with timed("20 short rulings"):
            assert publisher.slowest_ruling() < 1


def check_longest_among_idle_editors():
    """Here nobody has a backlog, so nobody can give way."""
    spellings = ",".join(long_spelling(3) for _ in range(8))
    press, reader = Press(), Editor(filter_of(spellings))
    idle = [Editor(filter_of(f"email w{at}")) for at in range(375)]
    for _ in range(3):
        assert press.rule(spellings) == 1
    assert check_heard(reader, press.owed([spellings])) and press.rule("email") == len(idle)


def check_long_spellings(megabytes, word_size):
    """Their forms take megabytes, which the waiting rulings have to leave room for."""
    spellings = ",".join(long_spelling(word_size) for _ in range(megabytes // 16))
    press, reader = Press(), Editor(filter_of(spellings))
    stalled = [Editor(filter_of(f"w{at}"), narrow=True) for at in range(2 * megabytes)]
    for sent in range(megabytes * 400):
        press.rule(f"w{sent % len(stalled)}")
    assert press.rule(spellings) == 1 and check_heard(reader, press.owed([spellings]))


def main():
    megabytes = int(sys.argv[1]) if len(sys.argv) > 1 else 32
    check_longest_among_catch_ups()
    with running_broker(STET_MEMORY="96M"):
        check_longest_among_idle_editors()
    for word_size in [3, 5, 49]:
        with running_broker(STET_MEMORY=f"{megabytes}M"):
            check_long_spellings(megabytes, word_size)


if __name__ == "__main__":
    main()
