#!/usr/bin/env python3
"""Compares the built program's filters and forms with README.md's recipes, as model.py has them."""
import base64
import random
import subprocess
import sys
import unicodedata

import model
from harness import PROGRAM, Editor, Publisher, running_broker

rng = random.Random(1)

# Pieces of words, some of which change under folding or combine with their neighbors.
LETTERS = [
    *"a E y S ch sh ay buy guy 7 é É ß ẞ ﬁ ǅ İ ı Σ ς ᾳ ᾼ ΐ Å Ж ё".split(),
    *["e\u0301", "e\u0301\u0323", "α\u0345\u0301", "\u212b", "o\u00ad", "n\u200d"],
]
GAPS = [*" -\u2011\u2014\u00a0’_²™:", "  ", " - ", ". ", " \u00ad ", "1\ufe0f\u20e3"]

# What only a chapter may have: line breaks, other scripts, and marks in odd places.
OTHERS = [*"\n\t\0,漢कि٣Ⅳ😀≠\u11ab\u0301\ufe0f\ufeff", "\r\n", "-\n", "\u1112\u1161"]
OTHERS += ["\u20e3", "\u2139"]


def check_filter(chapter):
    run = subprocess.run([PROGRAM, "fingerprint"], input=chapter.encode(), capture_output=True)
    if "\0" in chapter or not model.positions(chapter):
        assert (run.returncode, run.stdout) == (1, b"") and run.stderr, ascii(chapter[:200])
    else:
        assert run.returncode == 0, ascii(chapter[:200])
        assert base64.b64decode(run.stdout) == model.filter_of(chapter), ascii(chapter[:200])

    # The rest of such a text is still worth checking.
    if "\0" in chapter:
        check_filter(chapter.replace("\0", "\1"))


def check_every_character():
    """The program's Unicode may be newer than Python's, so this takes those that Python knows."""
    characters = map(chr, range(sys.maxunicode + 1))
    known = [c for c in characters if unicodedata.category(c) not in ("Cn", "Cs", "Co")]

    # Each character has its own neighbors, and a filter gets few enough to stay mostly empty.
    for start in range(0, len(known), 1000):
        check_filter(" ".join(f"{i}a{c}b{i} {c}{i}" for i, c in enumerate(known[start:][:1000])))


def check_mixed_chapters():
    for size in [0, 1, 2, 3, 5, 8] * 20 + [3000] * 20:
        check_filter("".join(rng.choices(LETTERS + GAPS + OTHERS, k=size)))


def spelling():
    endings = LETTERS + [singular for singular, _ in model.ENDINGS]
    while True:
        words = [rng.choice(LETTERS) + rng.choice(endings) for _ in range(rng.randint(1, 6))]
        text = model.written(words, rng.choices(GAPS, k=5))
        if len(text.encode()) <= 100:
            return text


def check_forms(publisher):
    cases = [f"{singular}, grand{singular}" for singular, _ in model.ENDINGS]
    cases += ["1,000", "1, 000", "1 ,000", "1,a,2,3:4,٣,5", "9:30,re:Invent", "7,1\ufe0f\u20e3a"]
    cases += [", ".join(spelling() for _ in range(rng.choice([1, 1, 2, 8]))) for _ in range(500)]
    for spellings in cases:
        listed = publisher.ask(f"forms {spellings}").removeprefix("forms ").split(", ")
        expected = model.forms(spellings)
        assert sorted(listed) == sorted(expected), (spellings, expected ^ set(listed))


def check_each_form_is_delivered(publisher):
    """A ruling has to look for all that `forms` lists, so each form gets an editor of its own."""
    spellings = "Café ox-cart wheel man, foot of the old hill, sales person, a, b, c, d, tooth"
    chapters = [f"“{form.upper()}”" for form in sorted(model.forms(spellings))]
    editors = [Editor(model.filter_of(chapter)) for chapter in chapters]
    assert publisher.ask(f"rule {spellings}: A.") == f"ruled 1 {len(editors)}"
    for editor in editors:
        assert editor.read() == f"ruling 1 {spellings}: A."


def main():
    check_every_character()
    check_mixed_chapters()
    with running_broker():
        publisher = Publisher()
        check_forms(publisher)
        check_each_form_is_delivered(publisher)


if __name__ == "__main__":
    main()
