"""README.md's recipes for a filter and for a ruling's forms. It shares no code with the program."""
import hashlib
import re
import struct
import unicodedata
from itertools import product
from pathlib import Path

README = (Path(__file__).parent.parent / "README.md").read_text(encoding="utf-8")
FORMS_SECTION = README.split("### Forms")[1].split("###")[0]
ENDINGS = re.findall(r"(\w+)/(\w+)", FORMS_SECTION)

# Python doesn't have Default_Ignorable_Code_Point. These are its assigned characters outside Cf.
IGNORABLE = (
    "[\u034f\u115f\u1160\u17b4\u17b5\u180b-\u180f\u3164\ufe00-\ufe0f\uffa0\U000e0100-\U000e01ef]"
)


def fold(word):
    return unicodedata.normalize("NFC", unicodedata.normalize("NFD", word).casefold())


def kind(c):
    """Returns "w" for a letter or a digit, "m" for a mark, "-" for a dash, and otherwise " "."""
    category = unicodedata.category(c)
    return {"L": "w", "M": "m"}.get(category[0]) or {"Nd": "w", "Pd": "-"}.get(category, " ")


def read(text):
    """Returns a text's words, and the joints between them."""
    visible = "".join(c for c in text if unicodedata.category(c) != "Cf")
    visible = re.sub("\u2139|[0-9]\u20e3", " ", re.sub(IGNORABLE, "", visible))
    kinds = "".join(map(kind, visible))
    runs = list(re.finditer("w[wm]*", kinds))
    words = [fold(visible[run.start() : run.end()]) for run in runs]
    joints = ["-" if "-" in kinds[a.end() : b.start()] else " " for a, b in zip(runs, runs[1:])]
    return words, joints


def positions(text):
    words, joints = read(text)
    terms = words + [a + joint + b for a, joint, b in zip(words, joints, words[1:])]
    digests = (hashlib.sha256(term.encode()).digest() for term in terms)
    return [n % 262_144 for digest in digests for n in struct.unpack(">4I", digest[:16])]


def filter_of(text, start=bytes(32_768)):
    bits = bytearray(start)
    for n in positions(text):
        bits[n // 8] |= 1 << n % 8
    return bits


def contains(bits, form):
    return all(bits[n // 8] >> n % 8 & 1 for n in positions(form))


def plurals(word):
    if re.search("(s|x|z|ch|sh)$", word):
        yield word + "es"
    elif re.search("(?<![aeo])(?<![bg]u)y$", word):
        yield word[:-1] + "ies"
    else:
        yield word + "s"
    for singular, plural in ENDINGS:
        if word.endswith(singular):
            yield word.removesuffix(singular) + plural


def written(words, joints):
    return words[0] + "".join(joint + word for joint, word in zip(joints, words[1:]))


def variants(words, joints):
    """Splits a word anywhere but before a mark, which is right for Latin, Greek and Cyrillic."""
    given = written(words, joints)
    yield given
    if len(words) <= 4:
        yield from (written(words, mix) for mix in product(["", "-", " "], repeat=len(joints)))
    else:
        yield from (joint.join(words) for joint in ["", "-", " "])
    for cut in range(1, len(given)):
        before, after = given[:cut], given[cut:]
        if kind(before[-1]) in "wm" and kind(after[0]) == "w":
            yield from (before + joint + after for joint in "- ")


def forms(spellings):
    found = set()
    for spelling in re.split("(?<![0-9]),|,(?![0-9])", spellings):
        words, joints = read(spelling)
        phrases = [words]
        phrases += [[plural] + words[1:] for plural in plurals(words[0])]
        phrases += [words[:-1] + [plural] for plural in plurals(words[-1])]
        for phrase in phrases:
            found.update(variants(phrase, joints))
    return found
