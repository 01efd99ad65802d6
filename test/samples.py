"""Makes words, spellings and rulings for the scripts."""
import random

rng = random.Random(1)


def word(size=4):
    return "".join(rng.choices("abcdefghijklmnopqrstuvwxyz", k=size))


def prose(word_count):
    return " ".join(word() for _ in range(word_count))


def long_spelling(word_size):
    """Takes nearly 100 bytes, and has three plurals at each end."""
    stems = (rng.choices("abcdefgh", k=word_size - 2) for _ in range(101 // (word_size + 1)))
    return " ".join("".join(stem) + "ma" for stem in stems)


def ruling(spellings, size=2000):
    return f"{spellings}: ".ljust(size, ".")
