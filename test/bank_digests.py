#!/usr/bin/env python3
"""Checks the digests of a term's three banks of 40 million behaviors, and of some unusual ones. Each
has to be the very file that the first version wrote, before the search was tuned."""
import hashlib
import os

from helpers import LESSON, run, write_samples

THREE_WIDE = [
    (59, 12, 74), (25, 81, 68), (87, 74, 63), (98, 47, -17), (87, 39, 79), (11, 63, -14), (95, 0, -6),
    (27, 40, 91), (11, 28, 49), (-7, 53, 11), (-19, 73, 7), (32, 15, 3), (97, 91, 78), (29, 0, 77),
    (82, -11, -3), (59, 59, 36), (-4, -4, -20), (91, -20, 6), (79, 7, 1), (91, 1, 17),
]
ONE_TO_FIVE = [(1,), (2,), (3,), (4,), (5,)]
EXTREMES = [(-2147483648, -1), (2147483647, 31), (-1, -2147483648), (65536, 1)]
MANY = [(i * i % 1009 - 500, i % 29 + 1) for i in range(1000)]

# The samples, the options, and the start of the bank's SHA-256.
BANKS = [
    (LESSON, ["--size", "11"], "c6eb11e42183ea85"),
    (THREE_WIDE, ["--size", "9", "--constants", "1 2 3 10"], "a9d972157dde56ef"),
    (ONE_TO_FIVE, ["--size", "13"], "1e2b84f2a2467fb8"),
    (EXTREMES, ["--size", "10", "--operators", "~ >> << ^ | & neg % / * - +"], "aa6bb166184bf95a"),
    (MANY, ["--size", "7"], "b9c301ff3dcf3405"),
    ([(7,)], ["--size", "16"], "9c3b3973460ede24"),
    ([(1, 0), (0, 1)], ["--size", "255", "--constants", "", "--operators", "+ -"], "6950dc3d9e0caccf"),
    (ONE_TO_FIVE, ["--size", "5", "--constants", " ".join(map(str, range(60)))], "eb87c7e4f5bb0a6d"),
]

for samples, options, digest in BANKS:
    write_samples("samples", samples, names=["x", "y", "z"][:len(samples[0])])
    run("build", "samples", "bank", *options)
    with open("bank", "rb") as file:
        assert hashlib.sha256(file.read()).hexdigest().startswith(digest), (samples[:5], options)
os.remove("bank")
