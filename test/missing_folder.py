#!/usr/bin/env python3
"""Checks on a real disk that a missing folder is refused before the search, which for this puzzle
would take minutes."""
from helpers import run, write_samples

colors = [(0, 0, 0), (31, 31, 31), (12, 4, 20), (7, 25, 9), (18, 0, 1), (9, 15, 0), (1, 1, 1), (13, 20, 30)]
write_samples("colors", colors, names=["r", "g", "b"])
answer = "--answer=(r * 299 + g * 587 + b * 114 + 500) / 1000 >> 4"
done = run("puzzle", "colors", "missing/b", answer, "--inputs=r=0..31 g=0..31 b=0..31", exit_code=2)
assert (done.stdout, done.stderr) == ("", 'bank: "missing/b": no such file or folder\n'), done
