#!/usr/bin/env python3
"""Builds a bank of 7 million behaviors with $PROGRAM, and checks its answers with an evaluator that
shares nothing with it. Then tries the largest inputs of other kinds."""
import os
import random

from helpers import LESSON, random_expression, results, run, size_of, write_samples

# A plain C++ program that kept every list of results in a hash set gave these counts.
COUNTS = [4, 7, 51, 167, 1237, 5388, 36022, 177553, 1101078, 5746427]


def build(samples, *options):
    write_samples("samples", samples)
    return run("build", "samples", "bank", *options)


def solve(outputs):
    return run("solve", "bank", "--outputs", ",".join(map(str, outputs))).stdout.split("   ")[0]


def check_large_bank():
    lines = build(LESSON, "--size", "10").stderr.splitlines()
    assert [int(line.split()[2].replace(",", "")) for line in lines] == COUNTS, lines
    assert os.path.getsize("bank") < 3.5 * sum(COUNTS)
    checked = 0
    while checked < 500:
        attempt = random_expression(random.randint(7, 10))
        outputs = results(attempt, LESSON)
        if None in outputs:
            continue
        answer = solve(outputs)
        assert results(answer, LESSON) == outputs, (attempt, answer)
        assert size_of(answer) <= size_of(attempt), (attempt, answer)
        checked += 1


def check_refused(attempt, size):
    done = run("hint", "bank", "--attempt", attempt, exit_code=2)
    assert (done.stdout, done.stderr) == ("", f"bank: the attempt has size {size}, but the limit is 1000\n"), done


def check_longest_attempts():
    """Linux allows 128 KiB in one argument."""
    for attempt in ["x" + "+0" * 499, "~" * 998 + "x", "(" * 65_000 + "x" + ")" * 65_000 + "*1"]:
        assert "\n  x   (size 1)\n" in run("hint", "bank", "--attempt", attempt).stdout
    check_refused("x" + "+0" * 65_000, 130_001)
    check_refused("~" * 130_000 + "x", 130_001)
    check_refused("x+(" * 32_000 + "x" + ")" * 32_000, 64_001)


def check_many_samples():
    samples = [(random.randint(-999, 999), random.randint(-999, 999)) for _ in range(10_001)]
    build(samples, "--size", "5")
    assert solve(results("(x | y) - (x & y)", samples)) == "x ^ y"
    largest = run("hint", "bank", "--attempt", "-x*y" + "*y+x" * 249, exit_code=1)
    assert largest.stdout.startswith("Your attempt has size 1000. Nothing of size 5 or less"), largest
    check_refused("x" + "*y+x" * 15_000, 60_001)


random.seed(1)
check_large_bank()
check_longest_attempts()
check_many_samples()
