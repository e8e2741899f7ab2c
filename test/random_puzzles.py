#!/usr/bin/env python3
"""Compares random puzzles and their hints with the plain model in puzzle_model.py."""
import ast
import random
import re

from helpers import random_expression, results, run, size_of, tree_of, write_samples
from puzzle_model import first_difference, known_to, next_piece, offer_for, outputs_of, parts_of, seen, strengthened

CAVEAT = "Other inputs weren't tried, and may give other results."
PUZZLE_CAVEAT = "Other inputs may give other results."

# The random puzzles have to reach each of these several times, or the comparison would show little.
CASES = {
    "refused", "added sample", "wrong on a sample", "wrong on an input",
    "shorter", "replacement", "part passed over", "no offer",
    "bank's piece", "shortest teacher's piece", "teacher's piece", "attempt is a piece",
    "bank's blank", "shortest teacher's blank", "teacher's blank", "answer kept back",
}


def expression(low, high):
    return re.sub("[12]", lambda _: random.choice("0 1 2 3 5 10".split()), random_expression(random.randint(low, high)))


def check_lead(printed, attempt, answer, samples, inputs):
    """Returns the part that the hint is about."""
    offer = offer_for(answer, samples)
    if offer is None:
        source, kind = answer, "teacher's"
        opening = "Nothing of size 5 or less in the bank's language gives these outputs.\n"
        a_piece, the_blank = "a piece of the teacher's formula", "the blank from the teacher's formula"
    else:
        source, kind = (answer, "shortest teacher's") if size_of(answer) == size_of(offer) else (offer, "bank's")
        opening = f"A shortest answer for the {len(samples)} sample{'s' * (len(samples) > 1)} has size {size_of(offer)}. "
        a_piece, the_blank = "a piece of it", "the blank"

    assert printed.startswith(opening), (answer, attempt, printed)
    if size_of(source) == 1:
        assert printed == opening + "One variable or constant is enough.\n", (answer, attempt, printed)
        return source

    part, has_blank = next_piece(source, known_to(attempt, source, samples, inputs), samples, inputs)
    first, shown, *rest = printed[len(opening):].splitlines()
    expected = tree_of(part)
    if has_blank:
        seen[f"{kind} blank"] += 1
        setattr(expected, "right" if isinstance(expected, ast.BinOp) else "operand", tree_of("blank"))
        lines = [f"Fill in {the_blank}:"]
    else:
        seen[f"{kind} piece"] += 1
        listed = ", ".join(map(str, results(part, samples)))
        lines = [f"Here's {a_piece}:", f"That piece gives {listed}."]
    assert [first, *rest] == lines, (answer, attempt, printed)
    assert ast.dump(tree_of(shown.strip().replace("?", "blank"))) == ast.dump(expected), (answer, attempt, printed)
    return part


def check_hint(attempt, answer, samples, inputs):
    # The model writes -(-x) as --x, which an attempt may not have, since Java reads it as a decrement.
    done = run("hint", "puzzle.bank", "--attempt", attempt.replace("-", "- "), exit_code=None)
    exit_code, printed = done.returncode, done.stdout
    if miss := first_difference(attempt, answer, samples + inputs):
        seen["wrong on a sample" if miss in samples else "wrong on an input"] += 1
        [value], [wanted] = results(attempt, [miss]), results(answer, [miss])
        gives = "divides by zero or shifts out of range" if value is None else f"gives {value}"
        line = f"For x = {miss[0]}, y = {miss[1]}, your attempt {gives}, but the output is {wanted}.\n"
        assert exit_code == 0 and printed.startswith(line), (answer, attempt, printed)
        return check_lead(printed[len(line):], attempt, answer, samples, inputs)

    assert printed.startswith("Your attempt gives the outputs"), (answer, attempt, printed)
    shown = re.findall(r"^  (.*)   \(size", printed, re.M)
    for i, part in enumerate(sorted(parts_of(tree_of(attempt)), key=lambda part: -size_of(part))):
        offer = offer_for(part, samples)
        if offer is None or size_of(offer) >= size_of(part):
            continue
        if first_difference(offer, part, inputs):
            seen["part passed over"] += 1
            continue
        seen["replacement" if i else "shorter"] += 1
        expected = [part, offer] if i else [offer]
        assert [ast.dump(ast.parse(text)) for text in shown] == [ast.dump(ast.parse(text)) for text in expected]
        assert exit_code == 0 and printed.endswith(PUZZLE_CAVEAT + "\n"), (answer, attempt, printed)
        return
    seen["no offer"] += 1
    assert (exit_code, shown) == (int(size_of(attempt) > 6), []), (answer, attempt, printed)


def keeping(pieces):
    """An attempt that has all the pieces. The 1 / 0 leaves it with no value, so that the sum can't
    happen to be a right answer, or another piece."""
    return " + ".join(f"({text})" for text in pieces) + " + 1 / 0"


def follow_hints(answer, samples, inputs, keeps_pieces):
    """A student who works out each piece ends up with a right answer."""
    part = check_lead(run("hint", "puzzle.bank").stdout, None, answer, samples, inputs)
    done = []
    while first_difference(part, answer, samples + inputs):
        assert part not in done, (answer, done)
        done.append(part)
        part = check_hint(keeping(done) if keeps_pieces else part, answer, samples, inputs)


def check_random_puzzle(answer):
    given = [(random.randint(-9, 30), random.randint(-3, 9)) for _ in range(random.randint(1, 4))]
    x, y = random.randint(-9, 9), random.randint(-2, 3)
    inputs = [(x + i, y + k) for i in range(25) for k in range(4)]
    write_samples("samples", given)
    ranges = f"y={y}..{y + 3} x={x}..{x + 24}"
    arguments = ["puzzle", "samples", "puzzle.bank", "--size=5", "--answer", answer, "--inputs", ranges]
    if None in (found := results(answer, given + inputs)):
        seen["refused"] += 1
        done = run(*arguments, exit_code=2)
        assert done.stdout == "" and "x = {}, y = {},".format(*(given + inputs)[found.index(None)]) in done.stderr
        return

    samples = strengthened(answer, given, inputs)
    lines = [
        f"x = {x}, y = {y} gives {output}{'   (added)' * (i >= len(given))}\n"
        for i, ((x, y), output) in enumerate(zip(samples, results(answer, samples)))
    ]
    plain = run("solve", "plain.bank", outputs_of(answer, samples), exit_code=None)
    solution = plain.stdout.replace(CAVEAT, PUZZLE_CAVEAT)
    assert run(*arguments, exit_code=plain.returncode).stdout == "".join(lines) + solution, (answer, given)
    assert run("solve", "puzzle.bank", exit_code=plain.returncode).stdout == solution, (answer, given)
    follow_hints(answer, samples, inputs, keeps_pieces=True)
    follow_hints(answer, samples, inputs, keeps_pieces=False)
    check_hint(expression(1, 7), answer, samples, inputs)
    for rest in ["", f" + 0 * ({expression(3, 6)})", " + x / 31", " + x % 23 - x % 23", " + 1"]:
        check_hint(f"({answer}){rest}", answer, samples, inputs)


random.seed(1)
for _ in range(300):
    check_random_puzzle(expression(3, 11))
for _ in range(100):
    needless = random.choice(["({}) * 1", "-(-({}))", "({}) + y - y", "0 * x + ({})", "({}) + x / 31"])
    check_random_puzzle(needless.format(expression(7, 13)))
for _ in range(40):
    # These two parts are often 0 on every sample, but not on every input.
    first, second = (f"x / {random.randint(12, 33)}" for _ in range(2))
    check_random_puzzle(f"({expression(1, 5)}) + ({first} - {second})")
assert set(seen) == CASES and min(seen.values()) >= 10, seen
