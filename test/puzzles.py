#!/usr/bin/env python3
"""Compares random puzzles and their hints with a plain model, which only uses `build` and ordinary
lookups. Then tries the largest puzzles."""
import ast
import collections
import functools
import random
import re

from helpers import LESSON, random_expression, results, run, size_of, tree_of, write_samples

CAVEAT = "Other inputs weren't tried, and may give other results."
PUZZLE_CAVEAT = "Other inputs may give other results."
seen = collections.Counter()

# The random puzzles have to reach each of these several times, or the comparison would show little.
CASES = {
    "refused", "added sample", "wrong on a sample", "wrong on an input",
    "shorter", "replacement", "part passed over", "no offer",
    "bank's piece", "shortest teacher's piece", "teacher's piece", "attempt is a piece",
    "bank's blank", "shortest teacher's blank", "teacher's blank", "answer kept back",
}


def first_difference(text, other, samples):
    return next((s for s, a, b in zip(samples, results(text, samples), results(other, samples)) if a != b), None)


def outputs_of(text, samples):
    return "--outputs=" + ",".join(map(str, results(text, samples)))


def offer_for(text, samples):
    return offer_for_outputs(outputs_of(text, samples))


@functools.cache
def offer_for_outputs(outputs):
    done = run("solve", "plain.bank", outputs, exit_code=None)
    return None if done.returncode == 1 else done.stdout.split("   ")[0]


def parts_of(node):
    """In postfix order."""
    inner = [part for child in ast.iter_child_nodes(node) if isinstance(child, ast.expr) for part in parts_of(child)]
    return inner + [ast.unparse(node)]


def expression(low, high):
    return re.sub("[12]", lambda _: random.choice("0 1 2 3 5 10".split()), random_expression(random.randint(low, high)))


def strengthened(answer, given, inputs):
    """Leaves the final samples' bank in plain.bank."""
    operators = [] if re.search("[&|^<>~]", answer) else ["--operators", "+ - * / % neg"]
    constants = " ".join(["1", "2"] + re.findall(r"\d+", answer))
    samples = list(given)
    while True:
        write_samples("plain", samples)
        run("build", "plain", "plain.bank", "--size=5", "--constants", constants, *operators)
        offer_for_outputs.cache_clear()
        offer = offer_for(answer, samples)
        miss = offer and first_difference(offer, answer, inputs)
        if not miss:
            return samples
        seen["added sample"] += 1
        samples.append(miss)


def operands_of(text):
    return [ast.unparse(child) for child in ast.iter_child_nodes(tree_of(text)) if isinstance(child, ast.expr)]


def first_missing(text, known, samples):
    for operand in operands_of(text):
        if size_of(operand) > 1 and results(operand, samples) not in known:
            return first_missing(operand, known, samples) or operand


def next_piece(answer, known, samples, inputs):
    """Returns a part, and whether its last operand is left blank."""
    missing = first_missing(answer, known, samples + inputs)
    part, has_blank = missing or answer, not missing or not first_difference(missing, answer, samples)
    for shown in operands_of(part)[:-1] if has_blank else [part]:
        for inner in parts_of(tree_of(shown)):
            if not first_difference(inner, answer, samples + inputs):
                seen["answer kept back"] += 1
                return next_piece(inner, known, samples, inputs)
    return part, has_blank


def known_to(attempt, answer, samples, inputs):
    """The results of the attempt's parts, and of the pieces that come before it if it's one."""
    if not attempt:
        return []
    points, kept = samples + inputs, []
    own = [results(part, points) for part in parts_of(tree_of(attempt))]
    while first_difference(piece := next_piece(answer, kept, samples, inputs)[0], answer, points):
        if results(piece, points) == own[-1]:
            seen["attempt is a piece"] += 1
            return kept + own
        kept += [results(part, points) for part in parts_of(tree_of(piece))]
    return own


def check_lead(printed, attempt, answer, samples, inputs):
    """Returns the part that the hint is about."""
    offer = offer_for(answer, samples)
    if offer is None:
        source, kind = answer, "teacher's"
        opening = "Nothing of size 5 or less in the bank's language gives these outputs.\n"
        a_piece, the_blank = "a piece of the teacher's formula", "the blank from the teacher's formula"
    else:
        source, kind = (answer, "shortest teacher's") if size_of(answer) == size_of(offer) else (offer, "bank's")
        opening = f"A shortest answer for the {len(samples)} sample{'s' * (len(samples) > 1)} has size {size_of(offer)}. "
        a_piece, the_blank = "a piece of it", "the blank"

    assert printed.startswith(opening), (answer, attempt, printed)
    if size_of(source) == 1:
        assert printed == opening + "One variable or constant is enough.\n", (answer, attempt, printed)
        return source

    part, has_blank = next_piece(source, known_to(attempt, source, samples, inputs), samples, inputs)
    first, shown, *rest = printed[len(opening):].splitlines()
    expected = tree_of(part)
    if has_blank:
        seen[f"{kind} blank"] += 1
        setattr(expected, "right" if isinstance(expected, ast.BinOp) else "operand", tree_of("blank"))
        lines = [f"Fill in {the_blank}:"]
    else:
        seen[f"{kind} piece"] += 1
        listed = ", ".join(map(str, results(part, samples)))
        lines = [f"Here's {a_piece}:", f"That piece gives {listed}."]
    assert [first, *rest] == lines, (answer, attempt, printed)
    assert ast.dump(tree_of(shown.strip().replace("?", "blank"))) == ast.dump(expected), (answer, attempt, printed)
    return part


def check_hint(attempt, answer, samples, inputs):
    # The model writes -(-x) as --x, which an attempt may not have, since Java reads it as a decrement.
    done = run("hint", "puzzle.bank", "--attempt", attempt.replace("-", "- "), exit_code=None)
    exit_code, printed = done.returncode, done.stdout
    if miss := first_difference(attempt, answer, samples + inputs):
        seen["wrong on a sample" if miss in samples else "wrong on an input"] += 1
        [value], [wanted] = results(attempt, [miss]), results(answer, [miss])
        gives = "divides by zero or shifts out of range" if value is None else f"gives {value}"
        line = f"For x = {miss[0]}, y = {miss[1]}, your attempt {gives}, but the output is {wanted}.\n"
        assert exit_code == 0 and printed.startswith(line), (answer, attempt, printed)
        return check_lead(printed[len(line):], attempt, answer, samples, inputs)

    assert printed.startswith("Your attempt gives the outputs"), (answer, attempt, printed)
    shown = re.findall(r"^  (.*)   \(size", printed, re.M)
    for i, part in enumerate(sorted(parts_of(tree_of(attempt)), key=lambda part: -size_of(part))):
        offer = offer_for(part, samples)
        if offer is None or size_of(offer) >= size_of(part):
            continue
        if first_difference(offer, part, inputs):
            seen["part passed over"] += 1
            continue
        seen["replacement" if i else "shorter"] += 1
        expected = [part, offer] if i else [offer]
        assert [ast.dump(ast.parse(text)) for text in shown] == [ast.dump(ast.parse(text)) for text in expected]
        assert exit_code == 0 and printed.endswith(PUZZLE_CAVEAT + "\n"), (answer, attempt, printed)
        return
    seen["no offer"] += 1
    assert (exit_code, shown) == (int(size_of(attempt) > 6), []), (answer, attempt, printed)


def keeping(pieces):
    """An attempt that has all the pieces. The 1 / 0 leaves it with no value, so that the sum can't
    happen to be a right answer, or another piece."""
    return " + ".join(f"({text})" for text in pieces) + " + 1 / 0"


def follow_hints(answer, samples, inputs, keeps_pieces):
    """A student who works out each piece ends up with a right answer."""
    part = check_lead(run("hint", "puzzle.bank").stdout, None, answer, samples, inputs)
    done = []
    while first_difference(part, answer, samples + inputs):
        assert part not in done, (answer, done)
        done.append(part)
        part = check_hint(keeping(done) if keeps_pieces else part, answer, samples, inputs)


def check_random_puzzle(answer):
    given = [(random.randint(-9, 30), random.randint(-3, 9)) for _ in range(random.randint(1, 4))]
    x, y = random.randint(-9, 9), random.randint(-2, 3)
    inputs = [(x + i, y + k) for i in range(25) for k in range(4)]
    write_samples("samples", given)
    ranges = f"y={y}..{y + 3} x={x}..{x + 24}"
    arguments = ["puzzle", "samples", "puzzle.bank", "--size=5", "--answer", answer, "--inputs", ranges]
    if None in (found := results(answer, given + inputs)):
        seen["refused"] += 1
        done = run(*arguments, exit_code=2)
        assert done.stdout == "" and "x = {}, y = {},".format(*(given + inputs)[found.index(None)]) in done.stderr
        return

    samples = strengthened(answer, given, inputs)
    lines = [
        f"x = {x}, y = {y} gives {output}{'   (added)' * (i >= len(given))}\n"
        for i, ((x, y), output) in enumerate(zip(samples, results(answer, samples)))
    ]
    plain = run("solve", "plain.bank", outputs_of(answer, samples), exit_code=None)
    solution = plain.stdout.replace(CAVEAT, PUZZLE_CAVEAT)
    assert run(*arguments, exit_code=plain.returncode).stdout == "".join(lines) + solution, (answer, given)
    assert run("solve", "puzzle.bank", exit_code=plain.returncode).stdout == solution, (answer, given)
    follow_hints(answer, samples, inputs, keeps_pieces=True)
    follow_hints(answer, samples, inputs, keeps_pieces=False)
    check_hint(expression(1, 7), answer, samples, inputs)
    for rest in ["", f" + 0 * ({expression(3, 6)})", " + x / 31", " + x % 23 - x % 23", " + 1"]:
        check_hint(f"({answer}){rest}", answer, samples, inputs)


def check_largest_puzzles():
    write_samples("samples", LESSON)
    puzzle = ["puzzle", "samples", "puzzle.bank", "--inputs=x=0..99999 y=1..1", "--answer"]
    longest = "-x" + "+0" * 497 + "+x/99999"
    assert "x = 99999, y = 1 gives -99998   (added)\n" in run(*puzzle, longest).stdout
    assert "this is shorter" in run("hint", "puzzle.bank", "--attempt", longest).stdout

    # Each of some 500 nested parts has a replacement that's only wrong on the last input.
    nested = "-(x/99999" + "*1" * 493 + ")+x*x*x*y*y"
    run(*puzzle, nested, "--size=5", "--constants=0", exit_code=1)
    printed = run("hint", "puzzle.bank", "--attempt", nested, exit_code=1).stdout
    assert "size 1000." in printed and printed.endswith("shorter than yours.\n"), printed

    # Each of some 500 nested parts of the teacher's formula is only wrong on the last input.
    nested = "x*x*x*y*y" + "*1" * 493 + "+x/99999"
    run(*puzzle, nested, "--size=3", exit_code=1)
    assert run("hint", "puzzle.bank").stdout.splitlines()[2] == "  x * x"
    printed = run("hint", "puzzle.bank", "--attempt", nested.replace("99999", "100000")).stdout
    assert printed.splitlines()[3] == "  x / 99999", printed
    printed = run("hint", "puzzle.bank", "--attempt", nested.replace("+", "-")).stdout
    assert printed.endswith("formula:\n  x * x * x * y * y" + " * 1" * 493 + " + ?\n"), printed

    # There are some 1000 pieces, and the attempt is the second.
    run(*puzzle, "-~" * 498 + "(x*y)", "--size=2", exit_code=1)
    assert run("hint", "puzzle.bank", "--attempt=-1-x*y").stdout.splitlines()[3] == "  -(~(x * y))"

    # The first piece is under some 500 operators, and has many results to list.
    write_samples("samples", [(x, 1) for x in range(20000)])
    run(*puzzle, "x*x*y" + "+x+y" * 248, "--size=2", exit_code=1)
    squares = ", ".join(str(x * x) for x in range(20000))
    assert run("hint", "puzzle.bank").stdout.endswith(f"\n  x * x\nThat piece gives {squares}.\n")

    names = [f"v{i}" for i in range(1000)]
    write_samples("samples", [[0] * 1000], names)
    ranges = "v0=0..99999 " + " ".join(f"{name}=7..7" for name in names[1:])
    printed = run("puzzle", "samples", "puzzle.bank", "--size=2", "--answer=-v0", "--inputs", ranges).stdout
    assert "\n-v0   (size 2)\n" in printed, printed[-500:]


def check_missing_folder():
    """This puzzle's search takes minutes."""
    colors = [(0, 0, 0), (31, 31, 31), (12, 4, 20), (7, 25, 9), (18, 0, 1), (9, 15, 0), (1, 1, 1), (13, 20, 30)]
    write_samples("colors", colors, names=["r", "g", "b"])
    answer = "--answer=(r * 299 + g * 587 + b * 114 + 500) / 1000 >> 4"
    done = run("puzzle", "colors", "missing/b", answer, "--inputs=r=0..31 g=0..31 b=0..31", exit_code=2)
    assert (done.stdout, done.stderr) == ("", 'bank: "missing/b": no such file or folder\n'), done


random.seed(1)
for _ in range(300):
    check_random_puzzle(expression(3, 11))
for _ in range(100):
    needless = random.choice(["({}) * 1", "-(-({}))", "({}) + y - y", "0 * x + ({})", "({}) + x / 31"])
    check_random_puzzle(needless.format(expression(7, 13)))
for _ in range(40):
    # These two parts are often 0 on every sample, but not on every input.
    first, second = (f"x / {random.randint(12, 33)}" for _ in range(2))
    check_random_puzzle(f"({expression(1, 5)}) + ({first} - {second})")
assert set(seen) == CASES and min(seen.values()) >= 10, seen
check_largest_puzzles()
check_missing_folder()
