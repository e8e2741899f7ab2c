#!/usr/bin/env python3
"""Builds a bank of 7 million behaviors with $PROGRAM, and checks its answers with an evaluator that
shares nothing with it. Then tries the largest inputs of other kinds."""
import ast
import os
import random
import subprocess

SAMPLES = [(3, 5), (12, 4), (7, 7), (0, 9), (-6, 2), (40, 3), (21, -8), (1, 1)]

# A plain C++ program that kept every list of results in a hash set gave these counts.
COUNTS = [4, 7, 51, 167, 1237, 5388, 36022, 177553, 1101078, 5746427]


def quotient(a, b):
    return abs(a) // abs(b) * (1 if (a < 0) == (b < 0) else -1)


def shift_count(b):
    if not 0 <= b <= 31:
        raise ArithmeticError
    return b


OPERATORS = {
    ast.Add: lambda a, b: a + b,
    ast.Sub: lambda a, b: a - b,
    ast.Mult: lambda a, b: a * b,
    ast.Div: quotient,
    ast.Mod: lambda a, b: a - b * quotient(a, b),
    ast.BitAnd: lambda a, b: a & b,
    ast.BitOr: lambda a, b: a | b,
    ast.BitXor: lambda a, b: a ^ b,
    ast.LShift: lambda a, b: a << shift_count(b),
    ast.RShift: lambda a, b: a >> shift_count(b),
    ast.USub: lambda a: -a,
    ast.Invert: lambda a: ~a,
}


def evaluate(node, sample):
    if isinstance(node, ast.Name):
        return sample["xy".index(node.id)]
    if isinstance(node, ast.Constant):
        return node.value
    operands = [node.operand] if isinstance(node, ast.UnaryOp) else [node.left, node.right]
    exact = OPERATORS[type(node.op)](*(evaluate(operand, sample) for operand in operands))
    return (exact + 2**31) % 2**32 - 2**31


def results(text, samples):
    tree = ast.parse(text, mode="eval").body
    return [evaluate(tree, sample) for sample in samples]


def size_of(text):
    return sum(isinstance(node, ast.expr) for node in ast.walk(ast.parse(text)))


def random_expression(size):
    if size == 1:
        return random.choice("xy12")
    if size == 2 or random.random() < 0.15:
        return f"{random.choice('-~')}({random_expression(size - 1)})"
    left_size = random.randrange(1, size - 1)
    symbol = random.choice("+ - * / % & | ^ << >>".split())
    return f"({random_expression(left_size)}) {symbol} ({random_expression(size - 1 - left_size)})"


def run(*arguments, exit_code=0):
    done = subprocess.run([os.environ["PROGRAM"], *arguments], capture_output=True, text=True)
    assert done.returncode == exit_code, (done.returncode, done.stdout[:500], done.stderr[:500])
    return done


def build(samples, *options):
    with open("samples", "w") as file:
        file.write("x y\n" + "".join(f"{x} {y}\n" for x, y in samples))
    return run("build", "samples", "bank", *options)


def solve(outputs):
    return run("solve", "bank", "--outputs", ",".join(map(str, outputs))).stdout.split("   ")[0]


def check_large_bank():
    lines = build(SAMPLES, "--size", "10").stderr.splitlines()
    assert [int(line.split()[2].replace(",", "")) for line in lines] == COUNTS, lines
    assert os.path.getsize("bank") < 3.5 * sum(COUNTS)
    checked = 0
    while checked < 500:
        attempt = random_expression(random.randint(7, 10))
        try:
            outputs = results(attempt, SAMPLES)
        except ArithmeticError:
            continue
        answer = solve(outputs)
        assert results(answer, SAMPLES) == outputs, (attempt, answer)
        assert size_of(answer) <= size_of(attempt), (attempt, answer)
        checked += 1


def check_refused(attempt, size):
    done = run("hint", "bank", "--attempt", attempt, exit_code=2)
    assert (done.stdout, done.stderr) == ("", f"bank: the attempt has size {size}, but the limit is 1000\n"), done


def check_longest_attempts():
    """Linux allows 128 KiB in one argument."""
    for attempt in ["x" + "+0" * 499, "~" * 998 + "x", "(" * 65_000 + "x" + ")" * 65_000 + "*1"]:
        assert "\n  x   (size 1)\n" in run("hint", "bank", "--attempt", attempt).stdout
    check_refused("x" + "+0" * 65_000, 130_001)
    check_refused("~" * 130_000 + "x", 130_001)
    check_refused("x+(" * 32_000 + "x" + ")" * 32_000, 64_001)


def check_many_samples():
    samples = [(random.randint(-999, 999), random.randint(-999, 999)) for _ in range(10_001)]
    build(samples, "--size", "5")
    assert solve(results("(x | y) - (x & y)", samples)) == "x ^ y"
    largest = run("hint", "bank", "--attempt", "-x*y" + "*y+x" * 249, exit_code=1)
    assert largest.stdout.startswith("Your attempt has size 1000. Nothing of size 5 or less"), largest
    check_refused("x" + "*y+x" * 15_000, 60_001)


random.seed(1)
check_large_bank()
check_longest_attempts()
check_many_samples()
