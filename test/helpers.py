"""What the scripts share: an evaluator that has nothing in common with the program, the example's
samples, and a way to run $PROGRAM."""
import ast
import functools
import os
import random
import subprocess

# These are the samples of examples/samples.txt.
LESSON = [(3, 5), (12, 4), (7, 7), (0, 9), (-6, 2), (40, 3), (21, -8), (1, 1)]


def quotient(a, b):
    return abs(a) // abs(b) * (1 if (a < 0) == (b < 0) else -1)


def shift_count(b):
    if not 0 <= b <= 31:
        raise ArithmeticError
    return b


OPERATORS = {
    ast.Add: lambda a, b: a + b,
    ast.Sub: lambda a, b: a - b,
    ast.Mult: lambda a, b: a * b,
    ast.Div: quotient,
    ast.Mod: lambda a, b: a - b * quotient(a, b),
    ast.BitAnd: lambda a, b: a & b,
    ast.BitOr: lambda a, b: a | b,
    ast.BitXor: lambda a, b: a ^ b,
    ast.LShift: lambda a, b: a << shift_count(b),
    ast.RShift: lambda a, b: a >> shift_count(b),
    ast.USub: lambda a: -a,
    ast.Invert: lambda a: ~a,
}


def evaluate(node, sample):
    if isinstance(node, ast.Name):
        return sample["xy".index(node.id)]
    if isinstance(node, ast.Constant):
        return node.value
    operands = [node.operand] if isinstance(node, ast.UnaryOp) else [node.left, node.right]
    exact = OPERATORS[type(node.op)](*(evaluate(operand, sample) for operand in operands))
    return (exact + 2**31) % 2**32 - 2**31


def tree_of(text):
    return ast.parse(text, mode="eval").body


def results(text, samples):
    """Has None for a sample on which the expression has no value."""
    return cached_results(text, tuple(samples))


@functools.lru_cache(1000)
def cached_results(text, samples):
    tree, found = tree_of(text), []
    for sample in samples:
        try:
            found.append(evaluate(tree, sample))
        except ArithmeticError:
            found.append(None)
    return found


def size_of(text):
    return sum(isinstance(node, ast.expr) for node in ast.walk(ast.parse(text)))


def random_expression(size):
    if size == 1:
        return random.choice("xy12")
    if size == 2 or random.random() < 0.15:
        return f"{random.choice('-~')}({random_expression(size - 1)})"
    left_size = random.randrange(1, size - 1)
    symbol = random.choice("+ - * / % & | ^ << >>".split())
    return f"({random_expression(left_size)}) {symbol} ({random_expression(size - 1 - left_size)})"


def write_samples(path, samples, names=("x", "y")):
    with open(path, "w") as file:
        file.writelines(" ".join(map(str, line)) + "\n" for line in [names, *samples])


def run(*arguments, exit_code=0):
    """With None for the exit code, it's left to the caller to check."""
    done = subprocess.run([os.environ["PROGRAM"], *arguments], capture_output=True, text=True)
    assert exit_code in (None, done.returncode), (done.returncode, done.stdout[:500], done.stderr[:500])
    return done
