"""A plain model of setting a puzzle and choosing its pieces. Of the program, it only uses `build` and
ordinary lookups."""
import ast
import collections
import functools
import re

from helpers import results, run, size_of, tree_of, write_samples

# How often each case has come up.
seen = collections.Counter()


def first_difference(text, other, samples):
    return next((s for s, a, b in zip(samples, results(text, samples), results(other, samples)) if a != b), None)


def outputs_of(text, samples):
    return "--outputs=" + ",".join(map(str, results(text, samples)))


def offer_for(text, samples):
    return offer_for_outputs(outputs_of(text, samples))


@functools.cache
def offer_for_outputs(outputs):
    done = run("solve", "plain.bank", outputs, exit_code=None)
    return None if done.returncode == 1 else done.stdout.split("   ")[0]


def parts_of(node):
    """In postfix order."""
    inner = [part for child in ast.iter_child_nodes(node) if isinstance(child, ast.expr) for part in parts_of(child)]
    return inner + [ast.unparse(node)]


def strengthened(answer, given, inputs):
    """Leaves the final samples' bank in plain.bank."""
    operators = [] if re.search("[&|^<>~]", answer) else ["--operators", "+ - * / % neg"]
    constants = " ".join(["1", "2"] + re.findall(r"\d+", answer))
    samples = list(given)
    while True:
        write_samples("plain", samples)
        run("build", "plain", "plain.bank", "--size=5", "--constants", constants, *operators)
        offer_for_outputs.cache_clear()
        offer = offer_for(answer, samples)
        miss = offer and first_difference(offer, answer, inputs)
        if not miss:
            return samples
        seen["added sample"] += 1
        samples.append(miss)


def operands_of(text):
    return [ast.unparse(child) for child in ast.iter_child_nodes(tree_of(text)) if isinstance(child, ast.expr)]


def first_missing(text, known, samples):
    for operand in operands_of(text):
        if size_of(operand) > 1 and results(operand, samples) not in known:
            return first_missing(operand, known, samples) or operand


def next_piece(answer, known, samples, inputs):
    """Returns a part, and whether its last operand is left blank."""
    missing = first_missing(answer, known, samples + inputs)
    part, has_blank = missing or answer, not missing or not first_difference(missing, answer, samples)
    for shown in operands_of(part)[:-1] if has_blank else [part]:
        for inner in parts_of(tree_of(shown)):
            if not first_difference(inner, answer, samples + inputs):
                seen["answer kept back"] += 1
                return next_piece(inner, known, samples, inputs)
    return part, has_blank


def known_to(attempt, answer, samples, inputs):
    """The results of the attempt's parts, and of the pieces that come before it if it's one."""
    if not attempt:
        return []
    points, kept = samples + inputs, []
    own = [results(part, points) for part in parts_of(tree_of(attempt))]
    while first_difference(piece := next_piece(answer, kept, samples, inputs)[0], answer, points):
        if results(piece, points) == own[-1]:
            seen["attempt is a piece"] += 1
            return kept + own
        kept += [results(part, points) for part in parts_of(tree_of(piece))]
    return own
