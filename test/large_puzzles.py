#!/usr/bin/env python3
"""Sets the largest puzzles that the limits allow, and asks for their costliest hints."""
from helpers import LESSON, run, write_samples

write_samples("samples", LESSON)
puzzle = ["puzzle", "samples", "puzzle.bank", "--inputs=x=0..99999 y=1..1", "--answer"]

# The answer has size 1000, and needs the very last input as a sample.
longest = "-x" + "+0" * 497 + "+x/99999"
assert "x = 99999, y = 1 gives -99998   (added)\n" in run(*puzzle, longest).stdout
assert "this is shorter" in run("hint", "puzzle.bank", "--attempt", longest).stdout

# Each of some 500 nested parts has a replacement that's only wrong on the last input.
nested = "-(x/99999" + "*1" * 493 + ")+x*x*x*y*y"
run(*puzzle, nested, "--size=5", "--constants=0", exit_code=1)
printed = run("hint", "puzzle.bank", "--attempt", nested, exit_code=1).stdout
assert "size 1000." in printed and printed.endswith("shorter than yours.\n"), printed

# Each of some 500 nested parts of the teacher's formula is only wrong on the last input.
nested = "x*x*x*y*y" + "*1" * 493 + "+x/99999"
run(*puzzle, nested, "--size=3", exit_code=1)
assert run("hint", "puzzle.bank").stdout.splitlines()[2] == "  x * x"
printed = run("hint", "puzzle.bank", "--attempt", nested.replace("99999", "100000")).stdout
assert printed.splitlines()[3] == "  x / 99999", printed
printed = run("hint", "puzzle.bank", "--attempt", nested.replace("+", "-")).stdout
assert printed.endswith("formula:\n  x * x * x * y * y" + " * 1" * 493 + " + ?\n"), printed

# There are some 1000 pieces, and the attempt is the second.
run(*puzzle, "-~" * 498 + "(x*y)", "--size=2", exit_code=1)
assert run("hint", "puzzle.bank", "--attempt=-1-x*y").stdout.splitlines()[3] == "  -(~(x * y))"

# The first piece is under some 500 operators, and has many results to list.
write_samples("samples", [(x, 1) for x in range(20000)])
run(*puzzle, "x*x*y" + "+x+y" * 248, "--size=2", exit_code=1)
squares = ", ".join(str(x * x) for x in range(20000))
assert run("hint", "puzzle.bank").stdout.endswith(f"\n  x * x\nThat piece gives {squares}.\n")

# There are 1000 variables.
names = [f"v{i}" for i in range(1000)]
write_samples("samples", [[0] * 1000], names)
ranges = "v0=0..99999 " + " ".join(f"{name}=7..7" for name in names[1:])
printed = run("puzzle", "samples", "puzzle.bank", "--size=2", "--answer=-v0", "--inputs", ranges).stdout
assert "\n-v0   (size 2)\n" in printed, printed[-500:]
