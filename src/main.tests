// These tests run the real main on a simulated machine.
import system { FakeDisk }
import server/scenarios { CommandResult, check_all_or_nothing, check_concurrent, run_command }
import ./commands/scenes {
  beyond, build_bank, caveat, four_samples, lesson, look_alikes, printed, printed_after_lesson,
  puzzle_caveat, ranges, refused, run_search, build_puzzle, squares, tens, text_of, with_samples,
}
import ./fixtures

test "a bank of the lesson's samples takes two bytes for each behavior" with scenarios {
  with_samples(lesson, () => {
    expect run_search("build samples b --size 5")
      == printed(["1,466 behaviors up to size 5, in 2,908 bytes (1.98 each)"])
  })
}

test "build reports each size, and info shows what it saved" with scenarios {
  with_samples(four_samples, () => {
    built = run_command("build samples small --size 3 --constants 7 --operators 'neg +'")
    counts = "size 1: 3 behaviors\nsize 2: 3 behaviors\nsize 3: 6 behaviors\n"
    size = scenarios.read_file_bytes("small")?.size else 0
    summary = "12 behaviors up to size 3, in {size} bytes ({(F64(size) / 12.0).to_fixed(2)} each)\n"
    expect built == CommandResult { stdout: summary, stderr: counts }
    expect run_command("info small").stdout
      == "variables: x y\nconstants: 7\noperators: neg +\n"
        + "sample 1: x = 3, y = 5\nsample 2: x = 12, y = 4\n"
        + "sample 3: x = 7, y = 7\nsample 4: x = 0, y = 9\n"
        + counts
        + summary
  })
}

test "solve prints a shortest expression, or says that there's none" with scenarios {
  with_samples(four_samples, () => {
    build_bank()
    expect run_command("solve b --outputs 14,148,56,9") == printed([
      "x * x + y   (size 5)",
      "It gives these outputs on the 4 samples, and nothing shorter in the bank's language does.",
      caveat,
    ])
    expect run_command("solve b --outputs -3,-12,-7,0").stdout.starts_with("-x   (size 2)\n")
    expect run_command("solve b --outputs '1000 1 2 3'")
      == printed(["Nothing of size 5 or less in the bank's language gives these outputs."], 1)
  })
}

test "hint shortens an attempt, or a part of one, or says that it can't" with scenarios {
  with_samples(four_samples, () => {
    build_bank()
    expect run_command("hint b --attempt '(x | y) - (x & y)'") == printed([
      "Your attempt has size 7, and this is shorter:",
      "  x ^ y   (size 3)",
      "It gives the same results on the 4 samples, and nothing shorter in the bank's language does.",
      caveat,
    ])
    expect run_command("hint b --attempt -x") == printed([
      "Your attempt has size 2. Nothing shorter in the bank's language gives the same results.",
    ])
    expect run_command("hint b --attempt '(~x + 1) * 1000 + y'") == printed([
      "Your attempt has size 8. Nothing of size 5 or less in the bank's language gives the same results.",
      "But this part of it:",
      "  ~x + 1   (size 4)",
      "can be written as:",
      "  (-x)   (size 2)",
      "It gives the part's results on the 4 samples, and nothing shorter in the bank's language does.",
      caveat,
    ])
    expect run_command("hint b --attempt 'x * 1000 + y * 77'") == printed(
      [
        "Your attempt has size 7. Nothing of size 5 or less in the bank's language gives the same results.",
        "A larger bank might have something shorter than yours.",
      ],
      1,
    )
  })
}

test "hint shortens a part, even if the bank has nothing shorter for the whole" with scenarios {
  with_samples(four_samples, () => {
    build_bank()
    expect run_command("hint b --attempt '(x + 0) * {each(3, 1000)}'") == printed([
      "Your attempt has size 5. Nothing shorter in the bank's language gives the same results.",
      "But this part of it:",
      "  x + 0   (size 3)",
      "can be written as:",
      "  x   (size 1)",
      "It gives the part's results on the 4 samples, and nothing shorter in the bank's language does.",
      caveat,
    ])
  })
}

test "hint leads from no attempt, through wrong ones, to a right one" with scenarios {
  with_samples(four_samples, () => {
    build_bank()
    hint = "hint b --outputs 14,148,56,9"
    piece = [
      "A shortest answer for the 4 samples has size 5. Here's a piece of it:",
      "  x * x",
      "That piece gives 9, 144, 49, 0.",
    ]

    expect run_command(hint) == printed(piece)
    expect run_command("{hint} --attempt 'y / (x - 3)'") == printed(
      [
        "For x = 3, y = 5, your attempt divides by zero or shifts out of range, but the output is 14.",
      ] + piece
    )
    expect run_command("{hint} --attempt 'x * x + 5'") == printed([
      "For x = 12, y = 4, your attempt gives 149, but the output is 148.",
      "A shortest answer for the 4 samples has size 5. Fill in the blank:",
      "  x * x + ?",
    ])
    expect run_command("{hint} --attempt 'y + x * x'") == printed([
      "Your attempt gives the outputs on the 4 samples.",
      "Your attempt has size 5. Nothing shorter in the bank's language gives the same results.",
    ])
  })
}

test "hint for outputs that are tiny, or beyond the bank" with scenarios {
  with_samples(four_samples, () => {
    build_bank()
    expect run_command("hint b --outputs 5,4,7,9") == printed([
      "A shortest answer for the 4 samples has size 1. One variable or constant is enough.",
    ])
    expect run_command("hint b --outputs -3,-12,-7,0")
      == printed(["A shortest answer for the 4 samples has size 2. Fill in the blank:", "  -?"])
    expect run_command("hint b --outputs 1000,1,2,3")
      == printed(["Nothing of size 5 or less in the bank's language gives these outputs."], 1)
  })
}

test "mistakes exit with 2" with scenarios {
  with_samples(four_samples, () => {
    build_bank()
    expect run_command("solve b --outputs 1,2")
      == refused("--outputs: expected 4 values, but got 2")
    expect run_command("hint b --attempt 'x +'")
      == refused("--attempt, at column 4: expected a variable or a number")
    expect run_command("hint b --attempt y/x")
      == refused("the attempt divides by zero or shifts out of range on a sample")
    expect run_command("hint b") == refused("a hint needs --attempt, --outputs or both")
    expect run_command("info samples") == refused("this isn't a bank")
    expect run_command("info missing") == refused("\"missing\": no such file or folder")
    scenarios.write_file("bad", "x\n1 2")
    expect run_command("build bad b")
      == refused("line 2 of the samples: expected 1 value, but got 2")
    expect run_command("build samples ./samples") == refused("the bank would replace the samples")
    expect run_command("build samples b --size {each(0, 256)}").exit_code == 2
  })
}

test "an attempt with a leading zero is refused" with scenarios {
  with_samples(lesson, () => {
    build_bank()
    expect run_command("hint b '--attempt=x * 010' --outputs=30,120,70,0,-60,400,210,10")
      == refused("--attempt, at column 5: a leading 0 makes a number octal, so leave it out")
  })
}

test "samples, constants and outputs are decimal, even with a leading zero" with scenarios {
  with_samples(four_samples, () => {
    scenarios.write_file("padded", "x01\n010\n-09\n00")
    expect run_command("build padded b --size 3 --constants 010").exit_code == 0
    expect run_command("solve b --outputs 0100,-090,00").stdout.starts_with("x01 * 10   (size 3)\n")
    expect run_command("hint b --attempt 'x01 * 10' --outputs 0100,-090,00") == printed([
      "Your attempt gives the outputs on the 3 samples.",
      "Your attempt has size 3. Nothing shorter in the bank's language gives the same results.",
    ])
  })
}

test "an attempt's minus signs may not touch" with scenarios {
  with_samples(lesson, () => {
    build_bank()
    problem = "-- is a decrement, so put a space between the minus signs"
    expect run_command("hint b --attempt=--x --outputs=3,12,7,0,-6,40,21,1")
      == refused("--attempt, at column 1: {problem}")
    expect run_command("hint b --attempt=x--y") == refused("--attempt, at column 2: {problem}")
    expect run_command("hint b '--attempt=x - -y + 0 * 100' --outputs=08,016,14,09,-04,43,13,2")
      == printed([
        "Your attempt gives the outputs on the 8 samples.",
        "Your attempt has size 8, and this is shorter:",
        "  x + y   (size 3)",
        "It gives the same results on the 8 samples, and nothing shorter in the bank's language does.",
        caveat,
      ])
  })
}

test "an attempt may have size 1000, however many parentheses and spaces it has" with scenarios {
  with_samples(lesson, () => {
    build_bank()
    attempt = "(".repeat(600) + "-x" + ")".repeat(600) + " + 0".repeat(499)
    expect run_command("hint b '--attempt={attempt}'") == printed([
      "Your attempt has size 1000, and this is shorter:",
      "  -x   (size 2)",
      "It gives the same results on the 8 samples, and nothing shorter in the bank's language does.",
      caveat,
    ])
  })
}

test "a larger attempt is refused, whether it's right, wrong or has no results" with scenarios {
  with_samples(lesson, () => {
    build_bank()
    attempt = "x" + each("+0", "+1", "/0").repeat(500)
    for outputs in ["", "--outputs=3,12,7,0,-6,40,21,1", "--outputs=8,16,14,9,-4,43,13,2"] {
      expect run_command("hint b --attempt={attempt} {outputs}")
        == refused("the attempt has size 1001, but the limit is 1000")
    }
  })
}

test "the largest part that can be shown is accepted as an attempt" with scenarios {
  with_samples(lesson, () => {
    // A bank of size 1 has x but not ~x, so the part is all of the attempt but its ~.
    expect run_command("build samples b --size 1").exit_code == 0
    done = run_command("hint b '--attempt=~(- -x{"- -0".repeat(332)})'")
    [_verdict, _heading, part_line, ..] = done.stdout.lines() else panic("a part is shown")
    (part, size) = part_line.cut_text("   ")
    expect size == "(size 999)"
    expect run_command("hint b '--attempt={part}'").stdout.starts_with("Your attempt has size 999,")
  })
}

test "a damaged bank is refused" with scenarios {
  with_samples(four_samples, () => {
    build_bank()
    var file = scenarios.read_file_bytes("b") else []
    file[100] ^= 1
    scenarios.write_file("b", file)
    expect run_command("solve b --outputs 14,148,56,9")
      == refused("the bank is damaged, so build it again")
  })
}

test "whatever fails during a build, the bank is the old one or the new one" with scenarios {
  with_samples(four_samples, () => {
    build_bank()
    check_all_or_nothing("build samples b --size 2", reads: ["info b"])
  })
}

test "a lookup during a build sees the old bank or the new one" with scenarios {
  with_samples(four_samples, () => {
    build_bank()
    check_concurrent("solve b --outputs 14,148,56,9", "build samples b --size 2")
  })
}

// Commands in which std/cli reads the same options, since they come before the bank.
test "the usual form of a lookup means what std/cli says it does" with scenarios {
  with_samples(four_samples, () => {
    build_bank()
    for options in [
      "--outputs 14,148,56,9",
      "--outputs=-3,-12,-7,0",
      "--outputs -3,-12,-7,0",
      "--outputs 1=2",
      "--attempt x+0",
      "--attempt=-x",
      "--attempt --help",
      "--attempt -- --outputs 3,12,7,0",
      "--attempt=",
      "--attempt x=y",
      "--outputs 3,12,7,0 --attempt --x",
      "--attempt y --attempt x",
      "--outputs 1 --outputs 3,12,7,0",
      "--outputs -x",
      "--outputs=",
      "--outputs 3,12,7,0 -h",
    ] {
      for command in ["hint", "solve"] {
        expect run_command("{command} b {options}") == run_command("{command} {options} b")
      }
    }
  })
}

test "puzzle adds a sample where the offer is wrong, and solve needs no outputs" with scenarios {
  with_samples(lesson, () => {
    solution = [
      "(x / 10) % 10   (size 5)",
      "It gives these outputs on the 9 samples, and nothing shorter in the bank's language does.",
      puzzle_caveat,
    ]

    added = ["x = 100, y = 1 gives 0   (added)"]
    expect run_search("puzzle samples b {tens}")
      == printed_after_lesson([0, 1, 0, 0, 0, 4, 2, 0], added[..] + solution)
    expect scenarios.read_file("samples") == lesson
    expect run_command("solve b") == printed(solution)
    expect run_command("info b").stdout.starts_with(text_of([
      "answer: (x / 10) % 10",
      "inputs: x=0..999 y=1..20",
      "outputs: 0,1,0,0,0,4,2,0,0",
      "variables: x y",
      "constants: 1 2 10",
      "operators: + - * / % neg",
    ]))
  })
}

test "puzzle offers its own answer, and takes 100000 inputs" with scenarios {
  with_samples(lesson, () => {
    solution = [
      "x + x + 1   (size 5)",
      "It gives these outputs on the 8 samples, and nothing shorter in the bank's language does.",
      puzzle_caveat,
    ]

    expect run_search("puzzle samples b '--answer=2 * x + 1' '--inputs=x=-50..49 y=1..1000'")
      == printed_after_lesson([7, 25, 15, 1, -11, 81, 43, 3], solution)
  })
}

test "a puzzle that's out of reach is written too" with scenarios {
  with_samples(lesson, () => {
    nothing = ["Nothing of size 5 or less in the bank's language gives these outputs."]
    expect run_search("puzzle samples b {beyond}")
      == printed_after_lesson([1, 5, 1, 1, 1, 13, -15, 1], nothing, 1)
    expect run_command("solve b") == printed(nothing, 1)
  })
}

test "puzzle takes build's options" with scenarios {
  with_samples(lesson, () => {
    options = "--answer -x*7 --inputs x=0..9,y=0..0 --size 2 --constants 9 --operators '~ +'"
    build_puzzle(options, exit_code: 1)
    expect run_command("info b").stdout.starts_with(text_of([
      "answer: -x * 7",
      "inputs: x=0..9 y=0..0",
      "outputs: -21,-84,-49,0,42,-280,-147,-7",
      "variables: x y",
      "constants: 9 7",
      "operators: ~ +",
    ]))
  })
}

test "a puzzle that's refused prints nothing, and leaves the old bank" with scenarios {
  with_samples(lesson, () => {
    build_puzzle("{tens} --size 5")
    before = scenarios.read_file_bytes("b")
    expect run_command("puzzle samples b '--answer=x / y' '--inputs=x=2..9 y=-3..3'")
      == refused("for x = 2, y = 0, the answer divides by zero or shifts out of range")
    expect run_command("puzzle samples b --answer x--y --inputs x=0..1,y=0..1")
      == refused("--answer, at column 2: -- is a decrement, so put a space between the minus signs")
    expect run_command("puzzle samples b --answer x --inputs x=0..1")
      == refused("--inputs: y has no range")
    expect run_command("puzzle samples ./samples {tens}")
      == refused("the bank would replace the samples")
    for rest in ["b --answer x", "b --inputs x=0..1,y=0..1", "missing/b {tens} --size 2"] {
      expect run_command("puzzle samples {rest}") is CommandResult { exit_code: 2, stdout: "", .. }
    }

    expect scenarios.read_file_bytes("b") == before and scenarios.read_file("samples") == lesson
  })
}

test "solve still needs outputs on an ordinary bank" with scenarios {
  with_samples(four_samples, () => {
    build_bank()
    expect run_command("solve b") == refused("--outputs is needed (see --help)")
  })
}

test "a bank whose offer is wrong on an input is refused, whatever its checksums say"
    with scenarios {
  with_samples(lesson, () => {
    language = Language.parse(lesson, "10", "/")
    puzzle = Puzzle.parse("x / 10 % 10", "x=0..999 y=1..20", language.names)
    with Fs, Disk, FileInfo, FileControl = FakeDisk.new() {
      pages.save("weak", [fixtures.content_of(language, 3, puzzle)])
      scenarios.write_file("b", io.read("weak"))
    }

    damaged = refused("the bank is damaged, so build it again")
    expect run_command("solve b") == damaged and run_command("hint b") == damaged
    expect run_command("hint b --attempt x/10%10")
      == CommandResult { ..damaged, stdout: "Your attempt gives the outputs on the 8 samples.\n" }
  })
}

// This builds two banks, and only the second is strong enough.
const small_puzzle = "puzzle samples b --answer x%100 --inputs x=99..100,y=0..0 --size 3"

test "whatever fails while a puzzle is set, the bank is the old one or the final one"
    with scenarios {
  with_samples(lesson, () => {
    build_puzzle("{tens} --size 5")
    check_all_or_nothing(small_puzzle, reads: ["info b"])
  })
}

test "a lookup while a puzzle is set sees the old bank or the final one" with scenarios {
  with_samples(lesson, () => {
    build_puzzle("{tens} --size 5")
    check_concurrent("info b", small_puzzle)
  })
}

test "an attempt that's right on the samples is tried on a puzzle's inputs" with scenarios {
  with_samples(lesson, () => {
    build_puzzle("{tens} --size 5")
    blank = ["A shortest answer for the 9 samples has size 5. Fill in the blank:", "  (x / 10) % ?"]
    expect run_command("hint b '--attempt=x / 10 % 5'")
      == printed(["For x = 50, y = 1, your attempt gives 0, but the output is 5."] + blank)
    expect run_command("hint b '--attempt=x / 10 % 10 + 0 / (x * y - 19980)'") == printed(
      [
        "For x = 999, y = 20, your attempt divides by zero or shifts out of range, but the output is 9.",
      ] + blank
    )

    // The samples come first, though this is wrong for x = 30 too.
    expect run_command("hint b '--attempt=x / 10 % 3'")
      == printed(["For x = 40, y = 3, your attempt gives 1, but the output is 4."] + blank)
    expect run_command("hint b '--attempt=(x % 100 - x % 10) / 10'") == printed([
      "Your attempt gives the outputs on the 9 samples.",
      "Your attempt has size 9, and this is shorter:",
      "  (x / 10) % 10   (size 5)",
      "It gives the same results on the 9 samples, and nothing shorter in the bank's language does.",
      puzzle_caveat,
    ])
  })
}

test "hint acts as if it had a puzzle's outputs" with scenarios {
  with_samples(lesson, () => {
    build_puzzle("{tens} --size 5")
    for attempt in ["", "--attempt y/x", "--attempt x+1", "--attempt x%100/10", "--attempt 010"] {
      expect run_command("hint b {attempt}")
        == run_command("hint b {attempt} --outputs 0,1,0,0,0,4,2,0,0")
    }
  })
}

test "with --outputs, a puzzle's bank is an ordinary one" with scenarios {
  with_samples(lesson, () => {
    build_puzzle("{tens} --size 5")
    outputs = "--outputs=0,1,0,0,0,4,2,0,0"
    expect run_command("hint b '--attempt=x / 10 % 5' {outputs}") == printed([
      "Your attempt gives the outputs on the 9 samples.",
      "Your attempt has size 5. Nothing shorter in the bank's language gives the same results.",
    ])

    scenarios.write_file("final", "{lesson}100 1")
    options = "--size 5 --constants 1,2,10 --operators '+ - * / % neg'"
    expect run_command("build final plain {options}").exit_code == 0
    for command in [
      "solve {outputs}",
      "solve --outputs 5,4,7,9,2,3,-8,1,1",
      "solve --outputs 0,1,0,0,0,4,2,0",
      "hint {outputs}",
      "hint {outputs} --attempt x/10%5+0",
    ] {
      expect run_command("{command} b") == run_command("{command} plain")
    }
  })
}

test "on a puzzle that's out of reach, an attempt is still tried on the inputs" with scenarios {
  with_samples(lesson, () => {
    build_puzzle(beyond, exit_code: 1)
    expect run_command("hint b '--attempt=x / 10 * y + 1'") == printed([
      "For x = 100, y = 1, your attempt gives 11, but the output is 1.",
      "Nothing of size 5 or less in the bank's language gives these outputs.",
      "Here's a piece of the teacher's formula:",
      "  (x / 10) % 10",
      "That piece gives 0, 1, 0, 0, 0, 4, 2, 0.",
    ])
  })
}

test "a puzzle's hint only replaces a part with what has its results on every input"
    with scenarios {
  with_samples(lesson, () => {
    build_puzzle(beyond, exit_code: 1)
    expect run_command("hint b '--attempt=x / 10 % 10 * (y + 0) + 1'") == printed([
      "Your attempt gives the outputs on the 8 samples.",
      "Your attempt has size 11. Nothing of size 5 or less in the bank's language gives the same results.",
      "But this part of it:",
      "  y + 0   (size 3)",
      "can be written as:",
      "  y   (size 1)",
      "It gives the part's results on the 8 samples, and nothing shorter in the bank's language does.",
      puzzle_caveat,
    ])

    // The samples alone allow a larger part to go.
    outputs = "--outputs 1,5,1,1,1,13,-15,1"
    expect run_command("hint b '--attempt=x / 10 % 10 * (y + 0) + 1' {outputs}") == printed([
      "Your attempt gives the outputs on the 8 samples.",
      "Your attempt has size 11. Nothing of size 5 or less in the bank's language gives the same results.",
      "But this part of it:",
      "  ((x / 10) % 10) * (y + 0)   (size 9)",
      "can be written as:",
      "  ((x / 10) * y)   (size 5)",
      "It gives the part's results on the 8 samples, and nothing shorter in the bank's language does.",
      caveat,
    ])
  })
}

test "a puzzle that's out of reach gets its hints from the teacher's formula" with scenarios {
  with_samples(lesson, () => {
    nothing = "Nothing of size 9 or less in the bank's language gives these outputs."
    expect run_search("puzzle samples b '--answer=x * (x + 1) * (2 * x + 1) / 6' {ranges}")
      == printed_after_lesson([14, 650, 140, 0, -55, 22140, 3311, 1], [nothing], 1)
    expect run_command("hint b") == printed([
      nothing,
      "Here's a piece of the teacher's formula:",
      "  x + 1",
      "That piece gives 4, 13, 8, 1, -5, 41, 22, 2.",
    ])
    expect run_command("hint b '--attempt=x * x + x'") == printed([
      "For x = 3, y = 5, your attempt gives 12, but the output is 14.",
      nothing,
      "Here's a piece of the teacher's formula:",
      "  2 * x",
      "That piece gives 6, 24, 14, 0, -12, 80, 42, 2.",
    ])

    blank = [
      nothing,
      "Fill in the blank from the teacher's formula:",
      "  (x * (x + 1) * (2 * x + 1)) / ?",
    ]

    expect run_command("hint b '--attempt=(x + x + 1) * (x * x + x)'")
      == printed(["For x = 3, y = 5, your attempt gives 84, but the output is 14."] + blank)
    expect run_command("hint b '--attempt=(x * x * x * 2 + x * x * 3 + x) / 6 + x / 500'")
      == printed(
        ["For x = 500, y = 1, your attempt gives 41791751, but the output is 41791750."] + blank
      )
    expect run_command("hint b --outputs=14,650,140,0,-55,22140,3311,1") == printed([nothing], 1)
    expect run_command("solve b") == printed([nothing], 1)
  })
}

test "a piece of the teacher's formula may have an operator that was left out" with scenarios {
  with_samples(lesson, () => {
    nothing = "Nothing of size 5 or less in the bank's language gives these outputs."
    expect run_search(
      "puzzle samples b '--answer=x % 10 * y' {ranges} --size=5 '--operators=+ - *'"
    ) == printed_after_lesson([15, 8, 49, 0, -12, 0, -8, 1], [nothing], 1)
    expect run_command("hint b '--attempt=x / (y - 5)'") == printed([
      "For x = 3, y = 5, your attempt divides by zero or shifts out of range, but the output is 15.",
      nothing,
      "Here's a piece of the teacher's formula:",
      "  x % 10",
      "That piece gives 3, 2, 7, 0, -6, 0, 1, 1.",
    ])
  })
}

test "a teacher's formula with a needless last step doesn't give the answer away" with scenarios {
  with_samples(lesson, () => {
    build_puzzle("'--answer=x % 10 * y % 1000' {ranges} --size=3", exit_code: 1)
    for (attempt, result) in [("x%10", 3), ("x%10*y+1", 16)] {
      expect run_command("hint b --attempt={attempt}") == printed([
        "For x = 3, y = 5, your attempt gives {result}, but the output is 15.",
        "Nothing of size 3 or less in the bank's language gives these outputs.",
        "Fill in the blank from the teacher's formula:",
        "  (x % 10) * ?",
      ])
    }
  })
}

test "a replacement is shown in parentheses, so that it can be pasted over its part"
    with scenarios {
  with_samples(lesson, () => {
    build_puzzle("'--answer=2 * x / (y * y * y + 7)' {ranges} --size=5", exit_code: 1)
    replacement = "(x + x)"
    expect run_command("hint b '--attempt=x * 2 * 1 / (y * y * y + 7)'") == printed([
      "Your attempt gives the outputs on the 8 samples.",
      "Your attempt has size 13. Nothing of size 5 or less in the bank's language gives the same results.",
      "But this part of it:",
      "  x * 2 * 1   (size 5)",
      "can be written as:",
      "  {replacement}   (size 3)",
      "It gives the part's results on the 8 samples, and nothing shorter in the bank's language does.",
      puzzle_caveat,
    ])
    expect run_command("hint b '--attempt={replacement} / (y * y * y + 7)'").stdout
      .starts_with("Your attempt gives the outputs on the 8 samples.\n")

    build_puzzle(look_alikes, exit_code: 1)
    expect run_command("hint b '--attempt={squares} + x / 100 - x * 2 * 1 / 800'") == printed([
      "Your attempt gives the outputs on the 8 samples.",
      "Your attempt has size 25. Nothing of size 9 or less in the bank's language gives the same results.",
      "But this part of it:",
      "  x * 2 * 1   (size 5)",
      "can be written as:",
      "  (x + x)   (size 3)",
      "It gives the part's results on the 8 samples, and nothing shorter in the bank's language does.",
      puzzle_caveat,
    ])
  })
}

test "a slip in the bank's name is refused before the search, and changes nothing" with scenarios {
  with_samples(four_samples, () => {
    scenarios.write_file("other", "n\n1\n2\n3\n")
    scenarios.write_file("folder/notes", "kept")
    for (name, message) in [
      ("other", "this isn't a bank"),
      ("missing/b", "\"missing/b\": no such file or folder"),
      ("other/b", "\"other/b\": it isn't a folder"),
      ("folder", "\"folder\": it's a folder"),
    ] {
      // A search would have shown its counts on standard error.
      expect run_command("build samples {name} --size=5") == refused(message)
      expect run_command("puzzle samples {name} {tens} --size=5") == refused(message)
    }

    expect scenarios.read_file("other") == "n\n1\n2\n3\n"
    expect scenarios.read_file("folder/notes") == "kept"
  })
}

// The file has some of a bank's first bytes, and then any others.
test "a file is only replaced if it's empty, or info takes it for a bank" (
  kept: u8,
  rest: List<u8>,
  is_puzzle: Bool,
) with scenarios {
  with_samples(four_samples, () => {
    build_bank()
    file = concat([(scenarios.read_file_bytes("b") else []).first_items(kept), rest])
    scenarios.write_file("c", file)
    is_other = not file.is_empty() and run_command("info c") == refused("this isn't a bank")
    done = run_command(
      if is_puzzle {
        "puzzle samples c --size=1 --answer=x --inputs=x=0..1,y=0..1"
      } else {
        "build samples c --size=1"
      }
    )

    if is_other {
      expect scenarios.read_file_bytes("c") == file and done == refused("this isn't a bank")
    } else {
      expect done.exit_code == 0 and run_command("info c").exit_code == 0
    }
  })
}

test "a teacher's formula that's as short as the bank's answer gives the hints" with scenarios {
  with_samples(lesson, () => {
    solution = [
      "x / (1000 - y)   (size 5)",
      "It gives these outputs on the 11 samples, and nothing shorter in the bank's language does.",
      puzzle_caveat,
    ]

    added = [
      "x = 980, y = 20 gives 1   (added)",
      "x = 990, y = 20 gives 1   (added)",
      "x = 500, y = 1 gives 0   (added)",
    ]

    expect run_search("puzzle samples b '--answer=(x + y) / 1000' {ranges}")
      == printed_after_lesson([0; 8], added[..] + solution)
    expect run_command("hint b '--attempt=x + y'") == printed([
      "For x = 3, y = 5, your attempt gives 8, but the output is 0.",
      "A shortest answer for the 11 samples has size 5. Fill in the blank:",
      "  (x + y) / ?",
    ])
    heading = "A shortest answer for the 11 samples has size 5. Here's a piece of it:"
    expect run_command("hint b") == printed([
      heading,
      "  x + y",
      "That piece gives 8, 16, 14, 9, -4, 43, 13, 2, 1000, 1010, 501.",
    ])

    // Everything else still comes from the bank's answer.
    expect run_command("solve b") == printed(solution)
    expect run_command("hint b '--attempt=(x + y + 0) / 1000'") == printed([
      "Your attempt gives the outputs on the 11 samples.",
      "Your attempt has size 7, and this is shorter:",
      "  x / (1000 - y)   (size 5)",
      "It gives the same results on the 11 samples, and nothing shorter in the bank's language does.",
      puzzle_caveat,
    ])
    expect run_command("hint b --outputs=0,0,0,0,0,0,0,0,1,1,0") == printed([
      heading,
      "  1000 - y",
      "That piece gives 995, 996, 993, 991, 998, 997, 1008, 999, 980, 980, 999.",
    ])
  })
}

test "a teacher's formula that's longer, or outside the language, isn't used" with scenarios {
  with_samples(lesson, () => {
    for answer in ["'(x + y) / 1000 * 1'", "'(x + y) / 1000' '--operators=- /'"] {
      build_puzzle("--answer {answer} {ranges} --size=5")
      expect run_command("hint b '--attempt=x + y'") == printed([
        "For x = 3, y = 5, your attempt gives 8, but the output is 0.",
        "A shortest answer for the 11 samples has size 5. Here's a piece of it:",
        "  1000 - y",
        "That piece gives 995, 996, 993, 991, 998, 997, 1008, 999, 980, 980, 999.",
      ])
    }
  })
}

test "a part that only matches a piece on the samples doesn't count as that piece" with scenarios {
  with_samples(lesson, () => {
    expect run_search("puzzle samples b {look_alikes}") == printed_after_lesson(
      [14, 650, 140, 0, -55, 22140, 3311, 1],
      ["Nothing of size 9 or less in the bank's language gives these outputs."],
      1,
    )
    expect run_command("hint b '--attempt={squares} + x / 100'") == printed([
      "For x = 400, y = 1, your attempt gives 21413404, but the output is 21413403.",
      "Nothing of size 9 or less in the bank's language gives these outputs.",
      "Here's a piece of the teacher's formula:",
      "  x / 400",
      "That piece gives 0, 0, 0, 0, 0, 0, 0, 0.",
    ])
  })
}

test "a piece of a shortest answer is compared on the inputs too, unless there's --outputs"
    with scenarios {
  with_samples(lesson, () => {
    build_puzzle("{tens} --size 5")
    hint = "hint b '--attempt=x / (10 + x / 500)'"
    mistake = "For x = 100, y = 1, your attempt gives 10, but the output is 0."
    expect run_command(hint) == printed([
      mistake,
      "A shortest answer for the 9 samples has size 5. Here's a piece of it:",
      "  x / 10",
      "That piece gives 0, 1, 0, 0, 0, 4, 2, 0, 10.",
    ])
    expect run_command("{hint} --outputs=0,1,0,0,0,4,2,0,0") == printed([
      mistake,
      "A shortest answer for the 9 samples has size 5. Fill in the blank:",
      "  (x / 10) % ?",
    ])
  })
}

test "a student who types each piece as the next attempt gets to the last step" with scenarios {
  with_samples(lesson, () => {
    build_puzzle(look_alikes, exit_code: 1)
    expect run_command("hint b '--attempt=2 * x'") == printed([
      "For x = 3, y = 5, your attempt gives 6, but the output is 14.",
      "Nothing of size 9 or less in the bank's language gives these outputs.",
      "Here's a piece of the teacher's formula:",
      "  2 * x + 1",
      "That piece gives 7, 25, 15, 1, -11, 81, 43, 3.",
    ])

    var attempt = "x + 1"
    for piece in [
      "x * (x + 1)",
      "2 * x",
      "2 * x + 1",
      "x * (x + 1) * (2 * x + 1)",
      "(x * (x + 1) * (2 * x + 1)) / ?",
      "x / 100",
      "x / 400",
      "x / 100 - x / 400",
      "(x * (x + 1) * (2 * x + 1)) / 6 + ?",
    ] {
      done = run_command("hint b '--attempt={attempt}'")
      expect done.stdout.lines() is [_mistake, _out_of_reach, _heading, shown, ..]
        and shown == "  {piece}"
      attempt = piece.replace("?", "6")
    }
  })
}
