// When the pieces come from the teacher's formula, and what's shown of it.
import server/scenarios { run_command }
import ./scenes {
  build_puzzle, four_samples, lesson, printed, printed_after_lesson, puzzle_caveat, ranges,
  run_search, with_samples,
}

with scenarios

test "a teacher's formula that's as short as the bank's answer gives the hints" {
  with_samples(lesson, () => {
    solution = [
      "x / (1000 - y)   (size 5)",
      "It gives these outputs on the 11 samples, and nothing shorter in the bank's language does.",
      puzzle_caveat,
    ]

    added = [
      "x = 980, y = 20 gives 1   (added)",
      "x = 990, y = 20 gives 1   (added)",
      "x = 500, y = 1 gives 0   (added)",
    ]

    expect run_search("puzzle samples b '--answer=(x + y) / 1000' {ranges}")
      == printed_after_lesson([0; 8], added[..] + solution)
    expect run_command("hint b '--attempt=x + y'") == printed([
      "For x = 3, y = 5, your attempt gives 8, but the output is 0.",
      "A shortest answer for the 11 samples has size 5. Fill in the blank:",
      "  (x + y) / ?",
    ])
    heading = "A shortest answer for the 11 samples has size 5. Here's a piece of it:"
    expect run_command("hint b") == printed([
      heading,
      "  x + y",
      "That piece gives 8, 16, 14, 9, -4, 43, 13, 2, 1000, 1010, 501.",
    ])

    // Everything else still comes from the bank's answer.
    expect run_command("solve b") == printed(solution)
    expect run_command("hint b '--attempt=(x + y + 0) / 1000'") == printed([
      "Your attempt gives the outputs on the 11 samples.",
      "Your attempt has size 7, and this is shorter:",
      "  x / (1000 - y)   (size 5)",
      "It gives the same results on the 11 samples, and nothing shorter in the bank's language does.",
      puzzle_caveat,
    ])
    expect run_command("hint b --outputs=0,0,0,0,0,0,0,0,1,1,0") == printed([
      heading,
      "  1000 - y",
      "That piece gives 995, 996, 993, 991, 998, 997, 1008, 999, 980, 980, 999.",
    ])
  })
}

test "a teacher's formula that's longer, or outside the language, isn't used" {
  with_samples(lesson, () => {
    for answer in ["'(x + y) / 1000 * 1'", "'(x + y) / 1000' '--operators=- /'"] {
      build_puzzle("--answer {answer} {ranges} --size=5")
      expect run_command("hint b '--attempt=x + y'") == printed([
        "For x = 3, y = 5, your attempt gives 8, but the output is 0.",
        "A shortest answer for the 11 samples has size 5. Here's a piece of it:",
        "  1000 - y",
        "That piece gives 995, 996, 993, 991, 998, 997, 1008, 999, 980, 980, 999.",
      ])
    }
  })
}

test "a puzzle that's out of reach gets its hints from the teacher's formula" {
  with_samples(lesson, () => {
    nothing = "Nothing of size 9 or less in the bank's language gives these outputs."
    expect run_search("puzzle samples b '--answer=x * (x + 1) * (2 * x + 1) / 6' {ranges}")
      == printed_after_lesson([14, 650, 140, 0, -55, 22140, 3311, 1], [nothing], 1)
    expect run_command("hint b") == printed([
      nothing,
      "Here's a piece of the teacher's formula:",
      "  x + 1",
      "That piece gives 4, 13, 8, 1, -5, 41, 22, 2.",
    ])
    expect run_command("hint b '--attempt=x * x + x'") == printed([
      "For x = 3, y = 5, your attempt gives 12, but the output is 14.",
      nothing,
      "Here's a piece of the teacher's formula:",
      "  2 * x",
      "That piece gives 6, 24, 14, 0, -12, 80, 42, 2.",
    ])

    blank = [
      nothing,
      "Fill in the blank from the teacher's formula:",
      "  (x * (x + 1) * (2 * x + 1)) / ?",
    ]

    expect run_command("hint b '--attempt=(x + x + 1) * (x * x + x)'")
      == printed(["For x = 3, y = 5, your attempt gives 84, but the output is 14."] + blank)
    expect run_command("hint b '--attempt=(x * x * x * 2 + x * x * 3 + x) / 6 + x / 500'")
      == printed(
        ["For x = 500, y = 1, your attempt gives 41791751, but the output is 41791750."] + blank
      )
    expect run_command("hint b --outputs=14,650,140,0,-55,22140,3311,1") == printed([nothing], 1)
    expect run_command("solve b") == printed([nothing], 1)
  })
}

test "a piece of the teacher's formula may have an operator that was left out" {
  with_samples(lesson, () => {
    nothing = "Nothing of size 5 or less in the bank's language gives these outputs."
    expect run_search(
      "puzzle samples b '--answer=x % 10 * y' {ranges} --size=5 '--operators=+ - *'"
    ) == printed_after_lesson([15, 8, 49, 0, -12, 0, -8, 1], [nothing], 1)
    expect run_command("hint b '--attempt=x / (y - 5)'") == printed([
      "For x = 3, y = 5, your attempt divides by zero or shifts out of range, but the output is 15.",
      nothing,
      "Here's a piece of the teacher's formula:",
      "  x % 10",
      "That piece gives 3, 2, 7, 0, -6, 0, 1, 1.",
    ])
  })
}

test "a teacher's formula with a needless last step doesn't give the answer away" {
  with_samples(lesson, () => {
    build_puzzle("'--answer=x % 10 * y % 1000' {ranges} --size=3", exit_code: 1)
    for (attempt, result) in [("x%10", 3), ("x%10*y+1", 16)] {
      expect run_command("hint b --attempt={attempt}") == printed([
        "For x = 3, y = 5, your attempt gives {result}, but the output is 15.",
        "Nothing of size 3 or less in the bank's language gives these outputs.",
        "Fill in the blank from the teacher's formula:",
        "  (x % 10) * ?",
      ])
    }
  })
}

test "a needless last step is kept back from the student, but info shows it" {
  with_samples(four_samples, () => {
    options = "'--answer=x % 10 * y + 0' '--inputs=x=0..99 y=1..3' --size=2"
    nothing = "Nothing of size 2 or less in the bank's language gives these outputs."
    expect run_search("puzzle samples b {options}")
      == printed_after_lesson([15, 8, 49, 0], [nothing], 1)
    expect run_command("hint b '--attempt=x % 10'") == printed([
      "For x = 3, y = 5, your attempt gives 3, but the output is 15.",
      nothing,
      "Fill in the blank from the teacher's formula:",
      "  (x % 10) * ?",
    ])
    expect run_command("info b") == printed([
      "answer: (x % 10) * y + 0",
      "inputs: x=0..99 y=1..3",
      "outputs: 15,8,49,0",
      "variables: x y",
      "constants: 1 2 10 0",
      "operators: + - * / % neg",
      "sample 1: x = 3, y = 5",
      "sample 2: x = 12, y = 4",
      "sample 3: x = 7, y = 7",
      "sample 4: x = 0, y = 9",
      "size 1: 6 behaviors",
      "size 2: 5 behaviors",
      "11 behaviors up to size 2, in 204 bytes (18.55 each)",
    ])
  })
}
