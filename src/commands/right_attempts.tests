// A right attempt gets a shorter equivalent, or a replacement for one of its parts.
import server/scenarios { run_command }
import ./scenes {
  beyond, build_bank, build_puzzle, caveat, four_samples, lesson, look_alikes, printed,
  puzzle_caveat, ranges, squares, with_samples,
}

with scenarios

test "hint shortens an attempt, or a part of one, or says that it can't" {
  with_samples(four_samples, () => {
    build_bank()
    expect run_command("hint b --attempt '(x | y) - (x & y)'") == printed([
      "Your attempt has size 7, and this is shorter:",
      "  x ^ y   (size 3)",
      "It gives the same results on the 4 samples, and nothing shorter in the bank's language does.",
      caveat,
    ])
    expect run_command("hint b --attempt -x") == printed([
      "Your attempt has size 2. Nothing shorter in the bank's language gives the same results.",
    ])
    expect run_command("hint b --attempt '(~x + 1) * 1000 + y'") == printed([
      "Your attempt has size 8. Nothing of size 5 or less in the bank's language gives the same results.",
      "But this part of it:",
      "  ~x + 1   (size 4)",
      "can be written as:",
      "  (-x)   (size 2)",
      "It gives the part's results on the 4 samples, and nothing shorter in the bank's language does.",
      caveat,
    ])
    expect run_command("hint b --attempt 'x * 1000 + y * 77'") == printed(
      [
        "Your attempt has size 7. Nothing of size 5 or less in the bank's language gives the same results.",
        "A larger bank might have something shorter than yours.",
      ],
      1,
    )
  })
}

test "hint shortens a part, even if the bank has nothing shorter for the whole" {
  with_samples(four_samples, () => {
    build_bank()
    expect run_command("hint b --attempt '(x + 0) * {each(3, 1000)}'") == printed([
      "Your attempt has size 5. Nothing shorter in the bank's language gives the same results.",
      "But this part of it:",
      "  x + 0   (size 3)",
      "can be written as:",
      "  x   (size 1)",
      "It gives the part's results on the 4 samples, and nothing shorter in the bank's language does.",
      caveat,
    ])
  })
}

test "a puzzle's hint only replaces a part with what has its results on every input" {
  with_samples(lesson, () => {
    build_puzzle(beyond, exit_code: 1)
    expect run_command("hint b '--attempt=x / 10 % 10 * (y + 0) + 1'") == printed([
      "Your attempt gives the outputs on the 8 samples.",
      "Your attempt has size 11. Nothing of size 5 or less in the bank's language gives the same results.",
      "But this part of it:",
      "  y + 0   (size 3)",
      "can be written as:",
      "  y   (size 1)",
      "It gives the part's results on the 8 samples, and nothing shorter in the bank's language does.",
      puzzle_caveat,
    ])

    // The samples alone allow a larger part to go.
    outputs = "--outputs 1,5,1,1,1,13,-15,1"
    expect run_command("hint b '--attempt=x / 10 % 10 * (y + 0) + 1' {outputs}") == printed([
      "Your attempt gives the outputs on the 8 samples.",
      "Your attempt has size 11. Nothing of size 5 or less in the bank's language gives the same results.",
      "But this part of it:",
      "  ((x / 10) % 10) * (y + 0)   (size 9)",
      "can be written as:",
      "  ((x / 10) * y)   (size 5)",
      "It gives the part's results on the 8 samples, and nothing shorter in the bank's language does.",
      caveat,
    ])
  })
}

test "a replacement is shown in parentheses, so that it can be pasted over its part" {
  with_samples(lesson, () => {
    build_puzzle("'--answer=2 * x / (y * y * y + 7)' {ranges} --size=5", exit_code: 1)
    replacement = "(x + x)"
    expect run_command("hint b '--attempt=x * 2 * 1 / (y * y * y + 7)'") == printed([
      "Your attempt gives the outputs on the 8 samples.",
      "Your attempt has size 13. Nothing of size 5 or less in the bank's language gives the same results.",
      "But this part of it:",
      "  x * 2 * 1   (size 5)",
      "can be written as:",
      "  {replacement}   (size 3)",
      "It gives the part's results on the 8 samples, and nothing shorter in the bank's language does.",
      puzzle_caveat,
    ])
    expect run_command("hint b '--attempt={replacement} / (y * y * y + 7)'").stdout
      .starts_with("Your attempt gives the outputs on the 8 samples.\n")

    build_puzzle(look_alikes, exit_code: 1)
    expect run_command("hint b '--attempt={squares} + x / 100 - x * 2 * 1 / 800'") == printed([
      "Your attempt gives the outputs on the 8 samples.",
      "Your attempt has size 25. Nothing of size 9 or less in the bank's language gives the same results.",
      "But this part of it:",
      "  x * 2 * 1   (size 5)",
      "can be written as:",
      "  (x + x)   (size 3)",
      "It gives the part's results on the 8 samples, and nothing shorter in the bank's language does.",
      puzzle_caveat,
    ])
  })
}
