// A wrong or missing attempt gets the next piece of an answer.
import server/scenarios { run_command }
import ./scenes {
  build_bank, build_puzzle, four_samples, lesson, look_alikes, printed, printed_after_lesson,
  run_search, squares, tens, with_samples,
}

with scenarios

test "hint leads from no attempt, through wrong ones, to a right one" {
  with_samples(four_samples, () => {
    build_bank()
    hint = "hint b --outputs 14,148,56,9"
    piece = [
      "A shortest answer for the 4 samples has size 5. Here's a piece of it:",
      "  x * x",
      "That piece gives 9, 144, 49, 0.",
    ]

    expect run_command(hint) == printed(piece)
    expect run_command("{hint} --attempt 'y / (x - 3)'") == printed(
      [
        "For x = 3, y = 5, your attempt divides by zero or shifts out of range, but the output is 14.",
      ] + piece
    )
    expect run_command("{hint} --attempt 'x * x + 5'") == printed([
      "For x = 12, y = 4, your attempt gives 149, but the output is 148.",
      "A shortest answer for the 4 samples has size 5. Fill in the blank:",
      "  x * x + ?",
    ])
    expect run_command("{hint} --attempt 'y + x * x'") == printed([
      "Your attempt gives the outputs on the 4 samples.",
      "Your attempt has size 5. Nothing shorter in the bank's language gives the same results.",
    ])
  })
}

test "hint for outputs that are tiny, or beyond the bank" {
  with_samples(four_samples, () => {
    build_bank()
    expect run_command("hint b --outputs 5,4,7,9") == printed([
      "A shortest answer for the 4 samples has size 1. One variable or constant is enough.",
    ])
    expect run_command("hint b --outputs -3,-12,-7,0")
      == printed(["A shortest answer for the 4 samples has size 2. Fill in the blank:", "  -?"])
    expect run_command("hint b --outputs 1000,1,2,3")
      == printed(["Nothing of size 5 or less in the bank's language gives these outputs."], 1)
  })
}

test "a piece of a shortest answer is compared on the inputs too, unless there's --outputs" {
  with_samples(lesson, () => {
    build_puzzle("{tens} --size 5")
    hint = "hint b '--attempt=x / (10 + x / 500)'"
    mistake = "For x = 100, y = 1, your attempt gives 10, but the output is 0."
    expect run_command(hint) == printed([
      mistake,
      "A shortest answer for the 9 samples has size 5. Here's a piece of it:",
      "  x / 10",
      "That piece gives 0, 1, 0, 0, 0, 4, 2, 0, 10.",
    ])
    expect run_command("{hint} --outputs=0,1,0,0,0,4,2,0,0") == printed([
      mistake,
      "A shortest answer for the 9 samples has size 5. Fill in the blank:",
      "  (x / 10) % ?",
    ])
  })
}

test "a part that only matches a piece on the samples doesn't count as that piece" {
  with_samples(lesson, () => {
    expect run_search("puzzle samples b {look_alikes}") == printed_after_lesson(
      [14, 650, 140, 0, -55, 22140, 3311, 1],
      ["Nothing of size 9 or less in the bank's language gives these outputs."],
      1,
    )
    expect run_command("hint b '--attempt={squares} + x / 100'") == printed([
      "For x = 400, y = 1, your attempt gives 21413404, but the output is 21413403.",
      "Nothing of size 9 or less in the bank's language gives these outputs.",
      "Here's a piece of the teacher's formula:",
      "  x / 400",
      "That piece gives 0, 0, 0, 0, 0, 0, 0, 0.",
    ])
  })
}

test "a student who types each piece as the next attempt gets to the last step" {
  with_samples(lesson, () => {
    build_puzzle(look_alikes, exit_code: 1)
    expect run_command("hint b '--attempt=2 * x'") == printed([
      "For x = 3, y = 5, your attempt gives 6, but the output is 14.",
      "Nothing of size 9 or less in the bank's language gives these outputs.",
      "Here's a piece of the teacher's formula:",
      "  2 * x + 1",
      "That piece gives 7, 25, 15, 1, -11, 81, 43, 3.",
    ])

    var attempt = "x + 1"
    for piece in [
      "x * (x + 1)",
      "2 * x",
      "2 * x + 1",
      "x * (x + 1) * (2 * x + 1)",
      "(x * (x + 1) * (2 * x + 1)) / ?",
      "x / 100",
      "x / 400",
      "x / 100 - x / 400",
      "(x * (x + 1) * (2 * x + 1)) / 6 + ?",
    ] {
      done = run_command("hint b '--attempt={attempt}'")
      expect done.stdout.lines() is [_mistake, _out_of_reach, _heading, shown, ..]
        and shown == "  {piece}"
      attempt = piece.replace("?", "6")
    }
  })
}

test "an attempt that would lead back to itself gets the first piece" {
  with_samples(four_samples, () => {
    answer = "'--answer=(y + 0) * (0 * (y * y * -y)) + x * 7'"
    nothing = "Nothing of size 2 or less in the bank's language gives these outputs."
    expect run_search("puzzle samples b {answer} '--inputs=x=0..99 y=1..3' --size=2")
      == printed_after_lesson([21, 84, 49, 0], [nothing], 1)
    expect run_command("hint b --attempt=-y") == printed([
      "For x = 3, y = 5, your attempt gives -5, but the output is 21.",
      nothing,
      "Here's a piece of the teacher's formula:",
      "  y + 0",
      "That piece gives 5, 4, 7, 9.",
    ])
  })
}
