// A puzzle's bank supplies the outputs, and tries an attempt on every input, unless there's
// --outputs.
import server/scenarios { run_command }
import ./scenes { beyond, build_puzzle, lesson, printed, puzzle_caveat, tens, with_samples }

with scenarios

test "hint acts as if it had a puzzle's outputs" {
  with_samples(lesson, () => {
    build_puzzle("{tens} --size 5")
    for attempt in ["", "--attempt y/x", "--attempt x+1", "--attempt x%100/10", "--attempt 010"] {
      expect run_command("hint b {attempt}")
        == run_command("hint b {attempt} --outputs 0,1,0,0,0,4,2,0,0")
    }
  })
}

test "an attempt that's right on the samples is tried on a puzzle's inputs" {
  with_samples(lesson, () => {
    build_puzzle("{tens} --size 5")
    blank = ["A shortest answer for the 9 samples has size 5. Fill in the blank:", "  (x / 10) % ?"]
    expect run_command("hint b '--attempt=x / 10 % 5'")
      == printed(["For x = 50, y = 1, your attempt gives 0, but the output is 5."] + blank)
    expect run_command("hint b '--attempt=x / 10 % 10 + 0 / (x * y - 19980)'") == printed(
      [
        "For x = 999, y = 20, your attempt divides by zero or shifts out of range, but the output is 9.",
      ] + blank
    )

    // The samples come first, though this is wrong for x = 30 too.
    expect run_command("hint b '--attempt=x / 10 % 3'")
      == printed(["For x = 40, y = 3, your attempt gives 1, but the output is 4."] + blank)
    expect run_command("hint b '--attempt=(x % 100 - x % 10) / 10'") == printed([
      "Your attempt gives the outputs on the 9 samples.",
      "Your attempt has size 9, and this is shorter:",
      "  (x / 10) % 10   (size 5)",
      "It gives the same results on the 9 samples, and nothing shorter in the bank's language does.",
      puzzle_caveat,
    ])
  })
}

test "on a puzzle that's out of reach, an attempt is still tried on the inputs" {
  with_samples(lesson, () => {
    build_puzzle(beyond, exit_code: 1)
    expect run_command("hint b '--attempt=x / 10 * y + 1'") == printed([
      "For x = 100, y = 1, your attempt gives 11, but the output is 1.",
      "Nothing of size 5 or less in the bank's language gives these outputs.",
      "Here's a piece of the teacher's formula:",
      "  (x / 10) % 10",
      "That piece gives 0, 1, 0, 0, 0, 4, 2, 0.",
    ])
  })
}

test "with --outputs, a puzzle's bank is an ordinary one" {
  with_samples(lesson, () => {
    build_puzzle("{tens} --size 5")
    outputs = "--outputs=0,1,0,0,0,4,2,0,0"
    expect run_command("hint b '--attempt=x / 10 % 5' {outputs}") == printed([
      "Your attempt gives the outputs on the 9 samples.",
      "Your attempt has size 5. Nothing shorter in the bank's language gives the same results.",
    ])

    scenarios.write_file("final", "{lesson}100 1")
    options = "--size 5 --constants 1,2,10 --operators '+ - * / % neg'"
    expect run_command("build final plain {options}").exit_code == 0
    for command in [
      "solve {outputs}",
      "solve --outputs 5,4,7,9,2,3,-8,1,1",
      "solve --outputs 0,1,0,0,0,4,2,0",
      "hint {outputs}",
      "hint {outputs} --attempt x/10%5+0",
    ] {
      expect run_command("{command} b") == run_command("{command} plain")
    }
  })
}
