// What `puzzle` prints and writes.
import server/scenarios { CommandResult, run_command }
import ./scenes {
  beyond, build_puzzle, lesson, printed, printed_after_lesson, puzzle_caveat, refused, run_search,
  tens, text_of, with_samples,
}

with scenarios

test "puzzle adds a sample where the offer is wrong, and solve needs no outputs" {
  with_samples(lesson, () => {
    solution = [
      "(x / 10) % 10   (size 5)",
      "It gives these outputs on the 9 samples, and nothing shorter in the bank's language does.",
      puzzle_caveat,
    ]

    added = ["x = 100, y = 1 gives 0   (added)"]
    expect run_search("puzzle samples b {tens}")
      == printed_after_lesson([0, 1, 0, 0, 0, 4, 2, 0], added[..] + solution)
    expect scenarios.read_file("samples") == lesson
    expect run_command("solve b") == printed(solution)
    expect run_command("info b").stdout.starts_with(text_of([
      "answer: (x / 10) % 10",
      "inputs: x=0..999 y=1..20",
      "outputs: 0,1,0,0,0,4,2,0,0",
      "variables: x y",
      "constants: 1 2 10",
      "operators: + - * / % neg",
    ]))
  })
}

test "puzzle offers its own answer, and takes 100000 inputs" {
  with_samples(lesson, () => {
    solution = [
      "x + x + 1   (size 5)",
      "It gives these outputs on the 8 samples, and nothing shorter in the bank's language does.",
      puzzle_caveat,
    ]

    expect run_search("puzzle samples b '--answer=2 * x + 1' '--inputs=x=-50..49 y=1..1000'")
      == printed_after_lesson([7, 25, 15, 1, -11, 81, 43, 3], solution)
  })
}

test "a puzzle that's out of reach is written too" {
  with_samples(lesson, () => {
    nothing = ["Nothing of size 5 or less in the bank's language gives these outputs."]
    expect run_search("puzzle samples b {beyond}")
      == printed_after_lesson([1, 5, 1, 1, 1, 13, -15, 1], nothing, 1)
    expect run_command("solve b") == printed(nothing, 1)
  })
}

test "puzzle takes build's options" {
  with_samples(lesson, () => {
    options = "--answer -x*7 --inputs x=0..9,y=0..0 --size 2 --constants 9 --operators '~ +'"
    build_puzzle(options, exit_code: 1)
    expect run_command("info b").stdout.starts_with(text_of([
      "answer: -x * 7",
      "inputs: x=0..9 y=0..0",
      "outputs: -21,-84,-49,0,42,-280,-147,-7",
      "variables: x y",
      "constants: 9 7",
      "operators: ~ +",
    ]))
  })
}

test "a puzzle that's refused prints nothing, and leaves the old bank" {
  with_samples(lesson, () => {
    build_puzzle("{tens} --size 5")
    before = scenarios.read_file_bytes("b")
    expect run_command("puzzle samples b '--answer=x / y' '--inputs=x=2..9 y=-3..3'")
      == refused("for x = 2, y = 0, the answer divides by zero or shifts out of range")
    expect run_command("puzzle samples b --answer x--y --inputs x=0..1,y=0..1")
      == refused("--answer, at column 2: -- is a decrement, so put a space between the minus signs")
    expect run_command("puzzle samples b --answer x --inputs x=0..1")
      == refused("--inputs: y has no range")
    expect run_command("puzzle samples ./samples {tens}")
      == refused("the bank would replace the samples")
    for rest in ["b --answer x", "b --inputs x=0..1,y=0..1", "missing/b {tens} --size 2"] {
      expect run_command("puzzle samples {rest}") is CommandResult { exit_code: 2, stdout: "", .. }
    }

    expect scenarios.read_file_bytes("b") == before and scenarios.read_file("samples") == lesson
  })
}
