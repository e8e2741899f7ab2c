// An attempt is only accepted if the student's own program would read it the same way, and if it
// isn't too large.
import server/scenarios { run_command }
import ./scenes { build_bank, caveat, lesson, printed, refused, with_samples }

with scenarios

test "an attempt with a leading zero is refused" {
  with_samples(lesson, () => {
    build_bank()
    expect run_command("hint b '--attempt=x * 010' --outputs=30,120,70,0,-60,400,210,10")
      == refused("--attempt, at column 5: a leading 0 makes a number octal, so leave it out")
  })
}

test "an attempt's minus signs may not touch" {
  with_samples(lesson, () => {
    build_bank()
    problem = "-- is a decrement, so put a space between the minus signs"
    expect run_command("hint b --attempt=--x --outputs=3,12,7,0,-6,40,21,1")
      == refused("--attempt, at column 1: {problem}")
    expect run_command("hint b --attempt=x--y") == refused("--attempt, at column 2: {problem}")
    expect run_command("hint b '--attempt=x - -y + 0 * 100' --outputs=08,016,14,09,-04,43,13,2")
      == printed([
        "Your attempt gives the outputs on the 8 samples.",
        "Your attempt has size 8, and this is shorter:",
        "  x + y   (size 3)",
        "It gives the same results on the 8 samples, and nothing shorter in the bank's language does.",
        caveat,
      ])
  })
}

test "an attempt may have size 1000, however many parentheses and spaces it has" {
  with_samples(lesson, () => {
    build_bank()
    attempt = "(".repeat(600) + "-x" + ")".repeat(600) + " + 0".repeat(499)
    expect run_command("hint b '--attempt={attempt}'") == printed([
      "Your attempt has size 1000, and this is shorter:",
      "  -x   (size 2)",
      "It gives the same results on the 8 samples, and nothing shorter in the bank's language does.",
      caveat,
    ])
  })
}

test "a larger attempt is refused, whether it's right, wrong or has no results" {
  with_samples(lesson, () => {
    build_bank()
    attempt = "x" + each("+0", "+1", "/0").repeat(500)
    for outputs in ["", "--outputs=3,12,7,0,-6,40,21,1", "--outputs=8,16,14,9,-4,43,13,2"] {
      expect run_command("hint b --attempt={attempt} {outputs}")
        == refused("the attempt has size 1001, but the limit is 1000")
    }
  })
}

test "the largest part that can be shown is accepted as an attempt" {
  with_samples(lesson, () => {
    // A bank of size 1 has x but not ~x, so the part is all of the attempt but its ~.
    expect run_command("build samples b --size 1").exit_code == 0
    done = run_command("hint b '--attempt=~(- -x{"- -0".repeat(332)})'")
    [_verdict, _heading, part_line, ..] = done.stdout.lines() else panic("a part is shown")
    (part, size) = part_line.cut_text("   ")
    expect size == "(size 999)"
    expect run_command("hint b '--attempt={part}'").stdout.starts_with("Your attempt has size 999,")
  })
}
