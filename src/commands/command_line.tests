// How options are read, and how mistakes in them are refused.
import server/scenarios { run_command }
import ./scenes { build_bank, four_samples, printed, refused, with_samples }

with scenarios

test "mistakes exit with 2" {
  with_samples(four_samples, () => {
    build_bank()
    expect run_command("solve b --outputs 1,2")
      == refused("--outputs: expected 4 values, but got 2")
    expect run_command("hint b --attempt 'x +'")
      == refused("--attempt, at column 4: expected a variable or a number")
    expect run_command("hint b --attempt y/x")
      == refused("the attempt divides by zero or shifts out of range on a sample")
    expect run_command("hint b") == refused("a hint needs --attempt, --outputs or both")
    expect run_command("info samples") == refused("this isn't a bank")
    expect run_command("info missing") == refused("\"missing\": no such file or folder")
    scenarios.write_file("bad", "x\n1 2")
    expect run_command("build bad b")
      == refused("line 2 of the samples: expected 1 value, but got 2")
    expect run_command("build samples ./samples") == refused("the bank would replace the samples")
    expect run_command("build samples b --size {each(0, 256)}").exit_code == 2
  })
}

test "solve still needs outputs on an ordinary bank" {
  with_samples(four_samples, () => {
    build_bank()
    expect run_command("solve b") == refused("--outputs is needed (see --help)")
  })
}

test "samples, constants and outputs are decimal, even with a leading zero" {
  with_samples(four_samples, () => {
    scenarios.write_file("padded", "x01\n010\n-09\n00")
    expect run_command("build padded b --size 3 --constants 010").exit_code == 0
    expect run_command("solve b --outputs 0100,-090,00").stdout.starts_with("x01 * 10   (size 3)\n")
    expect run_command("hint b --attempt 'x01 * 10' --outputs 0100,-090,00") == printed([
      "Your attempt gives the outputs on the 3 samples.",
      "Your attempt has size 3. Nothing shorter in the bank's language gives the same results.",
    ])
  })
}

// Commands in which std/cli reads the same options, since they come before the bank.
test "the usual form of a lookup means what std/cli says it does" {
  with_samples(four_samples, () => {
    build_bank()
    for options in [
      "--outputs 14,148,56,9",
      "--outputs=-3,-12,-7,0",
      "--outputs -3,-12,-7,0",
      "--outputs 1=2",
      "--attempt x+0",
      "--attempt=-x",
      "--attempt --help",
      "--attempt -- --outputs 3,12,7,0",
      "--attempt=",
      "--attempt x=y",
      "--outputs 3,12,7,0 --attempt --x",
      "--attempt y --attempt x",
      "--outputs 1 --outputs 3,12,7,0",
      "--outputs -x",
      "--outputs=",
      "--outputs 3,12,7,0 -h",
    ] {
      for command in ["hint", "solve"] {
        expect run_command("{command} b {options}") == run_command("{command} {options} b")
      }
    }
  })
}
