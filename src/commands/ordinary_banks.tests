// What `build`, `info` and `solve` print for an ordinary bank.
import server/scenarios { CommandResult, run_command }
import ./scenes { build_bank, caveat, four_samples, lesson, printed, run_search, with_samples }

with scenarios

test "build reports each size, and info shows what it saved" {
  with_samples(four_samples, () => {
    built = run_command("build samples small --size 3 --constants 7 --operators 'neg +'")
    counts = "size 1: 3 behaviors\nsize 2: 3 behaviors\nsize 3: 6 behaviors\n"
    size = scenarios.read_file_bytes("small")?.size else 0
    summary = "12 behaviors up to size 3, in {size} bytes ({(F64(size) / 12.0).to_fixed(2)} each)\n"
    expect built == CommandResult { stdout: summary, stderr: counts }
    expect run_command("info small").stdout
      == "variables: x y\nconstants: 7\noperators: neg +\n"
        + "sample 1: x = 3, y = 5\nsample 2: x = 12, y = 4\n"
        + "sample 3: x = 7, y = 7\nsample 4: x = 0, y = 9\n"
        + counts
        + summary
  })
}

test "a bank of the lesson's samples takes two bytes for each behavior" {
  with_samples(lesson, () => {
    expect run_search("build samples b --size 5")
      == printed(["1,466 behaviors up to size 5, in 2,908 bytes (1.98 each)"])
  })
}

test "solve prints a shortest expression, or says that there's none" {
  with_samples(four_samples, () => {
    build_bank()
    expect run_command("solve b --outputs 14,148,56,9") == printed([
      "x * x + y   (size 5)",
      "It gives these outputs on the 4 samples, and nothing shorter in the bank's language does.",
      caveat,
    ])
    expect run_command("solve b --outputs -3,-12,-7,0").stdout.starts_with("-x   (size 2)\n")
    expect run_command("solve b --outputs '1000 1 2 3'")
      == printed(["Nothing of size 5 or less in the bank's language gives these outputs."], 1)
  })
}

test "samples may have comments and commas, and options may come before the bank" {
  with_samples("# Week 3\nx, y\n3, 5\n12, 4\n7, 7   # a tie\n0, 9\n", () => {
    scenarios.write_file("b", "")
    expect run_search("build samples b --size=3 --constants=7 '--operators=neg +'")
      == printed(["12 behaviors up to size 3, in 172 bytes (14.33 each)"])
    expect run_command("solve b --outputs=10,19,14,7") == printed([
      "x + 7   (size 3)",
      "It gives these outputs on the 4 samples, and nothing shorter in the bank's language does.",
      caveat,
    ])
    expect run_command("hint --outputs=-5,-4,-7,-9 b")
      == printed(["A shortest answer for the 4 samples has size 2. Fill in the blank:", "  -?"])
  })
}
