expect lookup(["solve", "b", "--outputs", "-1,2"]) == Lookup { is_solve: true, outputs: "-1,2" }

expect lookup(["hint", "b", "--outputs=1", "--attempt", "-x"])
  == Lookup { is_solve: false, attempt: "-x", outputs: "1" }

test "any other form is left alone" {
  line = each(
    "",
    "hint",
    "info b",
    "hint --help",
    "hint - --attempt x",
    "hint b --attempt",
    "hint b c",
    "solve b",
    "solve b --attempt x --outputs 1",
  )
  expect lookup(line.words().list()) is none
}
