test "the usual form gives the bank and the options" {
  expect lookup(["solve", "b", "--outputs", "-1,2"]) is some(:solve(bank, "-1,2"))
    and "{bank}" == "b"
  expect lookup(["hint", "b", "--outputs=1", "--attempt", "-x"])
      is some(:hint(bank, some("-x"), some("1")))
    and "{bank}" == "b"
}

test "any other form is left alone" {
  forms: List<List<Setting>> = [
    [],
    ["hint"],
    ["info", "b"],
    ["hint", "--help"],
    ["hint", "-", "--attempt", "x"],
    ["hint", "b", "--attempt"],
    ["hint", "b", "c"],
    ["solve", "b"],
    ["solve", "b", "--attempt", "x", "--outputs", "1"],
  ]

  for words in forms { expect lookup(words) is none }
}
