expect lookup(["solve", "b", "--outputs", "-1,2"]) == :solve("b", "-1,2")
expect lookup(["hint", "b", "--outputs=1", "--attempt", "-x"]) == :hint("b", "-x", "1")

test "any other form is left alone" {
  forms: List<List<Setting>> = [
    [],
    ["hint"],
    ["info", "b"],
    ["hint", "--help"],
    ["hint", "-", "--attempt", "x"],
    ["hint", "b", "--attempt"],
    ["hint", "b", "c"],
    ["solve", "b"],
    ["solve", "b", "--attempt", "x", "--outputs", "1"],
  ]

  for words in forms { expect lookup(words) is none }
}
