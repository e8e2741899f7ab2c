const names: List<Text> = ["x", "y"]

fn problem(text: Str) -> Text {
  _ = Inputs.parse(text, names) catch e { return e.message.trim_prefix("--inputs: ") }
  "none"
}

test "ranges come in any order, and are written in the variables' order" {
  text = each("x=-3..10 y=1..20", "y=1..20,x=-3..10", " y=01..020, x=-03..10,")
  expect Inputs.parse(text, names).text(names) == "x=-3..10 y=1..20"
}

type Width = Int where 0 <= it <= 4

test "the inputs are what nested loops give" (lows: [i32; 3], widths: [Width; 3]) {
  highs = List.filled_by(3, i => min(Int(lows[i]) + widths[i], Int(i32.max_value())))
  text = "c={lows[2]}..{highs[2]} a={lows[0]}..{highs[0]} b={lows[1]}..{highs[1]}"
  inputs = Inputs.parse(text, ["a", "b", "c"])
  var expected = List<Sample>()
  for a in Int(lows[0])..=highs[0] {
    for b in Int(lows[1])..=highs[1] {
      for c in Int(lows[2])..=highs[2] { expected.push([i32(a), i32(b), i32(c)]) }
    }
  }

  expect List.filled_by(inputs.count, position => inputs.at(position)) == expected
}

test "there may be 100000 inputs, and no more" {
  inputs = Inputs.parse("x=-2147483648..-2147483549 y=2147482648..2147483647", names)
  expect inputs.count == 100_000 and inputs.at(99_999) == [-2_147_483_549, 2_147_483_647]

  all = "-2147483648..2147483647"
  expect problem(each("x=0..100000 y=0..0", "x=1..11 y=1..9091", "x={all} y={all}"))
    == "the ranges have over 100000 combinations"
}

test "a mistake in the ranges is refused" {
  expect problem(each("", "y=1..2")) == "x has no range"
  expect problem("x=1..2 y=1..2 x=1..2") == "x has two ranges"
  expect problem("x=1..2 y=1..2 z=1..2") == "z isn't one of the variables: x y"
  expect problem("x=2..1 y=1..2") == "x=2..1 needs its low end first"
  expect problem("x=0..2147483648") == "2147483648 isn't a 32-bit integer"
  expect problem("x=-2147483649..0") == "-2147483649 isn't a 32-bit integer"
  expect problem("x=1..2..3") == "2..3 isn't a 32-bit integer"
  for word in ["x", "x=", "x=1", "x=1..", "x=..1", "=1..2", "1..2"] {
    expect problem("y=1..2 {word}") == "{word} isn't a range such as x=0..999"
  }
}
