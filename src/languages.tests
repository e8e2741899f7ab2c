fn problem(samples: Str, constants: Str = "1", operators: Str = "+") -> Text {
  _ = Language.parse(samples, constants, operators) catch e { return e.message }
  "none"
}

test "samples are split at commas or spaces, and may have comments" {
  text = "\u{feff}# Week 3\nx, y\r\n\n1 -2  # the first\n-2147483648,\t4"
  language = Language.parse(text, "0,7 0", "neg + neg")
  expect language.names == ["x", "y"]
  expect language.samples == [[1, -2], [-2_147_483_648, 4]]
  expect language.constants == [0, 7] and language.operators == [:negate, :add]
  expect language.describe_sample(language.samples[0]) == "x = 1, y = -2"
}

test "the leaves are the variables and then the constants" {
  language = Language.parse("a b\n1 2", "7", "")
  leaves = List.filled_by(language.leaf_count(), i => language.leaf(i).text(language.names))
  expect leaves == ["a", "b", "7"]
}

test "a mistake in the samples, constants or operators is refused" {
  expect problem(each("", "x"))
    == "the samples need a line of names and at least one line of values"
  expect problem("1 2\n3 4") == "line 1 of the samples: 1 can't be a variable's name"
  expect problem("x x\n3 4") == "line 1 of the samples: x is named twice"
  expect problem("x y\n\n3") == "line 3 of the samples: expected 2 values, but got 1"
  expect problem("x\n2147483648") == "line 2 of the samples: 2147483648 isn't a 32-bit integer"
  expect problem("x\n1", constants: "-1") == "the constant -1 isn't from 0 to 2147483647"
  expect problem("x\n1", operators: "**")
    == "** isn't one of the operators: + - * / % neg & | ^ << >> ~"
}
