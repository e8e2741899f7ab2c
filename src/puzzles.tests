import ./model
import ./parser

const names: List<Text> = ["x", "y"]

fn problem(answer: Str, ranges: Str = "x=2..9 y=-3..3") -> Text {
  language = model.full_language("x y\n3 5\n12 4\n7 7")
  Puzzle.parse(answer, ranges, names).check_values(language) catch e { return e.message }
  "none"
}

test "an answer is refused as an attempt is" {
  expect problem("x +") == "--answer, at column 4: expected a variable or a number"
  expect problem("x * 010").contains("octal") and problem("x--y").contains("decrement")
  expect problem("-x" + "+0".repeat(499)) == "none"
  expect problem("x" + "+0".repeat(500)) == "the answer has size 1001, but the limit is 1000"
}

test "the first sample or input on which the answer has no value is named" {
  no_value = "the answer divides by zero or shifts out of range"
  expect problem("x / y") == "for x = 2, y = 0, {no_value}"
  expect problem("x << y") == "for x = 2, y = -3, {no_value}"
  expect problem("1 / (x + y - 12)", "x=2..9 y=0..3") == "for x = 9, y = 3, {no_value}"
  expect problem("x / y / (x - 12) / (x - 7)") == "for x = 12, y = 4, {no_value}"
  expect problem("x / y", "x=2..9 y=1..3") == "none"
}

test "a formula misses where it first differs or has no value" {
  puzzle = Puzzle.parse("x / 10 % 10", "x=0..999 y=1..20", names)
  expect puzzle.first_miss(parser.parse("x / 10", names)) == [100, 1]
  expect puzzle.first_miss(parser.parse("x / 10 + 0 / (y - 20)", names)) == [0, 20]
  expect puzzle.first_miss(parser.parse("x % 100 / 10", names)) is none
}

fn fitted(answer: Str, keeps_operators: Bool = false) -> Language {
  var language = model.full_language("x y\n3 5")
  Puzzle.parse(answer, "x=0..1 y=0..1", names).fit(edit language, keeps_operators)
  language
}

test "the answer's numbers follow the constants, left to right, without repeats" {
  expect fitted("30 - (x / 10 % 10 + 2) * -7 + 0").constants == [1, 2, 30, 10, 7, 0]
}

test "an answer with no bit operator gets none, unless the operators were chosen" {
  all = "+ - * / % neg & | ^ << >> ~"
  expect languages.list_of(fitted(each("x", "-x * y % 3")).operators) == "+ - * / % neg"
  expect languages.list_of(fitted("x", keeps_operators: true).operators) == all
  for answer in ["~x + 1", "x & y", "x | y", "x ^ y", "x << 1", "(x >> 1) * 2"] {
    expect languages.list_of(fitted(answer).operators) == all
  }
}
