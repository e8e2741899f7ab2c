import random
import ./java

const names: List<Text> = ["x", "y"]

fn reprinted(text: Str) -> Text { parse(text, names).text(names) }

fn problem(text: Str) -> Text {
  _ = parse(text, names) catch e { return "{e.column}: {e.message}" }
  "none"
}

test "operators bind as they do in Java" {
  expect reprinted("x|y^1&2<<3+4*-x") == "x | (y ^ (1 & (2 << (3 + 4 * -x))))"
  expect reprinted("~x%4-3>>2&1^y|x") == "((((~x % 4 - 3) >> 2) & 1) ^ y) | x"
  expect reprinted("x / y * 2") == "(x / y) * 2"
  expect parse("x - y - 1", names).evaluate([10, 3]) == 6
  expect reprinted(" ( ( x ) - -y ) ") == "x - -y"
}

test "a mistake is reported with its column" {
  expect problem("") == "1: expected a variable or a number"
  expect problem("x ** 2") == "4: expected a variable or a number"
  expect problem("x y") == "3: expected an operator"
  expect problem("x × y") == "3: expected an operator"
  expect problem("(x + 1") == "7: expected a closing parenthesis"
  expect problem("x + 1)") == "6: this parenthesis was never opened"
  expect problem("x + z") == "5: z isn't one of the variables: x y"
  expect problem(each("2147483648", "2x")) == "1: expected a number from 0 to 2147483647"
}

test "a number with a leading zero is called octal, whatever its digits" {
  expect problem("x * ( {each("010", "09", "00", "017777777777")})")
    == "7: a leading 0 makes a number octal, so leave it out"
  expect problem(each("0x10", "01x")) == "1: expected a number from 0 to 2147483647"
  expect reprinted("0 + 100") == "0 + 100"
}

test "two touching minus signs are called a decrement, at the first of them" {
  expect problem(each("(y) --x", "y - --x", " (y)---x", "(- ~--x)", "y+x --"))
    == "5: -- is a decrement, so put a space between the minus signs"
  expect reprinted(each("- -x", "-(-x)", "-\n-x")) == "-(-x)"
}

// Every text that's made of up to `count` of the pieces.
fn texts_of(pieces: [Str], count: Size) -> List<Text> {
  if count == 0 { return [""] }
  var texts: List<Text> = [""]
  for rest in texts_of(pieces, count - 1) {
    for piece in pieces { texts.push("{piece}{rest}") }
  }

  texts
}

// Refusing what Java reads counts too.
fn is_misread(text: Str, variables: [Text] = names) -> Bool {
  in_java = java.expression(text, variables)
  formula = parse(text, variables) catch _ { return in_java is not none }
  formula.steps != in_java?.steps
}

test "every short word is read as Java reads it, or else refused" {
  words = texts_of(["0", "1", "9", "x", "b", "e", "L", "_", "."], 4)
  expect words.filter(word => is_misread(word, ["x", "x01", "_0"])) == []
}

test "any symbols between two operands are read as Java reads them, or else refused" {
  runs = texts_of(["+", "-", "*", "/", "%", "&", "|", "^", "<", ">", "~", "=", "!", " "], 3)
  texts = runs.flat_map(run => ["{run}x", "x{run}y", "x{run}"])
  expect texts.filter(text => is_misread(text)) == []
}

test "a whole attempt is read as Java reads it, or else refused" (seed: u64) {
  var rng = random.new(seed)
  for _ in 0..20 {
    text = random_attempt(edit rng, 4)
    expect not is_misread(text)
  }
}

// Unlike what's printed, it leans on precedence, and often has no spaces.
fn random_attempt(edit rng: random.Rng, depth: Size) -> Text {
  operator = Operator.all[rng.below(Operator.all.size)]
  gap = ["", "", "", " ", "\t", "\n"][rng.below(6)]
  if depth == 0 or rng.below(4) == 0 { return ["x", "y", "0", "100", "2147483647"][rng.below(5)] }

  right = random_attempt(edit rng, depth - 1)
  left = if operator.is_unary { "" } else { random_attempt(edit rng, depth - 1) }
  text = "{left}{gap}{operator.symbol}{gap}{right}"
  if rng.below(3) == 0 { "({text})" } else { text }
}

test "nesting has no limit" {
  deep = "-(".repeat(20_000) + "x" + ")".repeat(20_000)
  expect parse(deep, names).evaluate([7, 0]) == 7
}

// Grows the formula by one operator, on the given side of what's there.
type Growth { operator: Operator, is_on_left: Bool, constant: u8 }

test "what's printed reads back as the same formula" (growths: List<Growth>) {
  var formula = Formula.variable(0)
  for growth in growths {
    other = Formula.binary(:subtract, Formula.variable(1), Formula.constant(growth.constant))
    formula = if growth.operator.is_unary {
      Formula.unary(growth.operator, formula)
    } else if growth.is_on_left {
      Formula.binary(growth.operator, other, formula)
    } else {
      Formula.binary(growth.operator, formula, other)
    }
  }

  expect parse(formula.text(names), names).steps == formula.steps
}

test "every pair of operators reads back, whichever side the inner one is on" {
  (x, y) = (Formula.variable(0), Formula.variable(1))
  for inner in Operator.all {
    operand = if inner.is_unary { Formula.unary(inner, x) } else { Formula.binary(inner, x, y) }
    for outer in Operator.all {
      formula = if outer.is_unary {
        Formula.unary(outer, operand)
      } else {
        Formula.binary(outer, operand, operand)
      }

      expect parse(formula.text(names), names).steps == formula.steps
    }
  }
}

test "any text is either read or refused" (text: Text) { _ = problem(text) }
