// Reads an expression with Java's precedence, by the shunting-yard method.
must only panic explicitly

import scan
import ./formulas { Formula }
import ./operators { Operator }

const word_bytes = ascii_set_where(c => c is 'a'..='z' | 'A'..='Z' | '0'..='9' | '_')

// Whether an expression could use this as a variable.
pub fn is_name(text: Str) -> Bool {
  text.get(0) is some(first) and not first.is_digit() and text.skip(0, word_bytes) == text.size
}

// A constant has no sign, since a minus is an operator.
pub fn parse_constant(text: Str) -> i32? { i32.of(try text.parse_digits(10)) }

type Pending = parenthesis | operator(Operator)

type Stacks { operands: List<Formula> = [], pending: List<Pending> = [] }

pub fn parse(text: Str, names: [Text]) -> Formula {
  var input = scan.new(text), stacks = Stacks {}
  loop {
    stacks.read_prefixes(edit input)
    stacks.operands.push(read_leaf(edit input, names))
    stacks.read_closing_parentheses(edit input)
    operator = eat_operator(edit input, is_unary: false) else break
    stacks.apply_down_to(operator.precedence)
    stacks.pending.push(:operator(operator))
  }

  if input.skip_to_token() is not none { fail input.error("expected an operator") }
  stacks.apply_down_to(0)
  if not stacks.pending.is_empty() { fail input.error("expected a closing parenthesis") }
  stacks.pop_operand()
}

fn Stacks.read_prefixes(edit self, edit input: scan.Scanner) {
  loop {
    if input.eat_token("(") {
      @pending.push(:parenthesis)
    } else {
      operator = eat_operator(edit input, is_unary: true) else return
      @pending.push(:operator(operator))
    }
  }
}

fn Stacks.read_closing_parentheses(edit self, edit input: scan.Scanner) {
  while input.eat_token(")") {
    @apply_down_to(0)
    if @pending.pop() is none {
      fail input.error_at(input.offset() - 1, "this parenthesis was never opened")
    }
  }
}

// Applies the pending operators that bind at least this tightly, as far as an open parenthesis.
fn Stacks.apply_down_to(edit self, precedence: Int) {
  while @pending.last() is some(:operator(operator)) and operator.precedence >= precedence {
    @pending.pop()
    last = @pop_operand()
    applied = if operator.is_unary {
      Formula.unary(operator, last)
    } else {
      Formula.binary(operator, @pop_operand(), last)
    }

    @operands.push(applied)
  }
}

fn Stacks.pop_operand(edit self) -> Formula {
  @operands.pop() else panic("an operand is read after every operator")
}

fn eat_operator(edit input: scan.Scanner, is_unary: Bool) -> Operator? {
  if input.skip_to_token() == '-' and input.rest.starts_with("--") {
    fail input.error("-- is a decrement, so put a space between the minus signs")
  }

  for operator in Operator.all {
    if operator.is_unary == is_unary and input.eat_token(operator.symbol) { return operator }
  }

  none
}

fn read_leaf(edit input: scan.Scanner, names: [Text]) -> Formula {
  word = input.eat_word(word_bytes)
  start = input.offset() - word.size
  if word.is_empty() { fail input.error("expected a variable or a number") }
  if is_name(word) {
    position = names.find_where(name => name == word)
      else fail input.error_at(start, "{word} isn't one of the variables: {names.join(" ")}")
    return Formula.variable(position)
  }

  if word.size > 1 and word.starts_with("0") and word.bytes.all(byte => byte.is_digit()) {
    fail input.error_at(start, "a leading 0 makes a number octal, so leave it out")
  }

  value = parse_constant(word)
    else fail input.error_at(start, "expected a number from 0 to {i32.max_value()}")
  Formula.constant(value)
}
