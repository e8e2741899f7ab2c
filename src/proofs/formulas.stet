part of formulas

// The stack that some steps leave, or none if one of them has no result.
spec fn stack_after(steps: [Step], sample: [i32]) -> [i32]? {
  step = steps.last() else return []
  stack = try stack_after(steps[..steps.size - 1], sample)
  match step {
    :variable(position) => stack + [try sample.get(position)]
    :constant(number) => stack + [number]
    :apply(operator) => {
      at = stack.size - if operator.is_unary { 1 } else { 2 }
      if at < 0 { return none }
      stack[..at]
        + [try operator.apply(stack[at], if operator.is_unary { 0 } else { stack[at + 1] })]
    }
  }
}

proof fn steps_push_the_value(before: [Step], expression: Expression, sample: [i32]) {
  require expression.is_well_formed()
  decreases expression.size()
  claim if stack_after(before, sample) is some(stack) and expression.value(sample) is some(value) {
    stack_after(before + expression.steps(), sample) == stack + [value]
  } else {
    stack_after(before + expression.steps(), sample) is none
  }

  all = before + expression.steps()
  if expression is :unary(_, operand) { steps_push_the_value(before, operand, sample) }

  if expression is :binary(_, left, right) {
    steps_push_the_value(before, left, sample)
    steps_push_the_value(before + left.steps(), right, sample)
    prove all[..all.size - 1] == before + left.steps() + right.steps()
  }
}

proof fn no_result_is_final(steps: [Step], count: Int, sample: [i32]) {
  require 0 <= count <= steps.size
  claim if stack_after(steps[..count], sample) is none { stack_after(steps, sample) is none }
}

// Where the steps and the operands are, of the part that ends at step `at`.
proof fn layout_of_part(whole: Expression, at: Int) {
  require whole.is_well_formed(), 0 <= at < whole.size()
  decreases whole.size()

  spec part = whole.parts()[at]
  claim part.is_well_formed() and part.size() <= at + 1
  claim whole.steps()[at + 1 - part.size()..at + 1] == part.steps()
  claim match part {
    :variable(position) => whole.steps()[at] == :variable(position)
    :constant(number) => whole.steps()[at] == :constant(number)
    :unary(operator, operand) =>
      whole.steps()[at] == :apply(operator) and whole.parts()[at - 1] == operand
    :binary(operator, left, right) => whole.steps()[at] == :apply(operator)
      and whole.parts()[at - 1] == right
      and whole.parts()[at - 1 - right.size()] == left
  }

  if at == whole.size() - 1 { return }
  if whole is :unary(_, operand) { layout_of_part(operand, at) }
  if whole is :binary(_, left, right) {
    if at < left.size() {
      layout_of_part(left, at)
    } else {
      layout_of_part(right, at - left.size())
    }
  }
}

// A part's own parts end at its steps, and its last operand ends just before it.
pub proof fn parts_lie_together(whole: Expression, at: Int) {
  require whole.is_well_formed(), 0 <= at < whole.size()
  decreases whole.size()

  spec part = whole.parts()[at]
  claim part.size() <= at + 1 and whole.parts()[at + 1 - part.size()..at + 1] == part.parts()
  claim if part is :binary(_, _, right) { whole.parts()[at - 1] == right }

  if at == whole.size() - 1 { return }
  if whole is :unary(_, operand) { parts_lie_together(operand, at) }
  if whole is :binary(_, left, right) {
    if at < left.size() {
      parts_lie_together(left, at)
    } else {
      parts_lie_together(right, at - left.size())
    }
  }
}

// The parts that aren't yet the operands of anything, after `count` steps.
spec fn waiting_after(whole: Expression, count: Int) -> [Expression] {
  decreases max(count, 0)

  if not 0 < count <= whole.size() { return [] }
  part = whole.parts()[count - 1]
  waiting_after(whole, count - part.size()) + [part]
}

proof fn operands_are_waiting(whole: Expression, at: Int) {
  require whole.is_well_formed(), 0 <= at < whole.size()

  spec part = whole.parts()[at]
  spec below = waiting_after(whole, at + 1 - part.size())
  claim waiting_after(whole, at + 1) == below + [part]
  claim match part {
    :variable(_) | :constant(_) => waiting_after(whole, at) == below
    :unary(_, operand) => waiting_after(whole, at) == below + [operand]
    :binary(_, left, right) => waiting_after(whole, at) == below + [left, right]
  }

  layout_of_part(whole, at)
}

// The text can stand wherever its last operator binds tightly enough.
spec fn Printed.spells(self, expression: Expression, names: [Text]) -> Bool {
  every least in 0..=8 {
    if @operator is none or (@operator is some(last) and least <= grammar.tightness(last)) {
      grammar.spells(@text.bytes, expression, names, least)
    }
  }
}

spec fn Printed.operand_text(self, outer: Operator, is_left: Bool) -> [u8] {
  if @operator is some(inner) and needs_parentheses(outer, inner, is_left) {
    return "(".bytes + @text.bytes + ")".bytes
  }

  @text.bytes
}

proof fn parentheses_are_enough(
  printed: Printed,
  operand: Expression,
  outer: Operator,
  is_left: Bool,
  names: [Text],
) {
  require printed.spells(operand, names)

  spec least = grammar.tightness(outer) + if is_left { 0 } else { 1 }
  claim grammar.spells(printed.operand_text(outer, is_left), operand, names, least)
}

proof fn prints_a_prefix(
  printed: Printed,
  text: [u8],
  operator: Operator,
  part: Expression,
  names: [Text],
) {
  require operator.is_unary, text == printed.operand_text(operator, false)
  require part is :unary(last, operand) and last == operator and printed.spells(operand, names)
  claim every least in 0..=grammar.tightness(operator) {
    grammar.spells(operator.symbol.bytes + text, part, names, least)
  }
}

proof fn prints_an_infix(
  first: Printed,
  second: Printed,
  left: [u8],
  right: [u8],
  operator: Operator,
  part: Expression,
  names: [Text],
) {
  require left == first.operand_text(operator, true), right == second.operand_text(operator, false)
  require part is :binary(last, a, b)
    and last == operator
    and first.spells(a, names)
    and second.spells(b, names)
  claim every least in 0..=grammar.tightness(operator) {
    grammar.spells(left + " ".bytes + operator.symbol.bytes + " ".bytes + right, part, names, least)
  } by {
    if part is :binary(_, a, b) {
      parentheses_are_enough(first, a, operator, true, names)
      parentheses_are_enough(second, b, operator, false, names)
    }
  }
}
