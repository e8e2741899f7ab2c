part of formulas

// The stack that some steps leave, or none if one of them has no result.
spec fn stack_after(steps: [Step], sample: [i32]) -> [i32]? {
  step = steps.last() else return []
  stack = try stack_after(steps[..steps.size - 1], sample)
  match step {
    :variable(position) => stack + [try sample.get(position)]
    :constant(number) => stack + [number]
    :apply(operator) => {
      at = stack.size - if operator.is_unary { 1 } else { 2 }
      if at < 0 { return none }
      stack[..at]
        + [try operator.apply(stack[at], if operator.is_unary { 0 } else { stack[at + 1] })]
    }
  }
}

proof fn steps_push_the_value(before: [Step], expression: Expression, sample: [i32]) {
  require expression.is_well_formed()
  decreases expression.size()
  claim if stack_after(before, sample) is some(stack) and expression.value(sample) is some(value) {
    stack_after(before + expression.steps(), sample) == stack + [value]
  } else {
    stack_after(before + expression.steps(), sample) is none
  }

  all = before + expression.steps()
  if expression is :unary(_, operand) {
    steps_push_the_value(before, operand, sample)
    prove all[..all.size - 1] == before + operand.steps()
  }

  if expression is :binary(_, left, right) {
    steps_push_the_value(before, left, sample)
    steps_push_the_value(before + left.steps(), right, sample)
    prove all[..all.size - 1] == before + left.steps() + right.steps()
  }
}

proof fn no_result_is_final(steps: [Step], count: Int, sample: [i32]) {
  require 0 <= count <= steps.size
  claim if stack_after(steps[..count], sample) is none { stack_after(steps, sample) is none }
}

// Where the steps and the operands are, of the part that ends at step `at`.
proof fn layout_of_part(whole: Expression, at: Int) {
  require whole.is_well_formed(), 0 <= at < whole.size()
  decreases whole.size()

  spec part = whole.parts()[at]
  claim part.is_well_formed() and part.size() <= at + 1
  claim whole.steps()[at + 1 - part.size()..at + 1] == part.steps()
  claim match part {
    :variable(position) => whole.steps()[at] == :variable(position)
    :constant(number) => whole.steps()[at] == :constant(number)
    :unary(operator, operand) =>
      whole.steps()[at] == :apply(operator) and whole.parts()[at - 1] == operand
    :binary(operator, left, right) => whole.steps()[at] == :apply(operator)
      and whole.parts()[at - 1] == right
      and whole.parts()[at - 1 - right.size()] == left
  }

  if at == whole.size() - 1 { return }
  if whole is :unary(_, operand) { layout_of_part(operand, at) }
  if whole is :binary(_, left, right) {
    if at < left.size() {
      layout_of_part(left, at)
    } else {
      layout_of_part(right, at - left.size())
    }
  }
}
