// What an expression is, and what it gives. Claims are written in these terms, and none of it runs.
import ./formulas { Sample, Step }
import ./operators { Operator }

pub spec type Expression =
  | variable(Size)
  | constant(i32)
  | unary(Operator, Expression)
  | binary(Operator, Expression, Expression)

// Each operator has as many operands as it takes.
pub spec fn Expression.is_well_formed(self) -> Bool {
  match self {
    :variable(_) | :constant(_) => true
    :unary(operator, operand) => operator.is_unary and operand.is_well_formed()
    :binary(operator, left, right) =>
      not operator.is_unary and left.is_well_formed() and right.is_well_formed()
  }
}

// Each variable, constant and operator counts as one.
pub spec fn Expression.size(self) -> Int {
  claim result >= 1

  match self {
    :variable(_) | :constant(_) => 1
    :unary(_, operand) => operand.size() + 1
    :binary(_, left, right) => left.size() + right.size() + 1
  }
}

pub spec fn Expression.value(self, sample: [i32]) -> i32? {
  match self {
    :variable(position) => sample.get(position)
    :constant(number) => number
    :unary(operator, operand) => operator.apply(try operand.value(sample), 0)
    :binary(operator, left, right) =>
      operator.apply(try left.value(sample), try right.value(sample))
  }
}

pub spec fn Expression.gives(self, samples: [Sample], outputs: [i32]) -> Bool {
  samples.size == outputs.size and every i in 0..samples.size { @value(samples[i]) == outputs[i] }
}

// It has a result on every sample.
pub spec fn Expression.has_behavior(self, samples: [Sample]) -> Bool {
  every sample in samples { @value(sample) is not none }
}

// Its behavior is `results`, which is none if it has none.
pub spec fn Expression.behaves_as(self, samples: [Sample], results: [i32]?) -> Bool {
  if results is some(outputs) { @gives(samples, outputs) } else { not @has_behavior(samples) }
}

// The two have the same result on each sample, or both have none there.
pub spec fn Expression.agrees_with(self, other: Expression, samples: [Sample]) -> Bool {
  every sample in samples { @value(sample) == other.value(sample) }
}

// Its variables, constants and operators, in postfix order.
pub spec fn Expression.steps(self) -> [Step] {
  claim result.size == @size()

  match self {
    :variable(position) => [:variable(position)]
    :constant(number) => [:constant(number)]
    :unary(operator, operand) => operand.steps() + [:apply(operator)]
    :binary(operator, left, right) => left.steps() + right.steps() + [:apply(operator)]
  }
}

// The part that ends at each step, so the last is the whole expression.
pub spec fn Expression.parts(self) -> [Expression] {
  claim result.size == @size() and result[result.size - 1] == self

  match self {
    :variable(_) | :constant(_) => [self]
    :unary(_, operand) => operand.parts() + [self]
    :binary(_, left, right) => left.parts() + right.parts() + [self]
  }
}

pub spec fn Expression.has_part(self, part: Expression) -> Bool { @parts().has(part) }

// `edited` is this expression with the replacement put in some of the places where it has the part.
pub spec fn Expression.can_become(
  self,
  edited: Expression,
  part: Expression,
  replacement: Expression,
) -> Bool {
  claim every sample: Sample {
    if result and replacement.value(sample) == part.value(sample) {
      edited.value(sample) == @value(sample)
    }
  }

  if self == part and edited == replacement { return true }
  match self {
    :variable(_) | :constant(_) => edited == self
    :unary(operator, operand) => edited is :unary(same, inner)
      and same == operator
      and operand.can_become(inner, part, replacement)
    :binary(operator, left, right) => edited is :binary(same, first, second)
      and same == operator
      and left.can_become(first, part, replacement)
      and right.can_become(second, part, replacement)
  }
}

pub proof fn order_is_irrelevant(
  operator: Operator,
  left: Expression,
  right: Expression,
  samples: [Sample],
) {
  require operator.commutes
  claim Expression.binary(operator, left, right)
    .agrees_with(:binary(operator, right, left), samples)
}
