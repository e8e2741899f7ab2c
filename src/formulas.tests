const names: List<Text> = ["x", "y"]

fn x() -> Formula { Formula.variable(0) }

fn y() -> Formula { Formula.variable(1) }

test "a formula is evaluated on each sample" {
  formula = Formula.binary(:subtract, Formula.unary(:negate, x()), Formula.constant(2))
  expect formula.size() == 4
  expect formula.results([[1, 0], [-5, 0]]) == [-3, 3]
}

test "one sample with no result leaves a formula with no behavior" {
  formula = Formula.binary(:multiply, Formula.constant(0), Formula.binary(:divide, x(), y()))
  expect formula.results([[6, 3], [6, 0]]) is none
  expect formula.first_mismatch([[6, 3], [6, 0]], [0, 0]) == 1
}

test "a formula gives the outputs only if it gives every one" {
  samples: List<Sample> = [[1, 0], [2, 0]]
  expect x().gives(samples, [1, 2])
  expect not x().gives(samples, [1, 3])
  expect not x().gives(samples, [1]) and not x().gives(samples, [1, 2, 3])
}

test "parentheses are left out only where a student wouldn't need them" {
  (sum, product) = (Formula.binary(:add, x(), y()), Formula.binary(:multiply, x(), y()))
  expect Formula.binary(:subtract, sum, product).text(names) == "x + y - x * y"
  expect Formula.binary(:subtract, product, sum).text(names) == "x * y - (x + y)"
  expect Formula.binary(:multiply, product, product).text(names) == "x * y * (x * y)"
  expect Formula.binary(:bit_and, sum, Formula.unary(:negate, x())).text(names) == "(x + y) & -x"
  expect Formula.unary(:negate, Formula.unary(:negate, x())).text(names) == "-(-x)"
}

test "each part has its own results, even if another has none" {
  formula = Formula.binary(:add, Formula.unary(:negate, x()), Formula.binary(:divide, x(), y()))
  samples: List<Sample> = [[6, 3], [6, each(2, 0)]]
  parts = formula.parts(samples)
  expect parts.map(part => formula.part(part).text(names))
    == ["x", "-x", "x", "y", "x / y", "-x + x / y"]
  for part in parts { expect part.results == formula.part(part).results(samples) }
}

test "a part's operands are found from where the parts start" {
  formula = Formula.binary(:add, Formula.unary(:negate, x()), Formula.binary(:divide, x(), y()))
  parts = formula.parts_without_results()
  expect List.filled_by(parts.size, at => operands_of(parts, at))
    == [:no_operands, :one(0), :no_operands, :no_operands, :two(2, 3), :two(1, 4)]
}
