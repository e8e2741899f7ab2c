fn all_forms() -> List<List<Formula>> {
  identities.map(forms => forms.map(form => formula_of(form)))
}

fn formula_of(form: Form) -> Formula {
  match form {
    :letter(letter) => Formula.variable(letter)
    :constant(value) => Formula.constant(value)
    :unary(operator, operand) => Formula.unary(operator, formula_of(operand))
    :binary(operator, left, right) => Formula.binary(operator, formula_of(left), formula_of(right))
  }
}

fn check_identities(sample: [i32]) {
  for forms in all_forms() {
    for form in forms { expect form.evaluate(sample) == forms[0].evaluate(sample) }
  }
}

test "the forms of an identity agree" (a: i32, b: i32, c: i32, small_b: i8, small_c: i8) {
  check_identities([a, b, c])
  check_identities([a, b, small_c % 40])
  check_identities([a, small_b % 40, small_c % 40])
}

test "the forms of an identity agree at the edges" {
  edges: List<i32> = [-2_147_483_648, -2_147_483_647, -2, -1, 0, 1, 2, 31, 32, 2_147_483_647]
  identity_forms = all_forms()
  for a in edges {
    for b in edges {
      for c in edges {
        for forms in identity_forms {
          expect forms.all(form => form.evaluate([a, b, c]) == forms[0].evaluate([a, b, c]))
        }
      }
    }
  }
}

// A repeated variable would match too many candidates, and a missing one would have no size.
test "the forms of an identity have the same variables once each, or else none" {
  for forms in all_forms() {
    variables = forms.map(form => {
      form.steps
        .filter_map(step => if step is :variable(position) { position } else { none })
        .sorted()
    })

    expect variables[0] == List.filled_by(variables[0].size, i => i)
    expect variables.all(others => others == variables[0] or others.is_empty())
  }
}

// Whether a candidate of size 4 such as `-x + y` is ruled out.
fn drops_sum_with_negation(operators: Str) -> Bool {
  pruning = Pruning.new(Language.parse("x\n1", "", operators), 4)
  pruning.losers(shape_of(:add, 2)).lefts[shape_of(:negate, 1)]
}

test "only a form that's in the language, and comes first, rules out another" {
  expect drops_sum_with_negation("+ neg -")
  expect not drops_sum_with_negation("+ neg")
}

test "a bit trick doesn't rule out arithmetic of the same size" {
  pruning = Pruning.new(Language.parse("x\n1", "1 2", each("<< *", "* <<")), 5)
  expect not pruning.losers(shape_of(:multiply, 3)).rights[shape_of_leaf(:constant(2))]
}
