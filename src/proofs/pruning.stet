part of identities

// A pattern's candidates are beaten, if its form has an equal that comes first.
proof fn candidate_is_beaten(
  candidate: Expression,
  line: Size,
  form: Form,
  other: Form,
  sizes: Sizes,
  pattern: Pattern,
  language: Language,
) {
  require line < identities.size, identities[line].has(form), identities[line].has(other)
  require other.is_in(language), other.precedes(form, sizes, language.operators)
  require form.has_pattern(pattern, sizes), form.takes(sizes)
  require is_usable(candidate, form.exact_size(sizes), language), pattern.matches(candidate)
  claim is_beaten(candidate, language)

  operands = form.operands_in(candidate, pattern, sizes)
  candidate_is_an_instance(candidate, form, sizes, pattern, language)
  filling_keeps_the_size(other, operands, sizes, language)
  winner = other.filled(operands)
  prove every sample in language.samples { winner.value(sample) == candidate.value(sample) } by {
    forms_agree(line, form, other, operands, sample)
  }

  filling_keeps_the_place(other, operands, sizes, language)
  prove place(candidate, language.operators) == form.exact_place(sizes, language.operators)
  prove comes_before(winner, candidate, language.operators)
  prove winner.agrees_with(candidate, language.samples)
}

spec fn Form.exact_size(self, sizes: Sizes) -> Int {
  claim result >= 1

  match self {
    :letter(letter) => sizes[letter]
    :constant(_) => 1
    :unary(_, operand) => operand.exact_size(sizes) + 1
    :binary(_, left, right) => left.exact_size(sizes) + right.exact_size(sizes) + 1
  }
}

spec fn Form.is_well_formed(self) -> Bool {
  match self {
    :letter(_) | :constant(_) => true
    :unary(operator, operand) => operator.is_unary and operand.is_well_formed()
    :binary(operator, left, right) =>
      not operator.is_unary and left.is_well_formed() and right.is_well_formed()
  }
}

spec fn Form.ordered(self, sizes: Sizes) -> Form {
  if self is :binary(operator, left, right)
      and operator.commutes
      and left.exact_size(sizes) < right.exact_size(sizes) {
    return :binary(operator, right, left)
  }

  self
}

spec fn Form.exact_place(self, sizes: Sizes, operators: [Operator]) -> (Int, Int)? {
  match @ordered(sizes) {
    :unary(operator, left) | :binary(operator, left, _) =>
      (try operators.find(operator), left.exact_size(sizes))
    :letter(_) | :constant(_) => none
  }
}

spec fn Form.precedes(self, form: Form, sizes: Sizes, operators: [Operator]) -> Bool {
  if @exact_size(sizes) != form.exact_size(sizes) {
    return @exact_size(sizes) < form.exact_size(sizes)
  }

  @exact_place(sizes, operators) is some(first)
    and form.exact_place(sizes, operators) is some(second)
    and first < second
}

// A letter that the form lacks can stand for any variable.
spec fn Form.takes(self, sizes: Sizes) -> Bool {
  every letter in 0..3 { @has(letter) or sizes[letter] == 1 }
}

spec fn Form.has_shape(self, shape: Int, sizes: Sizes) -> Bool {
  match @ordered(sizes) {
    :constant(value) => 1 <= value <= 2 and shape == value
    :unary(operator, :letter(a)) => operator.is_unary and shape == block_shape(operator, sizes[a])
    :binary(operator, :letter(a), :letter(b)) =>
      not operator.is_unary and a != b and shape == block_shape(operator, sizes[a])
    else => false
  }
}

// One of the two has the shape, and the other is a letter of its own.
spec fn are_shape_and_letter(shaped: Form, bare: Form, shape: Int, sizes: Sizes) -> Bool {
  shaped.has_shape(shape, sizes) and bare is :letter(letter) and not shaped.has(letter)
}

spec fn Form.has_pattern(self, pattern: Pattern, sizes: Sizes) -> Bool {
  match @ordered(sizes) {
    :unary(operator, operand) => operator.is_unary
      and pattern.block == block_shape(operator, operand.exact_size(sizes))
      and operand.has_shape(pattern.operand, sizes)
    :binary(operator, left, right) => {
      is_symmetric = operator.commutes and left.exact_size(sizes) == right.exact_size(sizes)
      on_left = are_shape_and_letter(left, right, pattern.operand, sizes)
      on_right = are_shape_and_letter(right, left, pattern.operand, sizes)
      not operator.is_unary
        and pattern.block == block_shape(operator, left.exact_size(sizes))
        and ((on_left and (is_symmetric or not pattern.on_right))
          or (on_right and (is_symmetric or not pattern.on_left)))
    }
    :letter(_) | :constant(_) => false
  }
}

spec fn Pattern.matches(self, candidate: Expression) -> Bool {
  shape(candidate) == @block and match candidate {
    :unary(_, operand) => @on_left and shape(operand) == @operand
    :binary(_, left, right) =>
      (@on_left and shape(left) == @operand) or (@on_right and shape(right) == @operand)
    :variable(_) | :constant(_) => false
  }
}

// What a, b and c can stand for.
spec fn fit(operands: [Expression], sizes: Sizes, language: Language) -> Bool {
  operands.size == 3 and every i in 0..3 { is_usable(operands[i], sizes[i], language) }
}

spec fn Form.filled(self, operands: [Expression]) -> Expression {
  match self {
    :letter(letter) => operands.get(letter) else :variable(0)
    :constant(number) => :constant(number)
    :unary(operator, operand) => :unary(operator, operand.filled(operands))
    :binary(operator, left, right) =>
      :binary(operator, left.filled(operands), right.filled(operands))
  }
}

proof fn filling_keeps_the_size(
  form: Form,
  operands: [Expression],
  sizes: Sizes,
  language: Language,
) {
  require fit(operands, sizes, language), form.is_in(language)
  claim form.filled(operands).size() == form.exact_size(sizes)
    and language.has(form.filled(operands))

  if form is :unary(_, operand) { filling_keeps_the_size(operand, operands, sizes, language) }
  if form is :binary(_, left, right) {
    filling_keeps_the_size(left, operands, sizes, language)
    filling_keeps_the_size(right, operands, sizes, language)
  }
}

proof fn filling_keeps_the_place(
  form: Form,
  operands: [Expression],
  sizes: Sizes,
  language: Language,
) {
  require fit(operands, sizes, language), form.is_in(language)
  claim if form.exact_place(sizes, language.operators) is some(own) {
    place(form.filled(operands), language.operators) == own
  }

  if form is :unary(_, operand) { filling_keeps_the_size(operand, operands, sizes, language) }
}

proof fn filling_keeps_the_value(form: Form, operands: [Expression], sample: [i32], values: [i32]) {
  require operands.size == 3,
    values.size == 3,
    every i in 0..3 { operands[i].value(sample) == values[i] }
  claim form.filled(operands).value(sample) == form.value(values)
}

// An identity holds of expressions as it does of numbers.
proof fn forms_agree(line: Size, form: Form, other: Form, operands: [Expression], sample: [i32]) {
  require line < identities.size, identities[line].has(form), identities[line].has(other)
  require operands.size == 3, every i in 0..3 { operands[i].value(sample) is not none }
  claim form.filled(operands).value(sample) == other.filled(operands).value(sample)

  a = operands[0].value(sample) else 0
  b = operands[1].value(sample) else 0
  c = operands[2].value(sample) else 0
  identities_hold(line, a, b, c)
  filling_keeps_the_value(form, operands, sample, [a, b, c])
  filling_keeps_the_value(other, operands, sample, [a, b, c])
}

// Sets the letters of a form that has the expression's shape.
spec fn Form.bind(
  self,
  expression: Expression,
  sizes: Sizes,
  operands: [Expression],
) -> [Expression] {
  require operands.size == 3
  claim result.size == 3

  match (@ordered(sizes), expression) {
    (:unary(_, :letter(a)), :unary(_, operand)) => operands.with_item_at(a, operand)
    (:binary(_, :letter(a), :letter(b)), :binary(_, left, right)) =>
      operands.with_item_at(a, left).with_item_at(b, right)
    else => operands
  }
}

proof fn operand_is_an_instance(
  form: Form,
  operand: Expression,
  sizes: Sizes,
  others: [Expression],
  language: Language,
) {
  require form.has_shape(shape(operand), sizes),
    is_usable(operand, form.exact_size(sizes), language)
  require others.size == 3

  spec operands = form.bind(operand, sizes, others)
  claim every letter in 0..3 {
    if form.has(letter) {
      is_usable(operands[letter], sizes[letter], language)
    } else {
      operands[letter] == others[letter]
    }
  }

  claim form.filled(operands).agrees_with(operand, language.samples)

  operands_are_usable(operand, language)
  if form is :binary(operator, _, _) and operand is :binary(_, left, right) {
    prove form.filled(operands) == operand
      or (operator.commutes and form.filled(operands) == :binary(operator, right, left))
  }
}

// What the letters stand for, in a candidate that matches the form's pattern.
spec fn Form.operands_in(
  self,
  candidate: Expression,
  pattern: Pattern,
  sizes: Sizes,
) -> [Expression] {
  unused: [Expression] = [:variable(0), :variable(0), :variable(0)]
  match (@ordered(sizes), candidate) {
    (:unary(_, shaped), :unary(_, operand)) => shaped.bind(operand, sizes, unused)
    (:binary(_, shaped, :letter(letter)), :binary(_, left, right))
        | (:binary(_, :letter(letter), shaped), :binary(_, left, right)) => {
      is_left = pattern.on_left and shape(left) == pattern.operand
      shaped.bind(
        if is_left { left } else { right },
        sizes,
        unused.with_item_at(letter, if is_left { right } else { left }),
      )
    }
    else => unused
  }
}

proof fn candidate_is_an_instance(
  candidate: Expression,
  form: Form,
  sizes: Sizes,
  pattern: Pattern,
  language: Language,
) {
  require form.has_pattern(pattern, sizes), form.takes(sizes)
  require is_usable(candidate, form.exact_size(sizes), language), pattern.matches(candidate)

  spec operands = form.operands_in(candidate, pattern, sizes)
  claim fit(operands, sizes, language)
  claim form.filled(operands).agrees_with(candidate, language.samples)

  unused: [Expression] = [:variable(0), :variable(0), :variable(0)]
  if form is :unary(_, shaped) {
    if candidate is :unary(_, operand) {
      operand_is_an_instance(shaped, operand, sizes, unused, language)
    }

    return
  }

  if form.ordered(sizes) is :binary(operator, first, second)
      and candidate is :binary(last, left, right) {
    prove last == operator
      and left.size() == first.exact_size(sizes)
      and right.size() == second.exact_size(sizes)
    is_left = pattern.on_left and shape(left) == pattern.operand
    (operand, rest) = if is_left { (left, right) } else { (right, left) }
    (shaped, bare) = if second is :letter(_) { (first, second) } else { (second, first) }
    if bare is :letter(letter) {
      operand_is_an_instance(shaped, operand, sizes, unused.with_item_at(letter, rest), language)
      prove operands == shaped.bind(operand, sizes, unused.with_item_at(letter, rest))
      prove bare.filled(operands) == rest
      prove every each in 0..3 { form.has(each) == (shaped.has(each) or each == letter) }
      if operator.commutes {
        expressions.order_is_irrelevant(operator, left, right, language.samples)
      }
    }
  }
}
