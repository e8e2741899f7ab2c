// An expression, kept as its steps in postfix order, so that nothing here recurses however deeply a
// student nests an attempt.
import ./expressions { Expression }
import ./grammar
import ./operators { Operator }

part proofs/formulas

// A variable is its position among a sample's inputs.
pub type Step = variable(Size) | constant(i32) | apply(Operator)

// The values of the variables, in their order.
pub type Sample = List<i32>

pub type Formula { pub readonly steps: List<Step>, pub readonly expression: ProofOnly<Expression> }
  // So each operator comes after its operands, and the steps leave exactly one value.
  claim @expression.is_well_formed() and @steps == @expression.steps()

pub fn Formula.variable(position: Size) -> Formula {
  Formula { steps: [:variable(position)], expression: proof_only(:variable(position)) }
}

pub fn Formula.constant(value: i32) -> Formula {
  Formula { steps: [:constant(value)], expression: proof_only(:constant(value)) }
}

pub fn Formula.unary(operator: Operator, take operand: Formula) -> Formula {
  require operator.is_unary
  claim result.expression == :unary(operator, operand.expression)

  operand.steps.push(:apply(operator))
  operand.expression = proof_only(:unary(operator, operand.expression))
  operand
}

pub fn Formula.binary(operator: Operator, take left: Formula, right: Formula) -> Formula {
  require not operator.is_unary
  claim result.expression == :binary(operator, left.expression, right.expression)

  left.steps.extend(right.steps)
  left.steps.push(:apply(operator))
  left.expression = proof_only(:binary(operator, left.expression, right.expression))
  left
}

pub fn Formula.size(self) -> Size {
  claim result == @expression.size()

  @steps.size
}

// Returns none if any of the operators has no result.
pub fn Formula.evaluate(self, sample: [i32]) -> i32? {
  claim result == @expression.value(sample)

  proof steps_push_the_value([], @expression, sample)
  var stack = List<i32>()
  for at, step in @steps {
    invariant stack_after(@steps[..at], sample) == stack

    proof no_result_is_final(@steps, at + 1, sample)
    value = match step {
      :variable(position) => sample[position]
      :constant(number) => number
      :apply(operator) => {
        right = if operator.is_unary { 0 } else { pop_operand(edit stack) }
        try operator.apply(pop_operand(edit stack), right)
      }
    }

    stack.push(value)
  }

  pop_operand(edit stack)
}

// The formula's behavior, or none if it has no result on one of the samples.
pub fn Formula.results(self, samples: [Sample]) -> List<i32>? {
  claim @expression.behaves_as(samples, result)

  var results = List<i32>()
  for sample in samples { results.push(try @evaluate(sample)) }
  results
}

pub fn Formula.gives(self, samples: [Sample], outputs: [i32]) -> Bool {
  claim result == @expression.gives(samples, outputs)

  samples.size == outputs.size and @first_mismatch(samples, outputs) is none
}

// Returns the position of the first sample on which the formula doesn't give its output.
pub fn Formula.first_mismatch(self, samples: [Sample], outputs: [i32]) -> Size? {
  require samples.size == outputs.size
  claim (result is none) == @expression.gives(samples, outputs)
  claim if result is some(i) {
    i < samples.size and @expression.value(samples[i]) != outputs[i]
  }

  for i, sample in samples {
    if @evaluate(sample) != outputs[i] { return i }
  }

  none
}

// The steps from `start` up to `end` make a whole expression, with these results.
pub data Part { start: Size, end: Size, results: List<i32>? }

// The part starts and ends where one of this formula's does.
pub spec fn Formula.has_part(self, part: Part) -> Bool {
  1 <= part.end <= @steps.size and part.end - part.start == @expression.parts()[part.end - 1].size()
}

// Returns the part that ends at each step, so the last is the whole formula.
pub fn Formula.parts(self, samples: [Sample]) -> List<Part> {
  claim result.size == @steps.size
  claim every i, part in result { part.end == i + 1 }
  claim every part in result {
    @has_part(part) and @expression.parts()[part.end - 1].behaves_as(samples, part.results)
  }

  var parts = List<Part>()
  for at, step in @steps {
    invariant every i, done in parts {
      done.end == i + 1
        and @has_part(done)
        and @expression.parts()[i].behaves_as(samples, done.results)
    }

    proof layout_of_part(@expression, at)
    part = match step {
      :variable(position) => Part {
        start: at,
        end: at + 1,
        results: samples.map(sample => sample[position]),
      }
      :constant(number) => Part {
        start: at,
        end: at + 1,
        results: List.filled(samples.size, number),
      }
      :apply(operator) => {
        right = parts[at - 1]
        left = if operator.is_unary { right } else { parts[right.start - 1] }
        results = apply_to_parts(operator, left, right)
        prove if @expression.parts()[at] is :unary(_, operand) {
          operand.behaves_as(samples, left.results)
            and @expression.parts()[at].behaves_as(samples, results)
        }

        Part { start: left.start, end: at + 1, results }
      }
    }

    parts.push(part)
  }

  parts
}

// Returns just where each part starts and ends. With no samples, nothing is evaluated.
pub fn Formula.parts_without_results(self) -> List<Part> { @parts([]) }

fn apply_to_parts(operator: Operator, left: Part, right: Part) -> List<i32>? {
  claim if left.results is some(lefts)
      and right.results is some(rights)
      and lefts.size == rights.size {
    if result is some(values) {
      values.size == lefts.size
        and every i, value in values { operator.apply(lefts[i], rights[i]) == value }
    } else {
      any i, value in lefts { operator.apply(value, rights[i]) is none }
    }
  }

  claim if left.results is none or right.results is none { result is none }

  (lefts, rights) = (try left.results, try right.results)
  var results = List<i32>()
  for i, value in lefts { results.push(try operator.apply(value, rights[i])) }
  results
}

pub fn Part.size(self) -> Int { @end - @start }

// The positions of a part's operands, among the parts of its formula.
pub type Operands = no_operands | one(Size) | two(left: Size, right: Size)

// The last operand ends just before its operator, and any other ends just before that one starts.
pub inline fn operands_of(parts: [Part], at: Size) -> Operands {
  if parts[at].size() == 1 { return :no_operands }
  last = at - 1
  if parts[last].start == parts[at].start { :one(last) } else { :two(parts[last].start - 1, last) }
}

pub fn Formula.part(self, part: Part) -> Formula {
  proved require @has_part(part)
  claim result.expression == @expression.parts()[part.end - 1]

  proof layout_of_part(@expression, part.end - 1)
  Formula {
    steps: @steps[part.start..part.end],
    expression: proof_only(@expression.parts()[part.end - 1]),
  }
}

// The operator that's applied last, and its operands. A leaf has none.
pub fn Formula.split(self) -> (Operator, List<Formula>)? {
  claim match result {
    some((operator, [operand])) => @expression == :unary(operator, operand.expression)
    some((operator, [left, right])) =>
      @expression == :binary(operator, left.expression, right.expression)
    some(_) => false
    none => @expression.size() == 1
  }

  some(:apply(operator)) = @steps.last() else return none
  parts = @parts_without_results()
  match operands_of(parts, parts.size - 1) {
    :no_operands => panic("an operator comes after its operands")
    :one(operand) => (operator, [@part(parts[operand])])
    :two(left, right) => (operator, [@part(parts[left]), @part(parts[right])])
  }
}

// Of two operands of one size, one that starts with a variable goes before one that starts with a
// constant or a later variable.
pub fn Formula.reads_better_before(self, other: Formula) -> Bool {
  if @size() != other.size() { return false }
  :variable(position) = @steps[0] else return false
  if other.steps[0] is :variable(other_position) { position < other_position } else { true }
}

// Some text, and the operator that it applies last, if there is one.
type Printed { text: Text, operator: Operator? = none }

pub fn Formula.text(self, names: [Text]) -> Text {
  claim grammar.spells(result.bytes, @expression, names, 0)

  var stack = List<Printed>()
  for at, step in @steps {
    spec waiting = waiting_after(@expression, at)

    invariant stack.size == waiting.size
    invariant every i, earlier in stack { earlier.spells(waiting[i], names) }

    spec (before, part) = (stack, @expression.parts()[at])
    proof layout_of_part(@expression, at)
    proof operands_are_waiting(@expression, at)
    printed = match step {
      :variable(position) => Printed { text: names[position] }
      :constant(number) => Printed { text: "{number}" }
      :apply(operator) if operator.is_unary => {
        operand = pop_operand(edit stack).text_beside(operator, is_left: false)
        proof prints_a_prefix(before[before.size - 1], operand.bytes, operator, part, names)
        Printed { text: "{operator.symbol}{operand}", operator }
      }
      :apply(operator) => {
        right = pop_operand(edit stack).text_beside(operator, is_left: false)
        left = pop_operand(edit stack).text_beside(operator, is_left: true)
        proof prints_an_infix(
          before[before.size - 2],
          before[before.size - 1],
          left.bytes,
          right.bytes,
          operator,
          part,
          names,
        )
        Printed { text: "{left} {operator.symbol} {right}", operator }
      }
    }

    stack.push(printed)
  }

  pop_operand(edit stack).text
}

// The text as an operand of this operator, with parentheses if it needs them there.
fn Printed.text_beside(take self, outer: Operator, is_left: Bool) -> Text {
  claim result.bytes == @operand_text(outer, is_left)

  if @operator is some(inner) and needs_parentheses(outer, inner, is_left) { return "({@text})" }
  @text
}

// A student knows the precedence of arithmetic, but maybe not that of bit operators, so those get
// parentheses that Java wouldn't need.
fn needs_parentheses(outer: Operator, inner: Operator, is_left: Bool) -> Bool {
  if outer.is_unary { return true }
  if inner.is_unary { return false }
  if inner == outer { return not is_left }
  if outer is not :add | :subtract { return true }
  inner.precedence < outer.precedence or (inner.precedence == outer.precedence and not is_left)
}

fn pop_operand<T>(edit stack: List<T>) -> T {
  stack.pop() else panic("an operator comes after its operands")
}
