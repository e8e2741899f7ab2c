// An expression, kept as its steps in postfix order, so that nothing here recurses however deeply a
// student nests an attempt.
import ./operators { Operator }

// A variable is its position among a sample's inputs.
pub type Step = variable(Size) | constant(i32) | apply(Operator)

// The values of the variables, in their order.
pub type Sample = List<i32>

// Each operator comes after its operands, and the steps leave exactly one value.
pub type Formula { pub readonly steps: List<Step> }

pub fn Formula.variable(position: Size) -> Formula { Formula { steps: [:variable(position)] } }

pub fn Formula.constant(value: i32) -> Formula { Formula { steps: [:constant(value)] } }

pub fn Formula.unary(operator: Operator, take operand: Formula) -> Formula {
  require operator.is_unary

  operand.steps.push(:apply(operator))
  operand
}

pub fn Formula.binary(operator: Operator, take left: Formula, right: Formula) -> Formula {
  require not operator.is_unary

  left.steps.extend(right.steps)
  left.steps.push(:apply(operator))
  left
}

// Each variable, constant and operator counts as one.
pub fn Formula.size(self) -> Size { @steps.size }

// Returns none if any of the operators has no result.
pub fn Formula.evaluate(self, sample: [i32]) -> i32? {
  var stack = List<i32>()
  for step in @steps {
    value = match step {
      :variable(position) => sample[position]
      :constant(number) => number
      :apply(operator) => {
        right = if operator.is_unary { 0 } else { pop_operand(edit stack) }
        try operator.apply(pop_operand(edit stack), right)
      }
    }

    stack.push(value)
  }

  pop_operand(edit stack)
}

// The formula's behavior, or none if it has no result on one of the samples.
pub fn Formula.results(self, samples: [Sample]) -> List<i32>? {
  var results = List<i32>()
  for sample in samples { results.push(try @evaluate(sample)) }
  results
}

pub fn Formula.gives(self, samples: [Sample], outputs: [i32]) -> Bool {
  claim result
    == (samples.size == outputs.size
      and every i in 0..samples.size { @evaluate(samples[i]) == outputs[i] })

  samples.size == outputs.size and @first_mismatch(samples, outputs) is none
}

// Returns the position of the first sample on which the formula doesn't give its output.
pub fn Formula.first_mismatch(self, samples: [Sample], outputs: [i32]) -> Size? {
  require samples.size == outputs.size

  for i, sample in samples {
    if @evaluate(sample) != outputs[i] { return i }
  }

  none
}

// The steps from `start` up to `end` make a whole expression, with these results.
pub data Part { start: Size, end: Size, results: List<i32>? }

// Returns the part that ends at each step, so the last is the whole formula.
pub fn Formula.parts(self, samples: [Sample]) -> List<Part> {
  var parts = List<Part>()
  for at, step in @steps {
    part = if step is :apply(operator) {
      right = parts[at - 1]
      left = if operator.is_unary { right } else { parts[right.start - 1] }
      Part { start: left.start, end: at + 1, results: apply_to_parts(operator, left, right) }
    } else {
      Part { start: at, end: at + 1, results: Formula { steps: [step] }.results(samples) }
    }

    parts.push(part)
  }

  parts
}

fn apply_to_parts(operator: Operator, left: Part, right: Part) -> List<i32>? {
  (lefts, rights) = (try left.results, try right.results)
  var results = List<i32>()
  for i, value in lefts { results.push(try operator.apply(value, rights[i])) }
  results
}

pub fn Part.size(self) -> Int { @end - @start }

// The part has to be one of this formula's.
pub fn Formula.part(self, part: Part) -> Formula { Formula { steps: @steps[part.start..part.end] } }

// The operator that's applied last, and its operands. A leaf has none.
pub fn Formula.split(self) -> (Operator, List<Formula>)? {
  some(:apply(operator)) = @steps.last() else return none
  parts = @parts([])
  right = parts[parts.size - 2]
  if operator.is_unary { return (operator, [@part(right)]) }
  (operator, [@part(parts[right.start - 1]), @part(right)])
}

// Of two operands of one size, one that starts with a variable goes before one that starts with a
// constant or a later variable.
pub fn Formula.reads_better_before(self, other: Formula) -> Bool {
  if @size() != other.size() { return false }
  :variable(position) = @steps[0] else return false
  if other.steps[0] is :variable(other_position) { position < other_position } else { true }
}

// Some text, and the operator that it applies last, if there is one.
type Printed { text: Text, operator: Operator? = none }

pub fn Formula.text(self, names: [Text]) -> Text {
  var stack = List<Printed>()
  for step in @steps {
    printed = match step {
      :variable(position) => Printed { text: names[position] }
      :constant(number) => Printed { text: "{number}" }
      :apply(operator) if operator.is_unary => {
        operand = pop_operand(edit stack).as_operand(operator, is_left: false)
        Printed { text: "{operator.symbol}{operand}", operator }
      }
      :apply(operator) => {
        right = pop_operand(edit stack).as_operand(operator, is_left: false)
        left = pop_operand(edit stack).as_operand(operator, is_left: true)
        Printed { text: "{left} {operator.symbol} {right}", operator }
      }
    }

    stack.push(printed)
  }

  pop_operand(edit stack).text
}

fn Printed.as_operand(take self, outer: Operator, is_left: Bool) -> Text {
  if @operator is some(inner) and needs_parentheses(outer, inner, is_left) { return "({@text})" }
  @text
}

// A student knows the precedence of arithmetic, but maybe not that of bit operators, so those get
// parentheses that C wouldn't need.
fn needs_parentheses(outer: Operator, inner: Operator, is_left: Bool) -> Bool {
  if outer.is_unary { return true }
  if inner.is_unary { return false }
  if inner == outer { return not is_left }
  if outer is not :add | :subtract { return true }
  inner.precedence < outer.precedence or (inner.precedence == outer.precedence and not is_left)
}

fn pop_operand<T>(edit stack: List<T>) -> T {
  stack.pop() else panic("an operator comes after its operands")
}
