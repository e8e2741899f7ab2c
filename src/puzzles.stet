// A teacher's own formula, and the inputs on which everything else has to match it.
must only panic explicitly

import ./attempts
import ./expressions { Expression }
import ./formulas { Formula, Sample }
import ./inputs { Inputs }
import ./languages { Constant, Invalid, Language }

pub data Puzzle { answer: Formula, inputs: Inputs }

// A program with this expression is right on every input.
pub spec fn Puzzle.is_met_by(self, expression: Expression) -> Bool {
  @inputs.agree_on(expression, @answer.expression)
}

pub fn Puzzle.parse(answer_text: Str, inputs_text: Str, names: [Text]) -> Puzzle {
  Puzzle {
    answer: attempts.parse(answer_text, names, role: "answer"),
    inputs: Inputs.parse(inputs_text, names),
  }
}

// Refuses an answer that has no value on a sample or an input.
pub fn Puzzle.check_values(self, language: Language) {
  require @inputs.ranges.size == language.names.size
  claim succeeds
    == (@answer.expression.has_behavior(language.samples) and @is_met_by(@answer.expression))

  for sample in language.samples {
    if @answer.evaluate(sample) is none { fail no_value(language, sample) }
  }

  if @first_miss(@answer) is some(input) { fail no_value(language, input) }
}

fn no_value(language: Language, sample: [i32]) -> Invalid {
  require sample.size == language.names.size

  place = language.describe_sample(sample)
  Invalid { message: "for {place}, the answer divides by zero or shifts out of range" }
}

// Returns the first input on which the formula has no value, or differs from the answer.
pub fn Puzzle.first_miss(self, formula: Formula) -> Sample? {
  claim (result is none) == @is_met_by(formula.expression)
  claim if result is some(input) {
    value = formula.expression.value(input)
    @inputs.has(input) and (value is none or value != @answer.expression.value(input))
  }

  for position in 0..@inputs.count {
    invariant every done: Sample {
      if @inputs.has(done) and @inputs.position_of(done) < position {
        formula.expression.value(done) is not none
          and formula.expression.value(done) == @answer.expression.value(done)
      }
    }

    input = @inputs.at(position)
    value = formula.evaluate(input) else return input
    if @answer.evaluate(input) != value { return input }
  }

  none
}

// Adds the answer's numbers to the language. Unless the teacher chose its operators, it only keeps
// the bit operators if the answer has one.
pub fn Puzzle.fit(self, edit language: Language, keeps_operators: Bool) {
  var is_arithmetic = true
  for step in @answer.steps {
    match step {
      :variable(_) => {}
      :constant(number) =>
        language.constants.push_unique(Constant.of(number) else panic("a number has no sign"))
      :apply(operator) => if not operator.is_arithmetic() { is_arithmetic = false }
    }
  }

  if is_arithmetic and not keeps_operators {
    language.operators.retain(operator => operator.is_arithmetic())
  }
}
