// A teacher's own formula, and the inputs on which everything else has to match it.
must only panic explicitly

import ./attempts
import ./formulas { Formula, Sample }
import ./inputs { Inputs }
import ./languages { Constant, Invalid, Language }

pub data Puzzle { answer: Formula, inputs: Inputs }

pub fn Puzzle.parse(answer_text: Str, inputs_text: Str, names: [Text]) -> Puzzle {
  Puzzle {
    answer: attempts.parse(answer_text, names, role: "answer"),
    inputs: Inputs.parse(inputs_text, names),
  }
}

// Refuses an answer that has no value on a sample or an input.
pub fn Puzzle.check_values(self, language: Language) {
  for sample in language.samples {
    if @answer.evaluate(sample) is none { fail no_value(language, sample) }
  }

  if @first_miss(@answer) is some(input) { fail no_value(language, input) }
}

fn no_value(language: Language, sample: [i32]) -> Invalid {
  place = language.describe_sample(sample)
  Invalid { message: "for {place}, the answer divides by zero or shifts out of range" }
}

// Returns the first input on which the formula has no value, or differs from the answer.
pub fn Puzzle.first_miss(self, formula: Formula) -> Sample? {
  for position in 0..@inputs.count {
    input = @inputs.at(position)
    value = formula.evaluate(input) else return input
    if @answer.evaluate(input) != value { return input }
  }

  none
}

// Adds the answer's numbers to the language. Unless the teacher chose its operators, it only keeps
// the bit operators if the answer has one.
pub fn Puzzle.fit(self, edit language: Language, keeps_operators: Bool) {
  var is_arithmetic = true
  for step in @answer.steps {
    match step {
      :variable(_) => {}
      :constant(number) =>
        language.constants.push_unique(Constant.of(number) else panic("a number has no sign"))
      :apply(operator) => if not operator.is_arithmetic() { is_arithmetic = false }
    }
  }

  if is_arithmetic and not keeps_operators {
    language.operators.retain(operator => operator.is_arithmetic())
  }
}
