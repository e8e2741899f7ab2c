// Decides whether a text is accepted as a student's attempt, or as a teacher's answer.
must only panic explicitly

import ./formulas { Formula }
import ./languages { Invalid }
import ./parser

// A hint keeps each part's results, so its memory grows with this times the number of samples.
const max_size = 1000

// `role` is what a refusal calls the text, and the name of its option.
pub fn parse(text: Str, names: [Text], role: Str = "attempt") -> Formula {
  claim if succeeds { result.expression.size() <= 1000 }

  // Nothing else that can be read is refused, and nothing is evaluated before that's decided.
  claim every parser.parse(_, _) returned formula {
    if formula.size() <= 1000 { succeeds and result.steps == formula.steps }
  }

  claim never uses Formula.evaluate
  claim never uses Formula.parts

  attempt = parser.parse(text, names) catch problem {
    fail Invalid { message: "--{role}, at column {problem.column}: {problem.message}" }
  }

  if attempt.size() > max_size {
    fail Invalid { message: "the {role} has size {attempt.size()}, but the limit is {max_size}" }
  }

  attempt
}
