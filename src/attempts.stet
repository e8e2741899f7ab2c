// Decides whether a text is accepted as a student's attempt.
must only panic explicitly

import ./formulas { Formula }
import ./languages { Invalid }
import ./parser

pub fn parse(text: Str, names: [Text]) -> Formula {
  parser.parse(text, names) catch problem {
    fail Invalid { message: "--attempt, at column {problem.column}: {problem.message}" }
  }
}
