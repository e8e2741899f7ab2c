// Judges a student's attempt.
import ./banks { Bank }
import ./formulas { Formula, Sample }
import ./pages { BadFile }

// Returns the first sample, or else the first of a puzzle's inputs, on which the attempt is wrong,
// and the output that's wanted there.
pub fn first_mistake(bank: Bank, attempt: Formula, outputs: [i32]) -> (Sample, i32)? {
  require outputs.size == bank.language.samples.size
  claim if succeeds {
    (result is none)
      == (attempt.expression.gives(bank.language.samples, outputs)
        and bank.is_met_by(attempt.expression))
  }

  if attempt.first_mismatch(bank.language.samples, outputs) is some(position) {
    return (bank.language.samples[position], outputs[position])
  }

  puzzle = try bank.puzzle
  input = try puzzle.first_miss(attempt)
  wanted = puzzle.answer.evaluate(input) else fail BadFile.damaged
  (input, wanted)
}
