// Judges a student's attempt, and chooses the kind of help that it gets.
import ./banks { Bank }
import ./formulas { Formula, Sample }
import ./pages { BadFile }
import ./pieces { Lead, Piece }
import ./shortening { Review }

// What a student asks about. Without a goal, the outputs are the attempt's own results.
pub data Question { bank: Bank, attempt: Formula?, outputs: List<i32>, has_goal: Bool }

// There's an attempt, and it's right on the samples and on any of a puzzle's inputs.
pub spec fn Question.has_right_attempt(self) -> Bool {
  @attempt is some(attempt)
    and attempt.expression.gives(@bank.language.samples, @outputs)
    and @bank.is_met_by(attempt.expression)
}

pub type Verdict =
  | no_attempt
  | right
  // The first sample, or else the first of a puzzle's inputs, on which the attempt is wrong, and
  // the output that's wanted there.
  | wrong(sample: Sample, output: i32)

pub fn judge(question: Question) -> Verdict {
  require question.outputs.size == question.bank.language.samples.size
  claim if succeeds { (result is :right) == question.has_right_attempt() }

  attempt = question.attempt else return :no_attempt
  samples = question.bank.language.samples
  if attempt.first_mismatch(samples, question.outputs) is some(position) {
    return :wrong(samples[position], question.outputs[position])
  }

  puzzle = question.bank.puzzle else return :right
  input = puzzle.first_miss(attempt) else return :right
  wanted = puzzle.answer.evaluate(input) else fail BadFile.damaged
  :wrong(input, wanted)
}

pub type Help =
  | review(attempt: Formula, review: Review)
  | lead(Lead)
  | teachers_piece(Piece)
  | out_of_reach

// A right attempt is reviewed, and any other gets a piece of an answer, if one is known.
pub fn choose_help(question: Question, verdict: Verdict) -> Help {
  proved require (verdict is :right) == question.has_right_attempt()
  proved require if question.bank.puzzle is some(puzzle) {
    puzzle.answer.expression.gives(question.bank.language.samples, question.outputs)
  }

  claim if succeeds { result.was_found_for(question) }

  Question { bank, attempt, outputs, .. } = question
  if verdict is :right and attempt is some(formula) {
    return :review(formula, shortening.review(bank, formula, outputs))
  }

  if pieces.lead(bank, attempt, outputs) is some(lead) { return :lead(lead) }
  puzzle = bank.puzzle else return :out_of_reach
  :teachers_piece(pieces.teachers_piece(puzzle, attempt, bank.language.samples, outputs))
}

// The help was worked out from this question. Only a right attempt is reviewed, and the teacher's
// formula is only named if the bank has no answer.
spec fn Help.was_found_for(self, question: Question) -> Bool {
  Question { bank, attempt, outputs, .. } = question
  match self {
    :review(reviewed, review) => question.has_right_attempt()
      and attempt?.steps == reviewed.steps
      and shortening.review(bank, reviewed, outputs) returned review
    :lead(lead) => pieces.lead(bank, attempt, outputs) returned some(lead)
    :teachers_piece(piece) => pieces.lead(bank, attempt, outputs) returned none
      and bank.puzzle is some(puzzle)
      and pieces.teachers_piece(puzzle, attempt, bank.language.samples, outputs) returned piece
    :out_of_reach => pieces.lead(bank, attempt, outputs) returned none and bank.puzzle is none
  }
}

// The bank is too small to have an offer, or to rule one out.
pub fn Help.is_beyond_bank(self) -> Bool { self is :review(_, :beyond_bank) | :out_of_reach }
