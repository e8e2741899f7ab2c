// Leads a student whose attempt is wrong or missing toward an answer, a piece at a time.
import ./banks { Bank }
import ./expressions { Expression }
import ./formulas { Formula, Sample }
import ./languages
import ./operators { Operator }
import ./puzzles { Puzzle }
import ./routes { Choice, Route }

// A step toward an answer that never gives all of it away.
pub type Piece =
  // Work this out next.
  | part(Formula)
  // The student has all the parts. This is the last step, with a blank for its last operand.
  | last_step(operator: Operator, left: Formula?)
  // The answer is one variable or constant.
  | leaf

// The piece is in the answer, and leaves some of it out.
spec fn Piece.is_step_toward(self, answer: Expression) -> Bool {
  match self {
    :part(part) => is_inner_part(part.expression, answer)
    :last_step(operator, none) => answer is :unary(last, _) and last == operator
    :last_step(operator, some(left)) =>
      answer is :binary(last, operand, _) and last == operator and operand == left.expression
    :leaf => answer.size() == 1
  }
}

// It's more than a variable or a constant, and less than the whole.
spec fn is_inner_part(part: Expression, whole: Expression) -> Bool {
  whole.has_part(part) and 1 < part.size() < whole.size()
}

pub data Lead { answer: Formula, piece: Piece }

// Finds a shortest answer, and the first piece of it that the attempt doesn't work out yet. That's
// the teacher's formula if it's one, since the bank's may be a trick that only fits the ranges.
pub fn lead(bank: Bank, attempt: Formula?, outputs: [i32]) -> Lead? {
  require outputs.size == bank.language.samples.size
  proved require if bank.puzzle is some(puzzle) {
    puzzle.answer.expression.gives(bank.language.samples, outputs)
  }

  claim if succeeds and result is some(found) { bank.language.has(found.answer.expression) }
  claim if succeeds and result is some(found) {
    found.answer.expression.gives(bank.language.samples, outputs)
  }

  claim if succeeds and result is some(found) { bank.is_met_by(found.answer.expression) }
  claim if succeeds and result is some(found) {
    found.piece.is_step_toward(found.answer.expression)
  }

  // A student is only led away from the teacher's formula if the language lacks it, or has better.
  claim if succeeds and result is some(found) and bank.puzzle is some(puzzle) {
    teachers = puzzle.answer.expression
    found.piece.is_step_toward(teachers)
      or not bank.language.has(teachers)
      or found.answer.size() < teachers.size()
  }

  claim if succeeds and banks.nothing_was_lost() {
    bank.language.has_nothing_below(result?.answer.size() else bank.size_limit() + 1, outputs)
  }

  // A piece that gave the outputs by itself would give the answer away.
  claim if succeeds
      and banks.nothing_was_lost()
      and result is some(found)
      and found.piece is :part(part) {
    not part.expression.gives(bank.language.samples, outputs)
  }

  var answer = try bank.shortest(outputs)
  bank.check_offer(answer)
  if bank.puzzle is some(puzzle)
      and puzzle.answer.size() <= answer.size()
      and bank.language.can_write(puzzle.answer) {
    answer = puzzle.answer
  }

  proof languages.has_every_part(bank.language, answer.expression)
  (route, known) = routes.plan(answer, attempt, bank.language.samples, bank.puzzle?.inputs)

  // No part of a shortest answer is an answer itself, so the goal is always the whole.
  choice = route.choose_toward(route.whole(), known)
  Lead { piece: piece_of(answer, route, choice), answer }
}

// The first piece of a puzzle's own answer that the attempt doesn't work out yet. That answer may
// not be a shortest one, so a part of it can be an answer too, which mustn't be given away.
pub fn teachers_piece(
  puzzle: Puzzle,
  attempt: Formula?,
  samples: [Sample],
  outputs: [i32],
) -> Piece {
  proved require puzzle.answer.expression.gives(samples, outputs)

  // It's a step toward the teacher's formula, or toward a part of it that gives the outputs too.
  claim any goal in puzzle.answer.expression.parts() {
    goal.gives(samples, outputs) and result.is_step_toward(goal)
  }

  claim if result is :part(part) { not part.expression.gives(samples, outputs) }

  // No right answer can be copied out of it.
  claim if result is :part(written) | :last_step(_, some(written)) {
    every part in written.expression.parts() { not is_right(puzzle, part, samples, outputs) }
  }

  (route, known) = routes.plan(puzzle.answer, attempt, samples, puzzle.inputs)
  choice = route.choose_safely(known)
  proof formulas.parts_lie_together(puzzle.answer.expression, choice.at)
  proof if route.written_out(choice) is some(shown) {
    formulas.parts_lie_together(puzzle.answer.expression, shown)
    prove every inner in puzzle.answer.expression.parts()[route.parts[shown].start..shown + 1] {
      not is_right(puzzle, inner, samples, outputs)
    }
  }

  piece_of(puzzle.answer, route, choice)
}

// It would be called right as an attempt.
spec fn is_right(puzzle: Puzzle, part: Expression, samples: [Sample], outputs: [i32]) -> Bool {
  part.gives(samples, outputs) and puzzle.is_met_by(part)
}

fn piece_of(answer: Formula, route: Route, choice: Choice) -> Piece {
  proved require route.parts.get(choice.at) is some(chosen) and answer.has_part(chosen)

  part = answer.part(route.parts[choice.at])
  if not choice.has_blank { return :part(part) }
  (operator, operands) = part.split() else return :leaf
  :last_step(operator, if operator.is_unary { none } else { operands[0] })
}
