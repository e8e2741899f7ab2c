// Chooses the part of an answer that a student should work out next. Here a part is named by the
// position of its last step.
import ./formulas { Formula, Part, Sample, operands_of }
import ./inputs { Inputs }
import ./kinds { Kind }
import ./progress

// The answer's parts, with their results on the samples, and their kinds.
pub type Route { pub readonly parts: List<Part>, pub readonly kinds: List<Kind> }
  claim @kinds.size == @parts.size

// The kinds that a student counts as having.
pub type Known = Set<Kind>

// Compares the attempt with the answer, on the samples and on any of a puzzle's inputs.
pub fn plan(
  answer: Formula,
  attempt: Formula?,
  samples: [Sample],
  inputs: Inputs?,
) -> (Route, Known) {
  spec route = result.0
  claim route.parts.size == answer.size() and route.kinds.size == answer.size()
  claim every i, part in route.parts {
    part.end == i + 1
      and answer.has_part(part)
      and answer.expression.parts()[i].behaves_as(samples, part.results)
  }

  claim every i, part in answer.expression.parts()[..answer.size() - 1] {
    route.is_right(i) == kinds.are_alike(answer.expression, part, samples, inputs)
  }

  // A sum of the two has the answer's parts, then the attempt's, and last itself.
  both = if attempt is some(tried) { Formula.binary(:add, answer, tried) } else { copy answer }
  all = kinds.of_parts(both, samples, inputs)
  found = Route { parts: answer.parts(samples), kinds: all[..answer.size()] }
  tried = attempt else return (found, Set())
  known = progress.credit_for(tried, all[answer.size()..all.size - 1], answer, found)
  (found, known)
}

// The kinds of a part's own parts, of which it's the last.
pub fn Route.kinds_in(self, at: Size) -> [Kind] { @kinds[@parts[at].start..at + 1] }

pub fn Route.whole(self) -> Size { @parts.size - 1 }

// It would be called right as an attempt.
pub fn Route.is_right(self, at: Size) -> Bool { @kinds[at] == @kinds[@whole()] }

// It gives the outputs on the samples, though it may be wrong on one of a puzzle's inputs.
fn Route.gives_outputs(self, at: Size) -> Bool { @parts[at].results == @parts[@whole()].results }

// The part to work out next. With a blank, its last operand is left out.
pub data Choice { at: Size, has_blank: Bool }

// Chooses the first part inside the goal that isn't known, but whose own operands all are. If the
// student has them all, that's the goal itself, with a blank.
pub fn Route.choose_toward(self, goal: Size, known: Known) -> Choice {
  claim result.has_blank == (result.at == goal)
  claim result.at == goal or (result.at < @parts.size and @parts[result.at].size() > 1)

  var at = goal
  while @missing_operand(at, known) is some(operand) { at = operand }
  Choice { at, has_blank: at == goal }
}

// Unless the answer is a shortest one, a part of it can be an answer too. If the choice would give
// such a part away, that part becomes the goal.
pub fn Route.choose_safely(self, known: Known) -> Choice {
  claim result.at < @parts.size and (@parts[result.at].size() > 1 or @is_right(result.at))
  claim if result.has_blank {
    @gives_outputs(result.at) or @is_right(result.at)
  } else {
    not @gives_outputs(result.at)
  }

  claim if @written_out(result) is some(shown) {
    every at in @parts[shown].start..shown + 1 { not @is_right(at) }
  }

  var goal = @whole()
  loop {
    choice = @choose_toward(goal, known)
    goal = @answer_given_away(choice) else return choice
  }
}

// Returns the chosen part, if it gives the outputs and has no blank, or else the first right answer
// that could be copied out of what's written.
fn Route.answer_given_away(self, choice: Choice) -> Size? {
  if not choice.has_blank and @gives_outputs(choice.at) { return choice.at }
  shown = try @written_out(choice)
  @parts[shown].start + (try @kinds_in(shown).find(@kinds[@whole()]))
}

// The part that a student sees in full, which is the chosen one, or any that's beside its blank.
pub fn Route.written_out(self, choice: Choice) -> Size? {
  if not choice.has_blank { return choice.at }
  if operands_of(@parts, choice.at) is :two(left, _) { left } else { none }
}

// Returns the first of this part's operands that's missing.
fn Route.missing_operand(self, at: Size, known: Known) -> Size? {
  claim if result is some(operand) { operand < @parts.size and @parts[operand].size() > 1 }

  match operands_of(@parts, at) {
    :one(operand) | :two(operand, _) if @is_missing(operand, known) => operand
    :two(_, right) if @is_missing(right, known) => right
    else => none
  }
}

// A variable or a constant is never missing.
fn Route.is_missing(self, at: Size, known: Known) -> Bool {
  @parts[at].size() > 1 and not known.has(@kinds[at])
}
