// Chooses the part of an answer that a student should work out next. Here a part is named by the
// position of its last step.
import ./formulas { Formula, Part, Sample, operands_of }
import ./inputs { Inputs }
import ./kinds { Kind }

// The answer's parts, with their results on the samples, and their kinds.
pub type Route { pub readonly parts: List<Part>, pub readonly kinds: List<Kind> }

// The kinds that a student counts as having.
pub type Known = Set<Kind>

// Compares the attempt with the answer, on the samples and on any of a puzzle's inputs.
pub fn plan(
  answer: Formula,
  attempt: Formula?,
  samples: [Sample],
  inputs: Inputs?,
) -> (Route, Known) {
  spec route = result.0
  claim route.parts.size == answer.size() and route.kinds.size == answer.size()
  claim every i, part in route.parts {
    part.end == i + 1
      and answer.has_part(part)
      and answer.expression.parts()[i].behaves_as(samples, part.results)
  }

  claim every i, part in answer.expression.parts()[..answer.size() - 1] {
    route.is_right(i) == kinds.are_alike(answer.expression, part, samples, inputs)
  }

  // A sum of the two has the answer's parts, then the attempt's, and last itself.
  both = if attempt is some(tried) { Formula.binary(:add, answer, tried) } else { copy answer }
  all = kinds.of_parts(both, samples, inputs)
  found = Route { parts: answer.parts(samples), kinds: all[..answer.size()] }
  tried = attempt else return (found, Set())
  known = found.known_to(answer, tried, all[answer.size()..all.size - 1])
  (found, known)
}

fn Route.known_to(self, answer: Formula, attempt: Formula, own: [Kind]) -> Known {
  kept = @kept_with_each_piece()
  known = known_from(own, kept)

  // A part that's skipped on the way from nothing can still be someone's piece, and such pieces can
  // lead back to each other. An attempt that would come round again is put back on that way.
  var at = @next(known)
  for _ in @parts {
    if @is_right(at) { break }
    if answer.steps[@parts[at].start..at + 1] == attempt.steps { return kept_up_to(own, kept) }
    at = @next(known_from(@kinds_in(at), kept))
  }

  known
}

// A student starts with nothing, keeps every piece and fills in each blank. This is what they have
// once they've kept the piece of each kind.
fn Route.kept_with_each_piece(self) -> Map<Kind, Known> {
  var kept = Map<Kind, Known>(), known = Set<Kind>()
  loop {
    at = @next(known)
    if @is_right(at) { return kept }
    known.extend(@kinds_in(at))
    kept[@kinds[at]] = known
  }
}

// An attempt has its own parts. If the whole of it is a piece, it has the earlier pieces too.
fn known_from(own: [Kind], kept: Map<Kind, Known>) -> Known {
  var known = kept_up_to(own, kept)
  known.extend(own)
  known
}

fn kept_up_to(own: [Kind], kept: Map<Kind, Known>) -> Known {
  kept.get(own[own.size - 1]) else Set()
}

// The kinds of a part's own parts, of which it's the last.
fn Route.kinds_in(self, at: Size) -> [Kind] { @kinds[@parts[at].start..at + 1] }

pub fn Route.whole(self) -> Size { @parts.size - 1 }

// It would be called right as an attempt.
pub fn Route.is_right(self, at: Size) -> Bool { @kinds[at] == @kinds[@whole()] }

// A part that gives the outputs on the samples is shown with a blank for its last operand.
pub fn Route.has_blank(self, at: Size) -> Bool { @parts[at].results == @parts[@whole()].results }

// The steps that are written out run from the part's start up to here.
pub fn Route.shown_end(self, at: Size) -> Size {
  if not @has_blank(at) { return at + 1 }
  if operands_of(@parts, at) is :two(left, _) { left + 1 } else { @parts[at].start }
}

// The first missing part. If that would show a right answer, it's that answer's first instead.
pub fn Route.next(self, known: Known) -> Size {
  claim result < @parts.size and (@parts[result].size() > 1 or @is_right(result))
  claim every at in @parts[result].start..@shown_end(result) { not @is_right(at) }

  var goal = @whole()
  loop {
    at = @first_missing(goal, known)
    start = @parts[at].start
    goal = start + (@kinds[start..@shown_end(at)].find(@kinds[@whole()]) else return at)
  }
}

// Returns the first part inside the goal that isn't known, but whose own operands all are. If the
// student has them all, that's the goal itself.
pub fn Route.first_missing(self, goal: Size, known: Known) -> Size {
  claim result == goal or (result < @parts.size and @parts[result].size() > 1)

  var at = goal
  while @missing_operand(at, known) is some(operand) { at = operand }
  at
}

// Returns the first of this part's operands that's missing.
fn Route.missing_operand(self, at: Size, known: Known) -> Size? {
  claim if result is some(operand) { operand < @parts.size and @parts[operand].size() > 1 }

  match operands_of(@parts, at) {
    :one(operand) | :two(operand, _) if @is_missing(operand, known) => operand
    :two(_, right) if @is_missing(right, known) => right
    else => none
  }
}

// A variable or a constant is never missing.
fn Route.is_missing(self, at: Size, known: Known) -> Bool {
  @parts[at].size() > 1 and not known.has(@kinds[at])
}
