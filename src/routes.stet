// Chooses the part of an answer that a student should work out next. Here a part is named by the
// position of its last step.
import ./formulas { Formula, Part, Sample }
import ./inputs { Inputs }
import ./kinds { Kind }

pub type Route {
  // The answer's parts, with their results on the samples.
  pub readonly parts: List<Part>,
  pub readonly kinds: List<Kind>,
  // The kinds that the student has.
  known: Set<Kind>,
}

pub fn Route.new(answer: Formula, attempt: Formula?, samples: [Sample], inputs: Inputs?) -> Route {
  claim result.parts.size == answer.size() and result.kinds.size == answer.size()
  claim every i, part in result.parts {
    part.end == i + 1
      and answer.has_part(part)
      and answer.expression.parts()[i].behaves_as(samples, part.results)
  }

  claim every i, part in answer.expression.parts()[..answer.size() - 1] {
    result.is_right(i) == kinds.are_alike(answer.expression, part, samples, inputs)
  }

  // A sum of the two has the answer's parts, then the attempt's, and last itself.
  both = if attempt is some(tried) { Formula.binary(:add, answer, tried) } else { copy answer }
  all = kinds.of_parts(both, samples, inputs)
  Route {
    parts: answer.parts(samples),
    kinds: all[..answer.size()],
    known: Set.of(all[answer.size()..].first_items(attempt?.size() else 0)),
  }
}

pub fn Route.whole(self) -> Size { @parts.size - 1 }

// It would be called right as an attempt.
pub fn Route.is_right(self, at: Size) -> Bool { @kinds[at] == @kinds[@whole()] }

// A part that gives the outputs on the samples is shown with a blank for its last operand.
pub fn Route.has_blank(self, at: Size) -> Bool { @parts[at].results == @parts[@whole()].results }

// The steps that are written out run from the part's start up to here.
pub fn Route.shown_end(self, at: Size) -> Size {
  if not @has_blank(at) { return at + 1 }
  if @parts[at].size() == 1 { at } else { @parts[at - 1].start }
}

// The first missing part. If that would show a right answer, it's that answer's first instead.
pub fn Route.next(self) -> Size {
  claim result < @parts.size and (@parts[result].size() > 1 or @is_right(result))
  claim every at in @parts[result].start..@shown_end(result) { not @is_right(at) }

  var goal = @whole()
  loop {
    invariant goal < @parts.size and @is_right(goal)

    at = @first_missing(goal)
    start = @parts[at].start
    goal = start + (@kinds[start..@shown_end(at)].find(@kinds[@whole()]) else return at)
  }
}

// Returns the first part inside the goal that isn't known, but whose own operands all are. If the
// student has them all, that's the goal itself.
pub fn Route.first_missing(self, goal: Size) -> Size {
  claim result == goal or (result < @parts.size and @parts[result].size() > 1)

  var at = goal
  while @missing_operand(at) is some(operand) { at = operand }
  at
}

// Returns this part's first operand that has an operator and isn't known.
fn Route.missing_operand(self, at: Size) -> Size? {
  claim if result is some(operand) { operand < @parts.size and @parts[operand].size() > 1 }

  if @parts[at].size() == 1 { return none }

  // The last operand ends just before its operator, and any other just before that one starts.
  last = at - 1
  first = if @parts[last].start == @parts[at].start { last } else { @parts[last].start - 1 }
  for operand in [first, last] {
    if @parts[operand].size() > 1 and not @known.has(@kinds[operand]) { return operand }
  }

  none
}
