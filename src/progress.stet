// Decides which parts of an answer a student counts as having.
import ./formulas { Formula }
import ./kinds { Kind }
import ./routes { Known, Route }

// `own` has the kinds of the attempt's parts, and last that of the whole attempt.
pub fn credit_for(attempt: Formula, own: [Kind], answer: Formula, route: Route) -> Known {
  order = Order.new(route)
  known = order.full_credit(own)
  if not comes_round_again(attempt, known, answer, route, order) { return known }

  // Without credit for its own parts, the attempt is back on the order, which has no circles.
  order.credit_as_piece(own)
}

// The pieces that a student gets who starts with nothing, keeps every piece and fills in each
// blank. For each piece's kind, it has all that they know once they've kept that piece.
type Order { known_after: Map<Kind, Known> }

fn Order.new(route: Route) -> Order {
  var known_after = Map<Kind, Known>(), known = Set<Kind>()
  loop {
    piece = route.choose_safely(known).at
    if route.is_right(piece) { return Order { known_after } }
    known.extend(route.kinds_in(piece))
    known_after[route.kinds[piece]] = known
  }
}

// An attempt that as a whole is one of the pieces has the earlier pieces too. Any other gets
// nothing.
fn Order.credit_as_piece(self, own: [Kind]) -> Known {
  @known_after.get(own[own.size - 1]) else Set()
}

// An attempt has its own parts, and whatever it gets as a piece.
fn Order.full_credit(self, own: [Kind]) -> Known {
  var known = @credit_as_piece(own)
  known.extend(own)
  known
}

// Whether a student who goes on by typing each piece would be given this very attempt. A part that
// the order skips can still be someone's piece, and such pieces can lead back to each other.
fn comes_round_again(
  attempt: Formula,
  known: Known,
  answer: Formula,
  route: Route,
  order: Order,
) -> Bool {
  // Each piece decides the next, so nothing new follows one that has been typed before.
  var piece = route.choose_safely(known).at, was_typed = List.filled(route.parts.size, false)
  while not route.is_right(piece) and not was_typed[piece] {
    if answer.steps[route.parts[piece].start..piece + 1] == attempt.steps { return true }
    was_typed[piece] = true
    piece = route.choose_safely(order.full_credit(route.kinds_in(piece))).at
  }

  false
}
