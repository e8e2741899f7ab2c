// Looks for a shorter way to write a right attempt, or a part of one.
import ./banks { Bank }
import ./expressions { Expression }
import ./formulas { Formula, Part, Sample }
import ./inputs { Inputs, batch_size }
import ./languages { Language }

// What can be said of an attempt that gives the outputs.
pub type Review =
  | shorter(Formula)
  | already_shortest
  // The bank has nothing shorter for the whole attempt, but has for this part of it.
  | shorter_part(part: Formula, replacement: Formula)
  | beyond_bank

spec fn shortens_a_part(
  attempt: Formula,
  part: Formula,
  replacement: Formula,
  samples: [Sample],
) -> Bool {
  attempt.expression.has_part(part.expression)
    and replacement.expression.size() < part.expression.size()
    and replacement.expression.has_behavior(samples)
    and replacement.expression.agrees_with(part.expression, samples)
}

// Nothing smaller in the language has its results.
spec fn is_shortest(formula: Formula, language: Language) -> Bool {
  every other: Expression {
    if language.has(other) and other.size() < formula.size() {
      not other.agrees_with(formula.expression, language.samples)
    }
  }
}

// Nothing smaller in the language, up to the bank's size limit, has its results.
spec fn cannot_shorten(bank: Bank, part: Expression) -> Bool {
  every other: Expression {
    if bank.language.has(other)
        and other.size() < part.size()
        and other.size() <= bank.size_limit() {
      not other.agrees_with(part, bank.language.samples)
    }
  }
}

// If this is a puzzle's bank, the replacement has the part's results on every input.
spec fn is_safe(bank: Bank, part: Expression, replacement: Expression) -> Bool {
  if bank.puzzle is some(puzzle) { puzzle.inputs.agree_on(replacement, part) }
}

// The bank has nothing shorter for the part, or has something that's wrong on a puzzle's input.
spec fn may_pass_over(bank: Bank, part: Expression) -> Bool {
  cannot_shorten(bank, part) or any other: Expression {
    bank.language.has(other)
      and other.size() < part.size()
      and other.agrees_with(part, bank.language.samples)
      and not is_safe(bank, part, other)
  }
}

// The attempt has to give the outputs. It may use numbers and operators that the bank doesn't, and
// so be shorter than anything in it.
pub fn review(bank: Bank, attempt: Formula, outputs: [i32]) -> Review {
  require outputs.size == bank.language.samples.size
  claim if succeeds and result is :shorter(offer) {
    offer.gives(bank.language.samples, outputs) and offer.size() < attempt.size()
  }

  claim if succeeds and result is :shorter_part(part, replacement) {
    shortens_a_part(attempt, part, replacement, bank.language.samples)
  }

  // What's offered is right on a puzzle's inputs too.
  claim if succeeds and result is :shorter(offer) { bank.is_met_by(offer.expression) }
  claim if succeeds and result is :shorter_part(part, replacement) {
    is_safe(bank, part.expression, replacement.expression)
  }

  // A student whose program is right, and who makes the replacement, still has a right program.
  claim every edited: Expression {
    if succeeds
        and result is :shorter_part(part, replacement)
        and bank.is_met_by(attempt.expression)
        and attempt.expression.can_become(edited, part.expression, replacement.expression) {
      bank.is_met_by(edited)
    }
  }

  // Whatever is called shortest is, and "beyond the bank" is only said of what is.
  claim if succeeds and banks.nothing_was_lost() {
    language = bank.language
    match result {
      :shorter(offer) => language.has_nothing_below(offer.size(), outputs)
      :already_shortest => language.has_nothing_below(attempt.size(), outputs)
      :shorter_part(_, replacement) => is_shortest(replacement, language)
        and language.has_nothing_below(min(attempt.size(), bank.size_limit() + 1), outputs)
      :beyond_bank => language.has_nothing_below(bank.size_limit() + 1, outputs)
    }
  }

  // A student is only left without an offer if every part of the attempt may be passed over.
  claim if succeeds and banks.nothing_was_lost() and result is :already_shortest | :beyond_bank {
    every part in attempt.expression.parts() { may_pass_over(bank, part) }
  }

  if bank.shortest(outputs) is some(answer) and answer.size() < attempt.size() {
    bank.check_offer(answer)
    return :shorter(answer)
  }

  if shorten_largest_part(bank, attempt) is some((part, replacement)) {
    return :shorter_part(part, replacement)
  }

  if bank.has_all_below(attempt.size()) { :already_shortest } else { :beyond_bank }
}

data Rewrite { part: Part, replacement: Formula }

spec fn Rewrite.original(self, attempt: Formula) -> Expression {
  attempt.expression.parts().get(@part.end - 1) else attempt.expression
}

// The replacement is in the language, is smaller than the part, and has its results on the samples.
spec fn Rewrite.shortens(self, attempt: Formula, language: Language) -> Bool {
  replacement = @replacement.expression
  attempt.has_part(@part)
    and language.has(replacement)
    and replacement.size() < @original(attempt).size()
    and replacement.has_behavior(language.samples)
    and replacement.agrees_with(@original(attempt), language.samples)
}

spec fn Rewrite.holds_on(self, inputs: Inputs, attempt: Formula) -> Bool {
  inputs.agree_on(@replacement.expression, @original(attempt))
}

// Returns the part and its replacement.
fn shorten_largest_part(bank: Bank, attempt: Formula) -> (Formula, Formula)? {
  claim if succeeds and result is some((part, replacement)) {
    shortens_a_part(attempt, part, replacement, bank.language.samples)
      and is_safe(bank, part.expression, replacement.expression)
  }

  claim if succeeds and banks.nothing_was_lost() {
    match result {
      some((_, replacement)) => is_shortest(replacement, bank.language)
      none => every part in attempt.expression.parts() { may_pass_over(bank, part) }
    }
  }

  largest_first = attempt.parts(bank.language.samples).sorted_by(part => -part.size())
  var rewrites = List<Rewrite>()
  for i, part in largest_first {
    invariant bank.puzzle is not none or rewrites.is_empty()
    invariant every rewrite in rewrites { rewrite.shortens(attempt, bank.language) }
    invariant if banks.nothing_was_lost() {
      every rewrite in rewrites { is_shortest(rewrite.replacement, bank.language) }
    }

    invariant if banks.nothing_was_lost() {
      every done in largest_first[..i] {
        cannot_shorten(bank, attempt.expression.parts()[done.end - 1])
          or any rewrite in rewrites { rewrite.part.end == done.end }
      }
    }

    if part.size() == 1 { continue }
    results = part.results else panic("an attempt that gives the outputs has results in every part")
    replacement = bank.shortest(results) else continue
    if replacement.size() >= part.size() { continue }
    if bank.puzzle is none { return (attempt.part(part), replacement) }
    rewrites.push(Rewrite { part, replacement })
  }

  puzzle = try bank.puzzle
  largest = rewrites[try first_safe(rewrites, attempt, puzzle.inputs)]
  (attempt.part(largest.part), largest.replacement)
}

// Returns the position of the first rewrite whose replacement has its part's results on every
// input. They're tried together, since parts nest, and evaluating each by itself would take the
// square of the attempt's size.
fn first_safe(rewrites: [Rewrite], attempt: Formula, inputs: Inputs) -> Size? {
  proved require every rewrite in rewrites { attempt.has_part(rewrite.part) }
  claim if result is some(i) { i < rewrites.size and rewrites[i].holds_on(inputs, attempt) }
  claim every rewrite in rewrites[..result else rewrites.size] {
    not rewrite.holds_on(inputs, attempt)
  }

  var is_left = List.filled(rewrites.size, true), done = 0
  while done < inputs.count and is_left.has(true) {
    invariant is_left.size == rewrites.size and done >= 0
    invariant every i, rewrite in rewrites {
      if is_left[i] {
        inputs.agree_before(done, rewrite.replacement.expression, rewrite.original(attempt))
      } else {
        not rewrite.holds_on(inputs, attempt)
      }
    }

    batch = inputs.batch(done, batch_size)
    parts = attempt.parts(batch)
    is_left = List.filled_by(
      rewrites.size,
      i => is_left[i]
        and parts[rewrites[i].part.end - 1].results is some(results)
        and rewrites[i].replacement.gives(batch, results),
    )
    done += batch.size
  }

  is_left.find(true)
}
