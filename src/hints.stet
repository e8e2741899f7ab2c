// Decides what to tell a student.
import ./banks { Bank }
import ./formulas { Formula }

// What can be said of an attempt that gives the outputs.
pub type Review =
  | shorter(Formula)
  | already_shortest
  // The bank has nothing for the whole attempt, but has a shorter way to write this part of it.
  | shorter_part(part: Formula, replacement: Formula)
  | beyond_bank

// The attempt has to give the outputs. It may use numbers and operators that the bank doesn't, and
// so be shorter than anything in it.
pub fn review(bank: Bank, attempt: Formula, outputs: [i32]) -> Review {
  require outputs.size == bank.language.samples.size
  claim if succeeds and result is :shorter(offer) {
    offer.gives(bank.language.samples, outputs) and offer.size() < attempt.size()
  }

  if bank.shortest(outputs) is some(answer) {
    return if answer.size() < attempt.size() { :shorter(answer) } else { :already_shortest }
  }

  // Anything smaller than this would have been in the bank.
  if attempt.size() <= bank.size_limit() + 1 { return :already_shortest }
  shorten_largest_part(bank, attempt)
}

fn shorten_largest_part(bank: Bank, attempt: Formula) -> Review {
  for part in attempt.parts(bank.language.samples).sorted_by(part => -part.size()) {
    if part.size() == 1 { break }
    results = part.results else panic("an attempt that gives the outputs has results in every part")
    replacement = bank.shortest(results) else continue
    if replacement.size() < part.size() { return :shorter_part(attempt.part(part), replacement) }
  }

  :beyond_bank
}
