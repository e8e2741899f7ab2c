import system { FakeDisk }
import ./fixtures { bank_of, lesson_language, names, outputs_of }
import ./parser
import ./puzzles { Puzzle }

with Fs, Disk, FileInfo, FileControl = FakeDisk.new()

fn reviewed(bank: Bank, attempt: Str) -> Text {
  match review(bank, parser.parse(attempt, names), outputs_of(attempt, bank.language.samples)) {
    :shorter(offer) => offer.text(names)
    :already_shortest => "already shortest"
    :shorter_part(part, replacement) => "{part.text(names)} becomes {replacement.text(names)}"
    :beyond_bank => "beyond the bank"
  }
}

test "a long attempt gets a shortest equivalent" {
  bank = bank_of(lesson_language(), 5)
  expect reviewed(bank, "(x | y) - (x & y)") == "x ^ y"
  expect reviewed(bank, "~x + 1") == "-x"
}

test "an attempt is shortest if nothing in the language is smaller" {
  bank = bank_of(lesson_language(), 5)
  expect reviewed(bank, "y ^ x") == "already shortest"
  expect reviewed(bank, each("x * 3", "x * 1000")) == "already shortest"

  // The bank doesn't reach size 6, but has ruled out every size below it. It can't vouch for 7.
  expect reviewed(bank, "~(x * x * y)") == "already shortest"
  expect reviewed(bank, "x * x * y * y") == "beyond the bank"
}

test "an attempt that's beyond the bank has its largest wasteful part shortened" {
  expect reviewed(bank_of(lesson_language(), 5), "(y + 0) * 1000 + ((x | y) - (x & y))")
    == "(x | y) - (x & y) becomes x ^ y"
}

test "a small attempt with a number that the bank lacks has its wasteful part shortened too" {
  bank = bank_of(lesson_language(), each(3, 4, 5, 7))
  expect reviewed(bank, "(x + 0) * 1000") == "x + 0 becomes x"

  // Here the bank has the whole attempt, as x * 2 + x, but that's no shorter.
  expect reviewed(bank, "(x + 0) * 3") == "x + 0 becomes x"
}

// The attempt is its own puzzle's answer, and is out of the bank's reach.
fn reviewed_on_inputs(attempt: Str, ranges: Str) -> Text {
  language = Language.parse("x y\n3 5\n12 4\n7 7\n40 3", "0 1 10", "+ - * / %")
  puzzle = Puzzle.parse(attempt, ranges, names)
  reviewed(bank_of(language, 3, puzzle), attempt)
}

test "a part is passed over if its replacement is wrong on even one input" {
  // Inputs are tried in batches, so these are at the ends of some.
  wrong_at = each(0, 999, 1000, 2499)
  attempt = "(y + 0) * 777 + 1 / (1 + (x - {1000 + wrong_at}) * (x - {1000 + wrong_at}))"
  expect reviewed_on_inputs(attempt, "x=1000..3499 y=1..1") == "y + 0 becomes y"
  expect reviewed_on_inputs(attempt, "x=4000..6499 y=1..1").ends_with(")) becomes 0")
}

test "a part is passed over if its replacement has no value on an input" {
  attempt = "(y * 3 + x) * 777 + x * 2 / (y * 2 + 1 / (1 + y * y))"
  expect reviewed_on_inputs(attempt, "x=0..9 y=1..9").ends_with("becomes x / y")
  expect reviewed_on_inputs(attempt, "x=0..9 y=0..9") == "beyond the bank"
}

test "if no replacement is right on the inputs, none is offered" {
  expect reviewed_on_inputs("x % 100 * 777", "x=0..99 y=1..1") == "x % 100 becomes x"
  expect reviewed_on_inputs("x % 100 * 777", "x=0..100 y=1..1") == "beyond the bank"
}
