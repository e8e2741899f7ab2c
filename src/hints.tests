import system { FakeDisk }
import ./builder
import ./model
import ./pages
import ./parser

with Fs, Disk, FileInfo, FileControl = FakeDisk.new()

const names: List<Text> = ["x", "y"]

fn bank_of_size(size_limit: Size) -> Bank {
  language = model.full_language("x y\n3 5\n12 4\n7 7\n0 9\n-6 2\n40 3")
  pages.save("bank", builder.build(language, size_limit, (_, _) => {}))
  banks.open("bank")
}

fn outputs_of(bank: Bank, text: Str) -> List<i32> {
  parser.parse(text, names).results(bank.language.samples) else panic("it has results")
}

fn reviewed(bank: Bank, attempt: Str) -> Text {
  match review(bank, parser.parse(attempt, names), outputs_of(bank, attempt)) {
    :shorter(offer) => offer.text(names)
    :already_shortest => "already shortest"
    :shorter_part(part, replacement) => "{part.text(names)} becomes {replacement.text(names)}"
    :beyond_bank => "beyond the bank"
  }
}

test "a long attempt gets a shortest equivalent" {
  bank = bank_of_size(5)
  expect reviewed(bank, "(x | y) - (x & y)") == "x ^ y"
  expect reviewed(bank, "~x + 1") == "-x"
}

test "an attempt is shortest if nothing in the language is smaller" {
  bank = bank_of_size(5)
  expect reviewed(bank, "y ^ x") == "already shortest"
  expect reviewed(bank, each("x * 3", "x * 1000")) == "already shortest"

  // The bank doesn't reach size 6, but has ruled out every size below it. It can't vouch for 7.
  expect reviewed(bank, "~(x * x * y)") == "already shortest"
  expect reviewed(bank, "x * x * y * y") == "beyond the bank"
}

test "an attempt that's beyond the bank has its largest wasteful part shortened" {
  expect reviewed(bank_of_size(5), "(y + 0) * 1000 + ((x | y) - (x & y))")
    == "(x | y) - (x & y) becomes x ^ y"
}

test "a small attempt with a number that the bank lacks has its wasteful part shortened too" {
  bank = bank_of_size(each(3, 4, 5, 7))
  expect reviewed(bank, "(x + 0) * 1000") == "x + 0 becomes x"

  // Here the bank has the whole attempt, as x * 2 + x, but that's no shorter.
  expect reviewed(bank, "(x + 0) * 3") == "x + 0 becomes x"
}

fn piece_for(bank: Bank, goal: Str, attempt: Str?) -> Text {
  formula = attempt.map(text => parser.parse(text, names))
  found = lead(bank, formula, outputs_of(bank, goal)) else return "none"
  match found.piece {
    :part(part) => part.text(names)
    :last_step(operator, left) => "{left?.text(names) else ""} {operator.word} ?"
    :leaf => "a leaf"
  }
}

test "each hint builds on what the attempt already has" {
  bank = bank_of_size(7)
  goal = "(x * x + y) / 2"
  expect piece_for(bank, goal, each(none, "y + 1", "y / 0")) == "x * x"
  expect piece_for(bank, goal, each("x * x", "-x * -x + 1", "x * x / 0")) == "x * x + y"
  expect piece_for(bank, goal, each("x * x + y", "x * (x + 1) + (y - x)")) == "x * x + y / ?"
}

test "a tiny answer isn't given away, and one beyond the bank gets no piece" {
  bank = bank_of_size(5)
  expect piece_for(bank, "y", none) == "a leaf"
  expect piece_for(bank, "-y", none) == " neg ?"
  expect piece_for(bank, "x - y", none) == "x - ?"
  expect piece_for(bank, "x * 1000", none) == "none"
}

test "a student who follows the pieces reaches the last step of any answer" {
  bank = bank_of_size(6)
  samples = bank.language.samples
  for outputs, size in model.smallest_sizes(bank.language, 6) {
    var attempt = Formula.constant(1), hint_count = 0
    while lead(bank, attempt, outputs) is some(Lead { answer, piece: :part(part) }) {
      expect answer.size() == size and answer.results(samples) == outputs
      expect 1 < part.size() < size
      expect answer.parts(samples).any(inside => answer.part(inside).steps == part.steps)
      attempt = Formula.binary(:add, attempt, part)
      hint_count += 1
      expect hint_count < size
    }

    expect lead(bank, attempt, outputs) is some(found) and (found.piece is :leaf) == (size == 1)
  }
}
