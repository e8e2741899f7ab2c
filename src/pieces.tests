import random
import system { FakeDisk }
import ./fixtures { bank_of, lesson_language, names, outputs_of }
import ./inputs { Inputs }
import ./model
import ./parser

with Fs, Disk, FileInfo, FileControl = FakeDisk.new()

fn piece_for(bank: Bank, goal: Str, attempt: Str?) -> Text {
  formula = attempt.map(text => parser.parse(text, names))
  found = lead(bank, formula, outputs_of(goal, bank.language.samples)) else return "none"
  described(found.piece)
}

fn described(piece: Piece) -> Text {
  match piece {
    :part(part) => part.text(names)
    :last_step(operator, left) => "{left?.text(names) else ""} {operator.word} ?"
    :leaf => "a leaf"
  }
}

test "each hint builds on what the attempt already has" {
  bank = bank_of(lesson_language(), 7)
  goal = "(x * x + y) / 2"
  expect piece_for(bank, goal, each(none, "y + 1", "y / 0")) == "x * x"
  expect piece_for(bank, goal, each("x * x", "-x * -x + 1", "x * x / 0")) == "x * x + y"
  expect piece_for(bank, goal, each("x * x + y", "x * (x + 1) + (y - x)")) == "x * x + y / ?"
}

test "a tiny answer isn't given away, and one beyond the bank gets no piece" {
  bank = bank_of(lesson_language(), 5)
  expect piece_for(bank, "y", none) == "a leaf"
  expect piece_for(bank, "-y", none) == " neg ?"
  expect piece_for(bank, "x - y", none) == "x - ?"
  expect piece_for(bank, "x * 1000", none) == "none"
}

test "a student who follows the pieces reaches the last step of any answer" {
  bank = bank_of(lesson_language(), 6)
  samples = bank.language.samples
  for outputs, size in model.smallest_sizes(bank.language, 6) {
    var attempt = Formula.constant(1), hint_count = 0
    while lead(bank, attempt, outputs) is some(Lead { answer, piece: :part(part) }) {
      expect answer.size() == size and answer.results(samples) == outputs
      expect 1 < part.size() < size
      expect answer.parts(samples).any(inside => answer.part(inside).steps == part.steps)
      attempt = Formula.binary(:add, attempt, part)
      hint_count += 1
      expect hint_count < size
    }

    expect lead(bank, attempt, outputs) is some(found) and (found.piece is :leaf) == (size == 1)
  }
}

fn taught(answer: Str, attempt: Str?, ranges: Str = "x=0..99 y=1..3") -> Text {
  samples = lesson_language().samples
  formula = attempt.map(text => parser.parse(text, names))
  puzzle = Puzzle.parse(answer, ranges, names)
  described(teachers_piece(puzzle, formula, samples, outputs_of(answer, samples)))
}

test "a piece of the teacher's formula builds on the attempt, and keeps the teacher's order" {
  answer = "(1 + x) * (y << 2) / 6"
  expect taught(answer, each(none, "y * 4 + 1", "y / 0")) == "1 + x"
  expect taught(answer, each("x + 1", "(x + 1) / 0")) == "y << 2"
  expect taught(answer, each("x + 1 + y * 4", "y * 4")) == "(1 + x) * (y << 2)"
  expect taught(answer, "4 * (x * y + y)") == "(1 + x) * (y << 2) / ?"
  expect taught("~(x * 7)", "7 * x") == " ~ ?"
  expect taught("7 % y", none) == "7 % ?"
}

test "a right answer inside the teacher's formula isn't shown, as a piece or beside a blank" {
  answer = each("x % 10 * y + 0", "x % 10 * y * 1 % 1000", "-(-(x % 10 * y))", "x % 10 * y + 1 - 1")
  expect taught(answer, none) == "x % 10"
  expect taught(answer, each("x % 10", "x % 10 * y + 1", "x % 10 * y + x / 41")) == "x % 10 * ?"
}

test "the teacher's pieces only change where they'd show a right answer" {
  expect taught("y * 0 + x % 10 * y", none) == "y * 0"
  expect taught("y * 0 + x % 10 * y", "0") == "x % 10"
  expect taught("y * 0 + x % 10 * y", "x % 10 + 0") == "x % 10 * ?"
  expect taught("x % 10 * y + y * 0", "x % 10 * y + 1") == "y * 0"

  // This part is right on every input, but wrong on a sample.
  expect taught("(x % 7 + 7) % 7", none) == "x % 7"
}

test "a part that only gives the outputs on the samples gets a blank, and is then built on" {
  answer = "x % 10 * y + x / 50"
  expect taught(answer, "x % 10") == "x % 10 * ?"
  expect taught(answer, "x % 10 * y") == "x / 50"
  expect taught(answer, "x % 10 * y + x / 60") == "x / 50"
  expect taught(answer, "x % 10 * y - x / 5 / 10") == "(x % 10) * y + ?"
}

test "a part that's wrong on even one input isn't taken for a right answer" {
  // Inputs are tried in batches, so these are at the ends of some.
  at = 1000 + each(0, 999, 1000, 2499)
  answer = "x * y + 1 / (1 + (x - {at}) * (x - {at}))"
  expect taught(answer, "x * y + 0 + 7", "x=1000..3499 y=1..1") == "x - {at}"
  expect taught(answer, "{answer} + 7", "x=1000..3499 y=1..1") == "x * y + ?"
  expect taught(answer, "x * y + 0 + 7", "x=4000..6499 y=1..1") == "x * ?"
}

test "a part that differs from a piece on even one input, or has no value there, isn't that piece" {
  at = 1000 + each(0, 999, 1000, 2499)
  attempt = each("x * (y + 1 / (1 + (x - {at}) * (x - {at})))", "x * (y + 0 / (x - {at}))")
  expect taught("x * y + 7", attempt, "x=1000..3499 y=1..1") == "x * y"
  expect taught("x * y + 7", attempt, "x=4000..6499 y=1..1") == "x * y + ?"
}

// With so few leaves and operators, its parts often give the same results.
fn drawn_formula(edit rng: random.Rng, size: Int) -> Formula {
  if size == 1 {
    return parser.parse(["x", "y", "0", "1"][rng.below(4)], names)
  }

  if size == 2 or rng.below(10) == 0 {
    return Formula.unary(:negate, drawn_formula(edit rng, size - 1))
  }

  operators: List<Operator> = [:add, :subtract, :multiply]
  left = drawn_formula(edit rng, 1 + rng.below(size - 2))
  right = drawn_formula(edit rng, size - 1 - left.size())
  Formula.binary(operators[rng.below(3)], left, right)
}

// Tries a student who keeps every piece, and then one who starts from each of the answer's parts.
fn expect_no_circle(answer: Formula, hint: fn(Formula?) -> Piece) {
  var kept: Formula? = none
  while hint(kept) is :part(piece) {
    // This shift has no results, so the sum has no parts to match but the pieces' own.
    hidden = Formula.binary(:shift_left, piece, Formula.constant(987654))
    kept = if kept is some(earlier) { Formula.binary(:add, earlier, hidden) } else { hidden }
    expect described(hint(piece)) == described(hint(kept))
  }

  for start in answer.parts_without_results() {
    var attempt = answer.part(start), seen = List<Text>()
    while hint(attempt) is :part(piece) {
      expect not seen.has(piece.text(names))
      seen.push(piece.text(names))
      attempt = piece
    }
  }
}

test "typing each piece of a teacher's formula is as good as keeping them, and none comes twice" {
  var rng = random.new(1)
  inputs = Inputs.parse("x=1..2 y=3..3", names)
  samples: List<Sample> = [[2, 3]]
  for _ in 0..3000 {
    puzzle = Puzzle { answer: drawn_formula(edit rng, 7 + rng.below(30)), inputs }
    outputs = puzzle.answer.results(samples) else panic("it has results")
    expect_no_circle(puzzle.answer, attempt => teachers_piece(puzzle, attempt, samples, outputs))
  }
}

test "typing each piece of an ordinary bank's answer is as good too" {
  var rng = random.new(1)
  bank = bank_of(lesson_language(), 8)
  for _ in 0..1000 {
    outputs = drawn_formula(edit rng, 8).results(bank.language.samples) else panic("it has results")
    answer = bank.shortest(outputs) else continue
    expect_no_circle(answer, attempt => lead(bank, attempt, outputs)?.piece else :leaf)
  }
}

test "a piece that's skipped on the way from nothing doesn't start a circle" {
  // Whoever keeps y + 0 has a 0, and skips the rest. Each of these would get the other.
  answer = "(y + 0) * (0 * (y * y * -y)) + x * 7"
  expect taught(answer, "y + 1") == "y * y"
  expect taught(answer, each("y * y", "-y")) == "y + 0"
}
