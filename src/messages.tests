import system { FakeDisk }
import ./fixtures { bank_of, lesson_language }
import ./model
import ./parser
import ./puzzles { Puzzle }

with Fs, Disk, FileInfo, FileControl = FakeDisk.new()

// An expression with a blank is the only kind that isn't read back before it's shown.
test "filling in the blank with the last operand gives the answer" {
  language = lesson_language()
  bank = bank_of(language, 6)
  for outputs, _ in model.smallest_sizes(language, 6) {
    answer = bank.shortest(outputs) else panic("the bank has every behavior")
    (_, operands) = answer.split() else continue

    // This wrong attempt has all the answer's parts.
    attempt = Formula.unary(:bit_not, answer)
    found = pieces.lead(bank, attempt, outputs) else panic("the bank has every behavior")
    (_, some(outline)) = lead(bank, found).cut_text("blank:\n") else panic("it's the last step")
    filled = outline.replace("?", "({operands[operands.size - 1].text(language.names)})")
    expect outline.count("?") == 1 and parser.parse(filled, language.names).steps == answer.steps
  }
}

test "a puzzle's description begins with its answer, inputs and outputs" {
  language = model.full_language("x y\n3 5\n12 4\n-26 2")
  puzzle = Puzzle.parse("x/10%10", "y=1..20,x=-9..999", language.names)
  expect description(bank_of(language, 1, puzzle)).lines()[..4]
    == ["answer: (x / 10) % 10", "inputs: x=-9..999 y=1..20", "outputs: 0,1,-2", "variables: x y"]
}
