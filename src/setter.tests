import ./formulas { Sample }

// The samples that were added, and the offer.
fn set(samples: Str, answer: Str, ranges: Str, size_limit: SizeLimit) -> (List<Sample>, Text?) {
  var language = Language.parse(samples, "1 2", "+ - * / % neg")
  puzzle = Puzzle.parse(answer, ranges, language.names)
  puzzle.fit(edit language, keeps_operators: true)
  Draft { bank, outputs, .. } = draft(language, size_limit, puzzle, (_, _) => {})
  offer = bank.shortest(outputs)
  (bank.language.samples[language.samples.size..], offer?.text(language.names))
}

test "samples that are strong enough are left as they are" {
  expect set("x\n3\n12", "2 * x + 1", "x=-50..49", 5) == ([], "x + x + 1")
}

test "the first input on which the offer is wrong is added, again and again" {
  // The wrong offers are x, 2 - 2, x / 10, (x / 2) % 2 and (x / 10) % 2.
  expect set("x\n0", "x / 10 % 10", "x=0..999", 5)
    == ([[1], [10], [100], [2], [20]], "(x / 10) % 10")
}

test "an input on which the offer has no value is added" {
  // The first offer is x / x.
  language = Language.parse("x\n5\n7", "", "/")
  puzzle = Puzzle.parse("1", "x=-3..3", language.names)
  expect draft(language, 3, puzzle, (_, _) => {}).bank.language.samples == [[5], [7], [0]]
}

test "an added sample stays, even if it puts the outputs out of reach" {
  expect set("x\n3\n12\n40", "x / 10 % 10", "x=0..999", 3) == ([[100]], none)
}
