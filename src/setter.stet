// Sets a puzzle, adding samples until the bank's offer for it is right on all of its inputs.
import ./banks { Bank }
import ./builder
import ./languages { Language }
import ./layout { SizeLimit }
import ./puzzles { Puzzle }

// A bank that hasn't been saved yet, the content to save, and the puzzle's outputs on its samples.
pub data Draft { bank: Bank, content: List<List<u8>>, outputs: List<i32> }

// Only the last bank may replace the teacher's file, so they're all kept in memory. An offer is
// right on every sample, so no input is added twice, and this ends.
pub fn draft(
  take language: Language,
  size_limit: SizeLimit,
  puzzle: Puzzle,
  on_level: fn(Size, Size),
) -> Draft {
  claim if succeeds {
    puzzle.answer.expression.has_behavior((old language).samples)
      and puzzle.is_met_by(puzzle.answer.expression)
  }

  puzzle.check_values(language)
  loop {
    content = builder.build(language, size_limit, on_level, puzzle: puzzle)
    bank = banks.of_content(content)
    outputs = bank.puzzle_outputs() else panic("it was built with a puzzle")
    if bank.shortest(outputs) is some(offer) and puzzle.first_miss(offer) is some(input) {
      // allow(slow-guard): the build that follows does far more for each sample.
      language.samples.push(input)
    } else {
      return Draft { bank, content, outputs }
    }
  }
}
