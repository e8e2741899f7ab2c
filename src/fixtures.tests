// The banks and samples that the tests of several modules use.
import ./banks { Bank }
import ./builder
import ./languages { Language }
import ./model
import ./pages
import ./parser
import ./puzzles { Puzzle }
import ./search { Tuning }

// The variables of the lesson's language.
pub const names: List<Text> = ["x", "y"]

// It has every operator, and the first six samples of examples/samples.txt.
pub fn lesson_language() -> Language { model.full_language("x y\n3 5\n12 4\n7 7\n0 9\n-6 2\n40 3") }

pub fn outputs_of(text: Str, samples: [List<i32>]) -> List<i32> {
  parser.parse(text, names).results(samples) else panic("it has results")
}

// A bank's content, for a test that changes it before it's saved.
pub fn content_of(
  language: Language,
  size_limit: Size,
  puzzle: Puzzle? = none,
  tuning: Tuning = Tuning {},
) -> List<u8> {
  builder.build(language, size_limit, (_, _) => {}, tuning, puzzle).flatten()
}

// Saves the content in the file "bank" and opens that, so the test has to provide a disk.
pub fn bank_from(content: [u8]) -> Bank {
  pages.save("bank", [content])
  banks.open("bank")
}

pub fn bank_of(
  language: Language,
  size_limit: Size,
  puzzle: Puzzle? = none,
  tuning: Tuning = Tuning {},
) -> Bank {
  bank_from(content_of(language, size_limit, puzzle, tuning))
}
