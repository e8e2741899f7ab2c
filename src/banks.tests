import io
import splitmix
import system { FakeDisk }
import ./fixtures { bank_from, bank_of, content_of }
import ./model { Setting }
import ./plain
import ./search { Tuning }
import ./segments

with Fs, Disk, FileInfo, FileControl = FakeDisk.new()

const samples = "x y\n3 5\n-7 2\n12 0\n100 31"

fn is_in_language(formula: Formula, language: Language) -> Bool {
  formula.steps.all(step => match step {
    :variable(position) => position < language.names.size
    :constant(value) => language.constants.any(constant => constant == value)
    :apply(operator) => language.operators.has(operator)
  })
}

// The model goes one size further, to supply behaviors that the bank mustn't have.
fn check_against_model(language: Language, size_limit: Size) {
  bank = bank_of(language, size_limit)
  var count = 0
  for behavior, size in model.smallest_sizes(language, size_limit + 1) {
    found = bank.shortest(behavior)
    if size > size_limit {
      expect found is none
    } else {
      expect found is some(formula)
        and formula.size() == size
        and formula.results(language.samples) == behavior
        and is_in_language(formula, language)
      count += 1
    }
  }

  expect bank.counts().sum() == count
}

test "a bank has a smallest expression for just the model's behaviors" (setting: Setting) {
  check_against_model(setting.language(), 3)
}

test "every operator, up to size 5" { check_against_model(model.full_language(samples), 5) }

test "a level whose perfect hash has several parts" {
  language = model.full_language(samples)
  bank = bank_of(language, 7)
  expect bank.levels[6].section.part_count() > 1
  var checked = 0
  for behavior, size in model.smallest_sizes(language, 7) {
    checked += 1
    if checked % 20 == 0 { expect bank.shortest(behavior)?.size() == size }
  }

  expect bank.counts().sum() == checked
}

// The search is proved to find every behavior, and a lookup to be right if `nothing_was_lost`. This
// is what joins the two: each entry that the search kept comes back from the file.
test "a lookup finds every entry of a level that has several segments" {
  set_time_limit(120s)
  language = model.full_language(samples)
  tuning = Tuning { candidates_per_bucket: each(1, 2000), fewest_tasks: 0 }
  expect search.find_levels(language, 7, 0, tuning, (_, _) => {})[6].size > 1
  bank = bank_of(language, 7, tuning: tuning)
  for level in bank.levels {
    for slot in 0..level.span.count() {
      outputs = bank.formula_at(level, slot).results(language.samples) else panic("it has results")
      expect bank.find_slot(level.section, bank.hasher.fingerprint(rows.pack(outputs))) == slot
    }
  }
}

// No bank that a test can build has codes of more than about 30 bits.
test "a code of any width is read from any slot" (values: List<u64>, code_bits: segments.CodeBits) {
  codes = values.map(value => value & ((u64(1) << code_bits) - 1))
  var content = content_of(Language.parse("x\n1", "", ""), 1)
  ending = content.split_off(content.size - trailer_size)

  // The codes go after the bank's header, and a copy of that goes after them.
  header = content[Int(ending.load_le64(0))..].list()
  section = Section { start: content.size - 2 * directory_pair_size, entry_count: 0, word_count: 0 }
  plain.add_codes(edit content, codes, code_bits)
  bank = bank_from(concat([content, header, u64(content.size).le_bytes()]))
  for slot, code in codes { expect u64(bank.read_code(section, slot, code_bits)) == code }
}

test "a leaf that behaves like an earlier one isn't kept" {
  bank = bank_of(Language.parse("x y\n1 1", "1 2", ""), 2)
  expect bank.counts() == [2, 0]
  expect bank.shortest([1])?.text(bank.language.names) == "x"
}

test "a variable is written before a constant or a later variable" {
  bank = bank_of(Language.parse("x y\n10 300", "1", "+"), 3)
  texts = [11, 301, 310].map(output => bank.shortest([i32(output)])?.text(bank.language.names))
  expect texts == ["x + 1", "y + 1", "x + y"]
}

test "plain arithmetic wins a tie with a bit trick" {
  bank = bank_of(fixtures.lesson_language(), 7)
  names = bank.language.names

  // (~x * x) / -2 has the same size.
  expect bank.shortest([6, 78, 28, 0, 15, 820])?.text(names) == "(x * x + x) / 2"
  expect bank.shortest([34, 160, 98, 81, 40, 1609])?.text(names) == "x * x + y * y"
}

test "an answer is all arithmetic whenever one that short exists" {
  bank = bank_of(model.full_language(samples), 6)
  arithmetic = Language.parse(samples, "1 2", "+ - * / % neg")
  for behavior, size in model.smallest_sizes(arithmetic, 6) {
    expect bank.shortest(behavior) is some(answer)
      and (answer.size() < size or is_in_language(answer, arithmetic))
  }
}

test "the largest size limit works" {
  bank = bank_of(Language.parse("x\n1", "", "+"), layout.max_size)
  expect bank.shortest([128])?.size() == 255 and bank.shortest([129]) is none
}

test "after a collision, the build starts over and loses nothing" {
  var state: u64 = 0
  key = splitmix.next(edit state)
  language = Language.parse("x y\n{i32.wrap(key)} 0\n{i32.wrap(key >> 32)} 0\n1 2\n3 4", "", "+")
  check_against_model(language, 5)
  expect open("bank").hasher.fingerprint([rows.zeros]) == Hasher.new(1).fingerprint([rows.zeros])
}

test "a behavior takes under 3 bytes, and more samples don't change that" {
  language = model.full_language(each(samples, samples + "\n9 4".repeat(30)))
  count = bank_of(language, 7).counts().sum()
  expect io.read("bank").size < 3 * count
}

const first_format: [u8] = embed "../test/format-1.bank"

// A change to the fingerprint, the perfect hash or the numbering would make a saved bank miss
// behaviors that it has. Such a change needs new magic bytes, so that old banks are refused.
test "a bank that the first version saved still has every behavior" {
  Fs.files["bank"] = first_format
  bank = open("bank")
  for behavior, size in model.smallest_sizes(bank.language, bank.size_limit()) {
    expect bank.shortest(behavior)?.size() == size
  }
}

// The checksums are made to fit, so only the reader's own checks stand in the way.
test "forged content never causes a panic or a wrong answer" (changes: List<(u16, u8)>) {
  language = Language.parse("x y\n3 5\n-7 2", "1", "+ neg /")
  var content = content_of(language, 4)
  for (position, byte) in changes { content[Int(position) % content.size] = byte }
  bank = bank_from(content) catch BadFile(_) { return }
  if bank.language.samples.size != 2 { return }
  for outputs, _ in model.smallest_sizes(language, 4) {
    found = bank.shortest(outputs) catch BadFile(_) { continue }
    if found is some(formula) { expect formula.results(bank.language.samples) == outputs }
  }
}

// Such a bank would print `x - x` or `x - 1` for a formula that means something else.
test "a bank whose variables can't be told apart in text is refused" {
  language = Language {
    ..Language.parse("x y\n3 5", "", "-"),
    names: ["x", each("x", "1", "x + 1", "")],
  }

  expect bank_of(language, 3) fails BadFile.damaged
}

fn puzzle_content(language: Language, answer: Str, ranges: Str) -> List<u8> {
  content_of(language, 3, Puzzle.parse(answer, ranges, language.names))
}

test "a bank keeps its puzzle, in bytes that don't grow with the samples or the inputs" {
  language = model.full_language(each(samples, samples + "\n9 4".repeat(30)))
  content = puzzle_content(language, "- -x - (y - ((1)))", "y=1..100,x=-500..499")
  expect content.size - content_of(language, 3).size < 50

  bank = bank_from(content)
  expect bank.puzzle is some(puzzle)
    and puzzle.answer.text(language.names) == "-(-x) - (y - 1)"
    and puzzle.inputs.text(language.names) == "x=-500..499 y=1..100"
  expect bank.puzzle_outputs() is some(outputs) and outputs[..4] == [-1, -8, 13, 70]
  expect bank_of(language, 3).puzzle_outputs() is none
}

fn saved_outputs(content: [u8]) -> List<i32>? { bank_from(content).puzzle_outputs() }

test "a bank whose puzzle can't be used is refused" {
  var content = puzzle_content(model.full_language(samples), "x + y", "x=1..5 y=1..5")
  (good, bad) = each(("x + y", "x + z"), ("x + y", "x / y"), ("x=1..5", "x=6..5"))
  expect saved_outputs(content.replace(good, bad)) fails BadFile.damaged
}
