// What the commands print. Whatever says that an expression gives some results also says that this
// is only known for the samples.
import ./attempts
import ./banks { Bank }
import ./formulas { Formula }
import ./grammar
import ./hints { Help }
import ./languages { Language }
import ./operators { Operator }
import ./pieces { Lead, Piece }
import ./shortening { Review }

pub fn level_line(size: Size, count: Size) -> Text { "size {size}: {behaviors(count)}" }

pub fn summary(bank: Bank) -> Text {
  (count, size) = (bank.counts().sum(), bank.file_size())
  each_takes = (F64(size) / F64(count)).to_fixed(2)
  "{behaviors(count)} up to size {bank.size_limit()}, in {size.with_commas()} bytes ({each_takes} each)"
}

pub fn description(bank: Bank) -> Text {
  language = bank.language
  var lines = List<Text>()
  if bank.puzzle is some(puzzle) and bank.puzzle_outputs() is some(outputs) {
    lines.push("answer: {written(puzzle.answer, language.names)}")
    lines.push("inputs: {puzzle.inputs.text(language.names)}")
    lines.push("outputs: {outputs.map(output => "{output}").join(",")}")
  }

  lines.push("variables: {language.names.join(" ")}")
  lines.push("constants: {language.constants.map(constant => "{constant}").join(" ")}")
  lines.push("operators: {languages.list_of(language.operators)}")
  for i, sample in language.samples {
    lines.push("sample {i + 1}: {language.describe_sample(sample)}")
  }

  for i, count in bank.counts() { lines.push(level_line(i + 1, count)) }
  lines.push(summary(bank))
  lines.join("\n")
}

// The samples after the first `given_count` were added.
pub fn sample_lines(language: Language, outputs: [i32], given_count: Size) -> Text {
  List
    .filled_by(outputs.size, i => {
      mark = if i < given_count { "" } else { "   (added)" }
      "{language.describe_sample(language.samples[i])} gives {outputs[i]}{mark}"
    })
    .join("\n")
}

pub fn solution(bank: Bank, answer: Formula) -> Text {
  claim result.starts_with(sized(bank, answer))

  "{sized(bank, answer)}\n{nothing_shorter(bank, "these outputs")}\n{caveat(bank)}"
}

pub fn out_of_reach(bank: Bank) -> Text { nothing_up_to_limit(bank, "these outputs") }

pub fn help(bank: Bank, chosen: Help) -> Text {
  claim if chosen is :review(attempt, verdict) { result == review(bank, attempt, verdict) }
  claim if chosen is :lead(found) { result == lead(bank, found) }
  claim if chosen is :teachers_piece(piece) { result == teachers_piece(bank, piece) }
  claim if chosen is :out_of_reach { result == out_of_reach(bank) }

  match chosen {
    :review(attempt, verdict) => review(bank, attempt, verdict)
    :lead(found) => lead(bank, found)
    :teachers_piece(piece) => teachers_piece(bank, piece)
    :out_of_reach => out_of_reach(bank)
  }
}

fn review(bank: Bank, attempt: Formula, verdict: Review) -> Text {
  claim if verdict is :shorter(offer) {
    result.contains("this is shorter:\n  {sized(bank, offer)}\n")
  }

  claim if verdict is :shorter_part(part, replacement) {
    result.contains("  {sized(bank, part)}\ncan be written as:\n  {to_paste(bank, replacement)}\n")
  }

  size = attempt.size()
  ruled_out = "Your attempt has size {size}. "
    + if bank.has_all_below(size) {
      "Nothing shorter in the bank's language gives the same results."
    } else {
      nothing_up_to_limit(bank, "the same results")
    }

  match verdict {
    :shorter(offer) =>
      "Your attempt has size {size}, and this is shorter:\n  {sized(bank, offer)}\n"
        + "{nothing_shorter(bank, "the same results")}\n{caveat(bank)}"
    :already_shortest => ruled_out
    :shorter_part(part, replacement) => {
      rewrite = "  {sized(bank, part)}\ncan be written as:\n  {to_paste(bank, replacement)}\n"
      "{ruled_out}\nBut this part of it:\n{rewrite}"
        + "{nothing_shorter(bank, "the part's results")}\n{caveat(bank)}"
    }
    :beyond_bank => "{ruled_out}\nA larger bank might have something shorter than yours."
  }
}

pub fn correct(bank: Bank) -> Text { "Your attempt gives the outputs on {the_samples(bank)}." }

pub fn mismatch(language: Language, attempt: Formula, sample: [i32], wanted: i32) -> Text {
  outcome = match attempt.evaluate(sample) {
    some(value) => "gives {value}"
    none => "divides by zero or shifts out of range"
  }

  "For {language.describe_sample(sample)}, your attempt {outcome}, but the output is {wanted}."
}

fn lead(bank: Bank, found: Lead) -> Text {
  claim if found.piece is :part(part) {
    result.contains("piece of it:\n  {written(part, bank.language.names)}\n")
  }

  "A shortest answer for {the_samples(bank)} has size {found.answer.size()}. "
    + piece_lines(bank.language, found.piece, "a piece of it", "the blank")
}

fn teachers_piece(bank: Bank, piece: Piece) -> Text {
  claim result.starts_with("{out_of_reach(bank)}\n")

  // The results that are listed are the piece's own.
  claim if piece is :part(part) {
    part.results(bank.language.samples) is some(results)
      and part.expression.gives(bank.language.samples, results)
      and result.ends_with(
        "\n  {written(part, bank.language.names)}\nThat piece gives {listed(results)}."
      )
  }

  "{out_of_reach(bank)}\n" + piece_lines(
    bank.language,
    piece,
    "a piece of the teacher's formula",
    "the blank from the teacher's formula",
  )
}

fn piece_lines(language: Language, piece: Piece, a_piece: Str, the_blank: Str) -> Text {
  match piece {
    :part(part) => {
      results = part.results(language.samples) else panic("an answer has results in every part")
      "Here's {a_piece}:\n  {written(part, language.names)}\n"
        + "That piece gives {listed(results)}."
    }
    :last_step(operator, left) => {
      blank = Formula.variable(language.names.size)
      outline = match left {
        some(operand) => Formula.binary(operator, operand, blank)
        none => Formula.unary(operator, blank)
      }

      "Fill in {the_blank}:\n  {outline.text(language.names + ["?"])}"
    }
    :leaf => "One variable or constant is enough."
  }
}

fn listed(results: [i32]) -> Text { results.map(value => "{value}").join(", ") }

fn nothing_up_to_limit(bank: Bank, results: Str) -> Text {
  "Nothing of size {bank.size_limit()} or less in the bank's language gives {results}."
}

fn caveat(bank: Bank) -> Str {
  if bank.puzzle is not none { return "Other inputs may give other results." }
  "Other inputs weren't tried, and may give other results."
}

fn nothing_shorter(bank: Bank, results: Str) -> Text {
  "It gives {results} on {the_samples(bank)}, and nothing shorter in the bank's language does."
}

fn the_samples(bank: Bank) -> Text {
  "the {bank.language.samples.size.with_noun("sample", "samples")}"
}

fn sized(bank: Bank, formula: Formula) -> Text {
  claim result == "{written(formula, bank.language.names)}   (size {formula.expression.size()})"

  "{written(formula, bank.language.names)}   (size {formula.size()})"
}

fn to_paste(bank: Bank, replacement: Formula) -> Text {
  claim result
    == "{self_contained(replacement, bank.language.names)}   (size {replacement.expression.size()})"

  "{self_contained(replacement, bank.language.names)}   (size {replacement.size()})"
}

// The text has parentheses unless it's one variable or number.
fn self_contained(formula: Formula, names: [Text]) -> Text {
  // Whatever operator is beside it, it's still read as one operand, which is this formula.
  claim every outer: Operator {
    grammar.spells(result.bytes, formula.expression, names, grammar.tightness(outer) + 1)
  }

  claim attempts.parse(result, names).steps == formula.steps

  text = formula.text(names)
  checked(if formula.size() == 1 { text } else { "({text})" }, formula, names)
}

fn written(formula: Formula, names: [Text]) -> Text {
  claim grammar.spells(result.bytes, formula.expression, names, 0)
  claim attempts.parse(result, names).steps == formula.steps

  checked(formula.text(names), formula, names)
}

// A student may copy the text into an attempt, so it's read back before it's shown.
fn checked(take text: Text, formula: Formula, names: [Text]) -> Text {
  read_back = attempts.parse(text, names) catch _ { panic("a formula's text can be read") }
  if read_back.steps != formula.steps { panic("a formula's text reads back as that formula") }
  text
}

fn behaviors(count: Size) -> Text {
  "{count.with_commas()} {if count == 1 { "behavior" } else { "behaviors" }}"
}
