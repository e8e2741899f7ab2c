// Looks behaviors up in a bank, reading only the pages of its file that it needs.
must only panic explicitly

import bytes
import ./expressions { Expression }
import ./formulas { Formula }
import ./languages { Invalid, Language }
import ./layout { Header, SavedPuzzle, Section, directory_pair_size, trailer_size, word_size }
import ./numbering { Code, Entry, EntryCount, Outline, Span, TooLarge }
import ./pages { BadFile }
import ./perfect_hash
import ./puzzles { Puzzle }
import ./rows { Hasher }

// The entries of one size. Leaves have no numbering, since a leaf's code is its position.
type Level { section: Section, span: Span, smaller_sizes: Size, codes: Outline? }

// A puzzle's bank is tried out before it's saved.
type Content = saved(pages.Reader) | unsaved(List<u8>)

fn Content.size(self) -> Size {
  match self {
    :saved(file) => file.size
    :unsaved(all) => all.size
  }
}

fn Content.read(self, start: Int, end: Int) -> List<u8> {
  claim if succeeds { result.size == end - start }

  match self {
    :saved(file) => file.read(start, end)
    :unsaved(all) => all.slice(start, end) else panic("a build's positions are in its content")
  }
}

pub type Bank {
  content: Content,
  pub readonly language: Language,
  pub readonly puzzle: Puzzle?,
  hasher: Hasher,
  spans: List<Span>,
  levels: List<Level>,
}
  claim @levels.size == @spans.size and numbering.are_in_order(@spans)
  claim every i, level in @levels {
    level.smaller_sizes == i and level.is_among(@spans, @language)
  }

spec fn Level.is_among(self, spans: [Span], language: Language) -> Bool {
  spans.get(@smaller_sizes) == @span
    and if @codes is some(codes) {
      codes.is_for(language.operators, spans[..@smaller_sizes])
    } else {
      @smaller_sizes == 0
    }
}

pub fn open(path: Path) -> Bank { read_header(:saved(pages.open(path))) }

// The bank that `open` would give, if these pieces were saved.
pub fn of_content(pieces: [List<u8>]) -> Bank { read_header(:unsaved(pieces.flatten())) }

fn read_header(take content: Content) -> Bank {
  header_end = content.size() - trailer_size
  header_start =
    Size.of(content.read(header_end, content.size()).load_le64(0)) else fail BadFile.damaged
  ending = content.read(header_start, header_end)
  var at = 0
  header = bytes.try_decode_at<Header>(ending, edit at) else fail BadFile.damaged
  if not header.language.has_clear_names() { fail BadFile.damaged }
  puzzle = if at < ending.size { read_puzzle(ending[at..], header.language) } else { none }
  spans = spans_of(header) catch TooLarge(_) { fail BadFile.damaged }
  levels = levels_of(header, spans) catch TooLarge(_) { fail BadFile.damaged }
  Bank {
    content,
    language: header.language,
    puzzle,
    hasher: Hasher.new(header.seed),
    spans,
    levels,
  }
}

fn read_puzzle(encoded: [u8], language: Language) -> Puzzle {
  saved = bytes.try_decode<SavedPuzzle>(encoded) else fail BadFile.damaged
  Puzzle.parse(saved.answer, saved.inputs, language.names) catch Invalid(_) { fail BadFile.damaged }
}

fn spans_of(header: Header) -> List<Span> {
  claim if succeeds { numbering.are_in_order(result) }

  var spans = List<Span>()
  spans.reserve_exact(header.sections.size)
  for section in header.sections {
    start = spans.last()?.end else 0
    spans.push(Span {
      start,
      end: EntryCount.of(start + section.entry_count) else fail TooLarge {},
    })
  }

  spans
}

fn levels_of(header: Header, spans: [Span]) -> List<Level> {
  require spans.size == header.sections.size
  claim if succeeds {
    result.size == spans.size and every i, level in result {
      level.smaller_sizes == i and level.is_among(spans, header.language)
    }
  }

  List.filled_by(spans.size, i => {
    codes = if i == 0 { none } else { Outline.new(header.language.operators, spans[..i]) }
    Level { section: header.sections[i], span: spans[i], smaller_sizes: i, codes }
  })
}

pub fn Bank.size_limit(self) -> Size { @levels.size }

// Whether the bank reaches every size that's smaller than this.
pub fn Bank.has_all_below(self, size: Size) -> Bool { size <= @size_limit() + 1 }

pub fn Bank.file_size(self) -> Int { pages.stored_size(@content.size()) }

// The number of behaviors of each size, starting with size 1.
pub fn Bank.counts(self) -> List<Size> { @levels.map(level => level.span.count()) }

// What the puzzle's answer gives on the samples, or none if this isn't a puzzle's bank.
pub fn Bank.puzzle_outputs(self) -> List<i32>? {
  claim if succeeds { (result is none) == (@puzzle is none) }
  claim if succeeds and result is some(outputs) and @puzzle is some(puzzle) {
    puzzle.answer.expression.gives(@language.samples, outputs)
  }

  puzzle = try @puzzle
  outputs = puzzle.answer.results(@language.samples) else fail BadFile.damaged
  outputs
}

// If this is a puzzle's bank, the expression is right on every input.
pub spec fn Bank.is_met_by(self, expression: Expression) -> Bool {
  if @puzzle is some(puzzle) { puzzle.is_met_by(expression) }
}

// From now on it acts as an ordinary bank of its samples.
pub fn Bank.forget_puzzle(edit self) { @puzzle = none }

// A puzzle's samples were strengthened until its offer was right on every input. That's checked
// again before the offer is used, so that no file can make a student's program wrong.
pub fn Bank.check_offer(self, offer: Formula) {
  claim succeeds == @is_met_by(offer.expression)

  if @puzzle is some(puzzle) and puzzle.first_miss(offer) is not none { fail BadFile.damaged }
}

// What the claims of "nothing shorter" assume of the build and its file. If a lookup tries the size
// of a smallest expression for some outputs, then the entry that it finds there gives them.
pub spec fn nothing_was_lost() -> Bool {
  every Bank.entry_for(bank, level, outputs, _) returned entry {
    size = level.smaller_sizes + 1
    if bank.language.has_nothing_below(size, outputs)
        and not bank.language.has_nothing_below(size + 1, outputs) {
      entry is some(formula) and formula.expression.gives(bank.language.samples, outputs)
    }
  }
}

// Returns a smallest expression that gives these outputs, or none if nothing up to the size limit
// does.
pub fn Bank.shortest(self, outputs: [i32]) -> Formula? {
  require outputs.size == @language.samples.size
  claim if succeeds and result is some(formula) { formula.gives(@language.samples, outputs) }
  claim if succeeds and result is some(formula) {
    @language.has(formula.expression) and formula.size() <= @size_limit()
  }

  claim if succeeds and nothing_was_lost() {
    @language.has_nothing_below(result?.size() else @size_limit() + 1, outputs)
  }

  fingerprint = @hasher.fingerprint(rows.pack(outputs))
  for i, level in @levels {
    invariant if nothing_was_lost() { @language.has_nothing_below(i + 1, outputs) }

    // A perfect hash has slots for strangers too, and only evaluating the entry can tell.
    formula = @entry_for(level, outputs, fingerprint) else continue
    if formula.gives(@language.samples, outputs) { return formula }
  }

  none
}

// The one entry of this level that could give the outputs.
fn Bank.entry_for(self, level: Level, outputs: [i32], fingerprint: u64) -> Formula? {
  proved require level.is_among(@spans, @language)
  proved require outputs.size > 0 and fingerprint == @hasher.fingerprint(rows.pack(outputs))

  @formula_at(level, try @find_slot(level.section, fingerprint))
}

fn Bank.find_slot(self, section: Section, fingerprint: u64) -> Size? {
  at = section.start + directory_pair_size * perfect_hash.part_of(fingerprint, section.part_count())
  pairs = @content.read(at, at + 2 * directory_pair_size).load_le32s(number => Int(number))
  [first_slot, first_word, end_slot, end_word] = pairs else panic("two pairs were read")
  if not first_slot <= end_slot <= section.entry_count { fail BadFile.damaged }

  words_start = section.words_start()
  words = @content.read(words_start + word_size * first_word, words_start + word_size * end_word)
    .load_le64s(word => word)
  first_slot + (try perfect_hash.slot_of(words, end_slot - first_slot, fingerprint))
}

fn Bank.formula(self, entry: Entry) -> Formula {
  claim if succeeds { @language.has(result.expression) }
  claim every i, span in @spans {
    if succeeds and span.has(entry) { result.expression.size() == i + 1 }
  }

  level = @levels.first_where(other => other.span.has(entry))
    else panic("a numbering only names entries of earlier levels")
  @formula_at(level, entry - level.span.start)
}

// A code can only name operands of smaller sizes, so this ends whatever the file holds.
fn Bank.formula_at(self, level: Level, slot: Size) -> Formula {
  proved require level.is_among(@spans, @language)
  claim if succeeds {
    @language.has(result.expression) and result.expression.size() == level.smaller_sizes + 1
  }

  codes = level.codes else {
    position = @read_code(level.section, slot, @language.leaf_count().bit_width())
    if position >= @language.leaf_count() { fail BadFile.damaged }
    return @language.leaf(position)
  }

  code = @read_code(level.section, slot, codes.code_bits())
  smaller = @spans.first_items(level.smaller_sizes)
  recipe = codes.recipe(@language.operators, smaller, code) else fail BadFile.damaged
  left = @formula(recipe.left)
  if recipe.operator.is_unary { return Formula.unary(recipe.operator, left) }
  right = @formula(recipe.right)

  // Entries of one size are in the hash's order, but a reader expects x + 1 and not 1 + x.
  if recipe.operator.commutes and right.reads_better_before(left) {
    return Formula.binary(recipe.operator, right, left)
  }

  Formula.binary(recipe.operator, left, right)
}

fn Bank.read_code(self, section: Section, slot: Size, code_bits: Int) -> Code {
  require 0 <= code_bits <= 56

  (start, first_bit) = (section.codes_start(), slot * code_bits)
  covering = @content.read(start + first_bit / 8, start + (first_bit + code_bits).ceil_div(8))
  Int((covering.load_le64_padded() >> (first_bit % 8)) & ((u64(1) << code_bits) - 1))
}
