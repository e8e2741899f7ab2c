// Numbers every way to make an expression of one size from an operator and two earlier entries.
//
// Entries are numbered in order of size, and the operands' sizes have to add up, so a large operand
// goes with a small one. One code for the operator and both entry numbers therefore takes about
// half the bits that three separate fields would.
import ./operators { Operator }

pub const entry_bits = 30
pub const max_entries = 1 << entry_bits

// A code this small can be written at any bit position by one 8-byte store.
pub const max_codes = (1 << 56) - 1

pub type Entry = Int where 0 <= it < max_entries
pub type EntryCount = Int where 0 <= it <= max_entries
pub type Code = Int where 0 <= it <= max_codes

// There would be more entries or codes than a bank can number.
pub data TooLarge {}

// A unary operator has 0 for `right`.
pub data Recipe { operator: Operator, left: Entry, right: Entry }

// The entries of one size.
pub data Span { start: EntryCount, end: EntryCount } where start <= end

pub fn Span.count(self) -> EntryCount { @end - @start }

pub fn Span.has(self, entry: Int) -> Bool { @start <= entry < @end }

// One operator, applied to every pair from two spans. Its codes are consecutive.
pub data Block { operator: Operator, lefts: Span, rights: Span, first: Code }

pub fn Block.end(self) -> Int { @first + @lefts.count() * @rights.count() }

pub fn Block.recipe(self, code: Code) -> Recipe {
  require @first <= code < @end()
  claim result.operator == @operator and @lefts.has(result.left) and @rights.has(result.right)
  claim @code(result) == code

  (offset, columns) = (code - @first, @rights.count())
  Recipe {
    operator: @operator,
    left: @lefts.start + offset / columns,
    right: @rights.start + offset % columns,
  }
}

pub fn Block.code(self, recipe: Recipe) -> Int {
  @first + (recipe.left - @lefts.start) * @rights.count() + (recipe.right - @rights.start)
}

pub type Numbering { pub readonly blocks: List<Block> = [], pub readonly count: Code = 0 }

// `spans` has the entries of each smaller size, starting with size 1.
pub fn Numbering.new(operators: [Operator], spans: [Span]) -> Numbering {
  require spans.size > 0

  var numbering = Numbering {}
  size = spans.size + 1
  for operator in operators {
    if operator.is_unary {
      numbering.add(operator, spans[size - 2], Span { start: 0, end: 1 })
    } else {
      for left_size in 1..size - 1 {
        right_size = size - 1 - left_size
        if operator.commutes and left_size < right_size { continue }
        numbering.add(operator, spans[left_size - 1], spans[right_size - 1])
      }
    }
  }

  numbering
}

fn Numbering.add(edit self, operator: Operator, lefts: Span, rights: Span) {
  block = Block { operator, lefts, rights, first: @count }
  if block.end() == @count { return }
  @count = Code.of(block.end()) else fail TooLarge {}
  @blocks.push(block)
}

// The number of bits that any code fits in.
pub fn Numbering.code_bits(self) -> Int { @count.bit_width() }

// Returns none if there's no such code.
pub fn Numbering.recipe(self, code: Code) -> Recipe? {
  (try @blocks.get(@block_of(code))).recipe(code)
}

// The position of the block that has the code, or the number of blocks if none does.
pub fn Numbering.block_of(self, code: Code) -> Size {
  @blocks.partition_point(earlier => earlier.end() <= code)
}

// Gives what a Numbering does, without listing its blocks. A lookup only needs a few of them.
pub type Outline {
  pub readonly count: Code,
  // The number of codes that a binary operator has, if it doesn't commute and if it does.
  ordered_pairs: Int,
  unordered_pairs: Int,
}

// `spans` is as for Numbering.new.
pub fn Outline.new(operators: [Operator], spans: [Span]) -> Outline {
  require spans.size > 0

  var outline = Outline { count: 0, ordered_pairs: 0, unordered_pairs: 0 }
  for left in 0..spans.size - 1 {
    right = spans.size - 2 - left
    pairs = spans[left].count() * spans[right].count()
    outline.ordered_pairs += pairs
    if left >= right { outline.unordered_pairs += pairs }
  }

  for operator in operators {
    outline.count = Code.of(outline.count + outline.codes_of(operator, spans)) else fail TooLarge {}
  }

  outline
}

fn Outline.codes_of(self, operator: Operator, spans: [Span]) -> Int {
  if operator.is_unary { return spans[spans.size - 1].count() }
  if operator.commutes { @unordered_pairs } else { @ordered_pairs }
}

pub fn Outline.code_bits(self) -> Int { @count.bit_width() }

// Takes the operators and spans that it was made from. Returns none if there's no such code.
pub fn Outline.recipe(self, operators: [Operator], spans: [Span], code: Code) -> Recipe? {
  var first = 0
  for operator in operators {
    end = first + @codes_of(operator, spans)
    if code < end { return block_with(code, operator, spans, first).recipe(code) }
    first = end
  }

  none
}

// The operator's codes start at `first`, and include `code`.
fn block_with(code: Code, operator: Operator, spans: [Span], first: Code) -> Block {
  if operator.is_unary {
    return Block {
      operator,
      lefts: spans[spans.size - 1],
      rights: Span { start: 0, end: 1 },
      first,
    }
  }

  var start = first
  first_left = if operator.commutes { (spans.size - 1) / 2 } else { 0 }
  for left in first_left..spans.size - 1 {
    block = Block {
      operator,
      lefts: spans[left],
      rights: spans[spans.size - 2 - left],
      first: start,
    }

    if code < block.end() { return block }
    start = block.end()
  }

  panic("an operator's blocks have all its codes")
}
