// Numbers every way to make an expression of one size from an operator and two earlier entries.
//
// Entries are numbered in order of size, and the operands' sizes have to add up, so a large operand
// goes with a small one. One code for the operator and both entry numbers therefore takes about
// half the bits that three separate fields would.
import ./candidate_numbers
import ./operators { Operator }

part proofs/numbering

pub const entry_bits = 30
pub const max_entries = 1 << entry_bits

// A code this small can be written at any bit position by one 8-byte store.
pub const max_codes = (1 << 56) - 1

pub type Entry = Int where 0 <= it < max_entries
pub type EntryCount = Int where 0 <= it <= max_entries
pub type Code = Int where 0 <= it <= max_codes

// There would be more entries or codes than a bank can number.
pub data TooLarge {}

// A unary operator has 0 for `right`.
pub data Recipe { operator: Operator, left: Entry, right: Entry }

// The entries of one size.
pub data Span { start: EntryCount, end: EntryCount } where start <= end

pub fn Span.count(self) -> EntryCount { @end - @start }

pub fn Span.has(self, entry: Int) -> Bool { @start <= entry < @end }

// So no entry is in two of them.
pub spec fn are_in_order(spans: [Span]) -> Bool {
  every j, later in spans {
    every i in 0..j { spans[i].end <= later.start }
  }
}

// Between them they have the first `count` entries, each once.
pub spec fn are_consecutive(spans: [Span], count: Int) -> Bool {
  spans.size > 0
    and are_in_order(spans)
    and spans[spans.size - 1].end == count
    and every i, span in spans {
      span.start == if i == 0 { 0 } else { spans[i - 1].end }
    }
}

// One operator, applied to every pair from two spans. Its codes are consecutive.
pub data Block { operator: Operator, lefts: Span, rights: Span, first: Code }

pub fn Block.end(self) -> Int { @first + @lefts.count() * @rights.count() }

pub fn Block.recipe(self, code: Code) -> Recipe {
  require @first <= code < @end()
  claim never panics
  claim result.operator == @operator and @lefts.has(result.left) and @rights.has(result.right)
  claim @code(result) == code

  (offset, columns) = (code - @first, @rights.count())
  Recipe {
    operator: @operator,
    left: @lefts.start + offset / columns,
    right: @rights.start + offset % columns,
  }
}

pub fn Block.code(self, recipe: Recipe) -> Int {
  @first + (recipe.left - @lefts.start) * @rights.count() + (recipe.right - @rights.start)
}

pub spec fn Block.has(self, recipe: Recipe) -> Bool {
  recipe.operator == @operator and @lefts.has(recipe.left) and @rights.has(recipe.right)
}

// What a code means. `spans` has the entries of each smaller size, starting with size 1. Codes go
// by operator, then by the span of the left operand, and then by the two entries.
pub spec fn encodes(operators: [Operator], spans: [Span], code: Int, recipe: Recipe) -> Bool {
  any i in 0..operators.size {
    any left in 0..spans.size {
      is_made_of(recipe, operators[i], spans, left)
        and code == code_for(recipe, operators, spans, i, left)
    }
  }
}

pub spec fn is_made_of(recipe: Recipe, operator: Operator, spans: [Span], left: Int) -> Bool {
  recipe.operator == operator
    and 0 <= left < spans.size
    and spans[left].has(recipe.left)
    and partners(operator, spans, left).has(recipe.right)
}

// The right operands that go with the left ones in `spans[left]`. The sizes have to add up, and a
// commuting operator has its larger operand on the left.
pub spec fn partners(operator: Operator, spans: [Span], left: Int) -> Span {
  if operator.is_unary {
    return Span { start: 0, end: if left == spans.size - 1 { 1 } else { 0 } }
  }

  right = spans.size - 2 - left
  is_tried = 0 <= right < spans.size and not (operator.commutes and left < right)
  if is_tried { spans[right] } else { Span { start: 0, end: 0 } }
}

pub spec fn code_for(
  recipe: Recipe,
  operators: [Operator],
  spans: [Span],
  i: Int,
  left: Int,
) -> Int {
  require 0 <= i < operators.size, 0 <= left < spans.size

  rights = partners(operators[i], spans, left)
  first_code(operators, spans, i, left)
    + (recipe.left - spans[left].start) * rights.count()
    + (recipe.right - rights.start)
}

spec fn first_code(operators: [Operator], spans: [Span], i: Int, left: Int) -> Int {
  require 0 <= i < operators.size

  code_count(operators[..i], spans) + codes_before(operators[i], spans, left)
}

pub spec fn code_count(operators: [Operator], spans: [Span]) -> Int {
  operators.sum(operator => codes_before(operator, spans, spans.size))
}

spec fn codes_before(operator: Operator, spans: [Span], left: Int) -> Int {
  claim result >= 0

  if left <= 0 {
    0
  } else {
    codes_before(operator, spans, left - 1) + codes_in(operator, spans, left - 1)
  }
}

spec fn codes_in(operator: Operator, spans: [Span], left: Int) -> Int {
  claim result >= 0

  if 0 <= left < spans.size {
    spans[left].count() * partners(operator, spans, left).count()
  } else {
    0
  }
}

// This is the block of `operators[i]` whose left operands are `spans[left]`.
pub spec fn Block.is_at(self, operators: [Operator], spans: [Span], i: Int, left: Int) -> Bool {
  0 <= i < operators.size
    and 0 <= left < spans.size
    and @operator == operators[i]
    and @lefts == spans[left]
    and @rights == partners(@operator, spans, left)
    and @first == first_code(operators, spans, i, left)
}

spec fn Block.is_among(self, operators: [Operator], spans: [Span]) -> Bool {
  any i in 0..operators.size {
    any left in 0..spans.size { @is_at(operators, spans, i, left) }
  }
}

pub spec fn Block.is_over(self, spans: [Span]) -> Bool {
  any left, lefts in spans {
    @lefts == lefts and @rights == partners(@operator, spans, left)
  }
}

pub type Numbering { pub readonly blocks: List<Block> = [], pub readonly count: Code = 0 }
  // The blocks have every code once, in order.
  claim every block in @blocks { block.first < block.end() <= @count }
  claim every i, block in @blocks {
    block.first == if i == 0 { 0 } else { @blocks[i - 1].end() }
  }
  claim every j, later in @blocks {
    every i in 0..j { @blocks[i].end() <= later.first }
  }
  claim @count == if @blocks.last() is some(block) { block.end() } else { 0 }

// It has just the blocks that it should, apart from empty ones.
pub spec fn Numbering.is_for(self, operators: [Operator], spans: [Span]) -> Bool {
  @count == code_count(operators, spans)
    and (every block in @blocks { block.is_among(operators, spans) })
    and every i in 0..operators.size {
      every left in 0..spans.size { @has_block(operators, spans, i, left) }
    }
}

spec fn Numbering.has_block(self, operators: [Operator], spans: [Span], i: Int, left: Int) -> Bool {
  require 0 <= i < operators.size

  codes_in(operators[i], spans, left) == 0
    or any block in @blocks { block.is_at(operators, spans, i, left) }
}

pub fn Numbering.new(operators: [Operator], spans: [Span]) -> Numbering {
  require spans.size > 0
  claim if succeeds { result.is_for(operators, spans) }

  var numbering = Numbering {}
  for i, operator in operators {
    invariant numbering.count == code_count(operators[..i], spans)

    invariant every done in 0..i {
      every left in 0..spans.size { numbering.has_block(operators, spans, done, left) }
    }

    for left, lefts in spans {
      invariant numbering.count == first_code(operators, spans, i, left)
      invariant every block in numbering.blocks { block.is_among(operators, spans) }

      invariant every done in 0..left { numbering.has_block(operators, spans, i, done) }

      right = spans.size - 2 - left
      if operator.is_unary {
        if right < 0 { numbering.add(operator, lefts, Span { start: 0, end: 1 }) }
      } else if right >= 0 and not (operator.commutes and left < right) {
        numbering.add(operator, lefts, spans[right])
      }

      prove numbering.has_block(operators, spans, i, left)
    }
  }

  numbering
}

fn Numbering.add(edit self, operator: Operator, lefts: Span, rights: Span) {
  block = Block { operator, lefts, rights, first: @count }
  if block.end() == @count { return }
  @count = Code.of(block.end()) else fail TooLarge {}
  @blocks.push(block)
}

// The number of bits that any code fits in.
pub fn Numbering.code_bits(self) -> Int { @count.bit_width() }

// Returns none if there's no such code.
pub fn Numbering.recipe(self, code: Code) -> Recipe? {
  claim never panics
  claim terminates
  claim (result is none) == (code >= @count)
  claim every block in @blocks {
    if block.first <= code < block.end() { result == block.recipe(code) }
  }

  (try @blocks.get(@block_of(code))).recipe(code)
}

// The recipe of the candidate that has this number.
pub spec fn Numbering.recipe_of(self, number: Int) -> Recipe? {
  opaque

  claim (result is not none) == (0 <= number < 2 * @count)

  if not 0 <= number < 2 * @count { return none }
  @recipe(Code(@code_in(number)))
}

pub spec fn Numbering.code_in(self, number: Int) -> Int {
  candidate_numbers.code_in(number, @count)
}

// The position of the block that has the code, or the number of blocks if none does.
pub fn Numbering.block_of(self, code: Code) -> Size {
  claim if code < @count {
    result < @blocks.size and @blocks[result].first <= code < @blocks[result].end()
  } else {
    result == @blocks.size
  }

  @blocks.partition_point(earlier => earlier.end() <= code)
}

// Gives what a Numbering does, without listing its blocks. A lookup only needs a few of them.
pub type Outline {
  pub readonly count: Code,
  // The number of codes that a binary operator has, if it doesn't commute and if it does.
  ordered_pairs: Int,
  unordered_pairs: Int,
}

pub spec fn Outline.is_for(self, operators: [Operator], spans: [Span]) -> Bool {
  spans.size > 0
    and @count == code_count(operators, spans)
    and @ordered_pairs == codes_before(:subtract, spans, spans.size)
    and @unordered_pairs == codes_before(:add, spans, spans.size)
}

pub fn Outline.new(operators: [Operator], spans: [Span]) -> Outline {
  require spans.size > 0
  claim if succeeds { result.is_for(operators, spans) }

  var outline = Outline { count: 0, ordered_pairs: 0, unordered_pairs: 0 }
  for left in 0..spans.size - 1 {
    invariant outline.ordered_pairs == codes_before(:subtract, spans, left)
    invariant outline.unordered_pairs == codes_before(:add, spans, left)

    right = spans.size - 2 - left
    pairs = spans[left].count() * spans[right].count()
    outline.ordered_pairs += pairs
    if left >= right { outline.unordered_pairs += pairs }
  }

  for i, operator in operators {
    invariant outline.count == code_count(operators[..i], spans)

    outline.count = Code.of(outline.count + outline.codes_of(operator, spans)) else fail TooLarge {}
  }

  outline
}

fn Outline.codes_of(self, operator: Operator, spans: [Span]) -> Int {
  proved require @ordered_pairs == codes_before(:subtract, spans, spans.size)
  proved require @unordered_pairs == codes_before(:add, spans, spans.size)
  claim result == codes_before(operator, spans, spans.size)

  if operator.is_unary { return spans[spans.size - 1].count() }
  if operator.commutes { @unordered_pairs } else { @ordered_pairs }
}

pub fn Outline.code_bits(self) -> Int { @count.bit_width() }

// Returns none if there's no such code.
pub fn Outline.recipe(self, operators: [Operator], spans: [Span], code: Code) -> Recipe? {
  proved require @is_for(operators, spans)
  claim if result is some(recipe) {
    encodes(operators, spans, code, recipe)
  } else {
    code >= @count
  }

  var first = 0
  for i, operator in operators {
    invariant first == code_count(operators[..i], spans) and first <= code

    end = first + @codes_of(operator, spans)
    if code < end { return block_with(code, operator, spans, first).recipe(code) }
    first = end
  }

  none
}

// The operator's codes start at `first`, and include `code`.
fn block_with(code: Code, operator: Operator, spans: [Span], first: Code) -> Block {
  proved require first <= code < first + codes_before(operator, spans, spans.size)
  claim result.operator == operator and result.first <= code < result.end()
  claim any left in 0..spans.size {
    result.lefts == spans[left]
      and result.rights == partners(operator, spans, left)
      and result.first == first + codes_before(operator, spans, left)
  }

  proof kinds_of_operator(operator, spans, spans.size - 1)
  if operator.is_unary {
    return Block {
      operator,
      lefts: spans[spans.size - 1],
      rights: Span { start: 0, end: 1 },
      first,
    }
  }

  var start = first
  first_left = if operator.commutes { (spans.size - 1) / 2 } else { 0 }
  for left in first_left..spans.size - 1 {
    invariant start == first + codes_before(operator, spans, left) and start <= code

    block = Block {
      operator,
      lefts: spans[left],
      rights: spans[spans.size - 2 - left],
      first: start,
    }

    if code < block.end() { return block }
    start = block.end()
  }

  panic("an operator's blocks have all its codes")
}
