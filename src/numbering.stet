// Numbers every way to make an expression of one size from an operator and two earlier entries.
//
// Entries are numbered in order of size, and the operands' sizes have to add up, so a large operand
// goes with a small one. One code for the operator and both entry numbers therefore takes about
// half the bits that three separate fields would.
import ./operators { Operator }

pub const entry_bits = 30
pub const max_entries = 1 << entry_bits

// A code this small can be written at any bit position by one 8-byte store.
pub const max_codes = (1 << 56) - 1

pub type Entry = Int where 0 <= it < max_entries
pub type EntryCount = Int where 0 <= it <= max_entries
pub type Code = Int where 0 <= it <= max_codes

// There would be more entries or codes than a bank can number.
pub data TooLarge {}

// A unary operator has 0 for `right`.
pub data Recipe { operator: Operator, left: Entry, right: Entry }

// The entries of one size.
pub data Span { start: EntryCount, end: EntryCount } where start <= end

pub fn Span.count(self) -> EntryCount { @end - @start }

pub fn Span.has(self, entry: Int) -> Bool { @start <= entry < @end }

// One operator, applied to every pair from two spans. Its codes are consecutive.
pub data Block { operator: Operator, lefts: Span, rights: Span, first: Code }

pub fn Block.end(self) -> Int { @first + @lefts.count() * @rights.count() }

pub fn Block.recipe(self, code: Code) -> Recipe {
  require @first <= code < @end()
  claim result.operator == @operator and @lefts.has(result.left) and @rights.has(result.right)
  claim @code(result) == code

  (offset, columns) = (code - @first, @rights.count())
  Recipe {
    operator: @operator,
    left: @lefts.start + offset / columns,
    right: @rights.start + offset % columns,
  }
}

pub fn Block.code(self, recipe: Recipe) -> Int {
  @first + (recipe.left - @lefts.start) * @rights.count() + (recipe.right - @rights.start)
}

pub type Numbering {
  pub readonly blocks: List<Block> = [],
  pub readonly count: Code = 0,
  // Where each operator's blocks are, by its position in Operator.all.
  by_operator: List<(Size, Size)> = List.filled(Operator.all.size, (0, 0)),
}

// `spans` has the entries of each smaller size, starting with size 1.
pub fn Numbering.new(operators: [Operator], spans: [Span]) -> Numbering {
  require spans.size > 0

  var numbering = Numbering {}
  size = spans.size + 1
  for operator in operators {
    first_block = numbering.blocks.size
    if operator.is_unary {
      numbering.add(operator, spans[size - 2], Span { start: 0, end: 1 })
    } else {
      for left_size in 1..size - 1 {
        right_size = size - 1 - left_size
        if operator.commutes and left_size < right_size { continue }
        numbering.add(operator, spans[left_size - 1], spans[right_size - 1])
      }
    }

    numbering.by_operator[Int(operator)] = (first_block, numbering.blocks.size)
  }

  numbering
}

fn Numbering.add(edit self, operator: Operator, lefts: Span, rights: Span) {
  block = Block { operator, lefts, rights, first: @count }
  if block.end() == @count { return }
  @count = Code.of(block.end()) else fail TooLarge {}
  @blocks.push(block)
}

// The number of bits that any code fits in.
pub fn Numbering.code_bits(self) -> Int { @count.bit_width() }

// Returns none if there's no such code.
pub fn Numbering.recipe(self, code: Code) -> Recipe? {
  (try @blocks.get(@block_of(code))).recipe(code)
}

// The position of the block that has the code, or the number of blocks if none does.
pub fn Numbering.block_of(self, code: Code) -> Size {
  @blocks.partition_point(earlier => earlier.end() <= code)
}

// The recipe has to be one of this numbering's.
pub fn Numbering.code(self, recipe: Recipe) -> Code {
  (first, end) = @by_operator[Int(recipe.operator)]
  var at = first
  for block in @blocks[first..end] { at += Int(block.lefts.end <= recipe.left) }
  @blocks[at].code(recipe)
}
