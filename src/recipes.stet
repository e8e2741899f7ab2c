// Recipes packed into one number each, and a quick way to make them from codes.
import ./numbering { Block, Code, Entry, EntryCount, Numbering, Recipe, entry_bits }
import ./operators { Operator }

pub type Packed = u64

const entry_mask = (u64(1) << entry_bits) - 1

pub inline fn pack(operator: Operator, left: Entry, right: Entry) -> Packed {
  claim result == pack_of(operator, left, right)
  claim operator_number(result) == Int(operator)
    and left_of(result) == left
    and right_of(result) == right

  (u64(Int(operator)) << (2 * entry_bits)) | (u64(left) << entry_bits) | u64(right)
}

spec fn pack_of(operator: Operator, left: Int, right: Int) -> Int {
  (Int(operator) << (2 * entry_bits)) + (left << entry_bits) + right
}

proof fn fields_read_back(packed: Packed, operator: Operator, left: Entry, right: Entry) {
  require packed == pack_of(operator, left, right)
  claim unpacked(packed) == Recipe { operator, left, right }
}

// An entry behaves as `entry | entry` does.
pub inline fn itself(entry: Entry) -> Packed { pack(:bit_or, entry, entry) }

pub inline fn operator_number(recipe: Packed) -> Int { Int(recipe >> (2 * entry_bits)) }

pub inline fn left_of(recipe: Packed) -> Entry { Int((recipe >> entry_bits) & entry_mask) }

pub inline fn right_of(recipe: Packed) -> Entry { Int(recipe & entry_mask) }

pub spec fn unpacked(packed: Packed) -> Recipe {
  operator = Operator.all.get(operator_number(packed)) else :add
  Recipe { operator, left: left_of(packed), right: right_of(packed) }
}

// Does what Block.recipe does, with a multiplication in place of its division.
pub type Decoder {
  pub readonly block: ProofOnly<Block>,
  first: Packed,
  columns: EntryCount,
  reciprocal: u64,
}
  claim @first == pack_of(@block.operator, @block.lefts.start, @block.rights.start)
    and @columns == @block.rights.count()
  claim @columns > 0 and @reciprocal == u64.max_value() / @columns

pub proof fn decoder_agrees_with_block(block: Block, code: Code) {
  require block.first <= code < block.end() <= numbering.max_codes
  claim if Decoder.new(block).recipe(code - block.first) returns packed {
    unpacked(packed) == block.recipe(code)
  }

  if Decoder.new(block).recipe(code - block.first) returns packed {
    numbering.block_has_its_recipes(block, unpacked(packed))
  }
}

pub fn Decoder.new(block: Block) -> Decoder {
  claim result.block == block

  Decoder {
    block: proof_only(block),
    first: pack(block.operator, block.lefts.start, block.rights.start),
    columns: block.rights.count(),
    reciprocal: u64.max_value() / u64(block.rights.count()),
  }
}

// `offset` is a code less the block's first.
pub inline fn Decoder.recipe(self, offset: Code) -> Packed {
  claim if @block.first + offset < @block.end() {
    @block.has(unpacked(result)) and @block.code(unpacked(result)) == @block.first + offset
  }

  // This quotient is right, except that in a vast block it may be one too small.
  var left = Int(u64(offset + 1).mul_high(@reciprocal))
  proof estimate_is_close(offset, @columns, @reciprocal, left)
  if offset - left * @columns >= @columns { left += 1 }

  packed = @first + u64(offset + left * ((1 << entry_bits) - @columns))
  proof if @block.first + offset < @block.end() {
    fields_read_back(
      packed,
      @block.operator,
      @block.lefts.start + left,
      @block.rights.start + offset % @columns,
    )
  }

  packed
}

proof fn estimate_is_close(offset: Code, columns: EntryCount, reciprocal: u64, estimate: Int) {
  require columns > 0, reciprocal == u64.max_value() / columns
  require estimate == ((offset + 1) * reciprocal) >> 64
  claim estimate * columns <= offset < (estimate + 2) * columns
}

// Does what Numbering.block_of does, for codes that come in no order.
pub type BlockFinder { shift: Int where 0 <= it < 64, first_blocks: List<Size>, ends: List<Int> }

pub spec fn BlockFinder.is_for(self, numbering: Numbering) -> Bool {
  @ends == numbering.blocks.map(block => block.end()) and every cell, first in @first_blocks {
    first < numbering.blocks.size and numbering.blocks[first].first <= cell << @shift
  }
}

pub fn BlockFinder.new(numbering: Numbering) -> BlockFinder {
  claim result.is_for(numbering)

  // With this many cells, few of them have more than one block.
  shift = (numbering.count / (16 * numbering.blocks.size + 1)).bit_width()
  BlockFinder {
    shift,
    first_blocks: List.filled_by(
      numbering.count.ceil_div(1 << shift),
      cell => numbering.block_of(cell << shift),
    ),
    ends: numbering.blocks.map(block => block.end()),
  }
}

pub inline fn BlockFinder.block_of(self, code: Code) -> Size {
  claim every numbering: Numbering {
    if @is_for(numbering) { result == numbering.block_of(code) }
  }

  var block = @first_blocks[code >> @shift]
  while @ends[block] <= code { block += 1 }
  block
}
