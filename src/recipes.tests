import ./numbering { Span }

type Count = Int where 1 <= it <= 1 << 28

test "a decoder gives the block's recipes" (
  operator: Operator,
  lefts: Count,
  rights: Count,
  at: u64,
) {
  if lefts * rights > numbering.max_codes { return }
  block = Block {
    operator,
    lefts: Span { start: 7, end: 7 + lefts },
    rights: Span { start: numbering.max_entries - rights, end: numbering.max_entries },
    first: 0,
  }

  code = Int(at % u64(block.end()))
  for near in [0, code, code - code % rights, code - code % rights + rights - 1, block.end() - 1] {
    (packed, recipe) = (Decoder.new(block).recipe(near), block.recipe(near))
    expect operator_number(packed) == Int(operator)
    expect left_of(packed) == recipe.left and right_of(packed) == recipe.right
  }
}

test "a finder gives each code's block" {
  spans = [
    Span { start: 0, end: 3 },
    Span { start: 3, end: 3 },
    Span { start: 3, end: 9 },
    Span { start: 9, end: 900 },
    Span { start: 900, end: 901 },
  ]
  codes = Numbering.new(Operator.all, spans[..each(1..=5)])
  finder = BlockFinder.new(codes)
  for code in 0..codes.count { expect finder.block_of(code) == codes.block_of(code) }
}
