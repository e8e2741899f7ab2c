part of numbering

// The lookup's way of reading a code gives what the build's does.
pub proof fn lookup_agrees_with_build(operators: [Operator], spans: [Span], code: Code) {
  require spans.size > 0
  claim if Numbering.new(operators, spans) returns numbering
      and Outline.new(operators, spans) returns outline {
    outline.count == numbering.count
      and outline.recipe(operators, spans, code) == numbering.recipe(code)
  }

  if Numbering.new(operators, spans) returns numbering
      and Outline.new(operators, spans) returns outline {
    if outline.recipe(operators, spans, code) is some(recipe) {
      code_gives_recipe(numbering, operators, spans, code, recipe)
    }
  }
}

// So no recipe of the size is without a code.
pub proof fn code_gives_recipe(
  numbering: Numbering,
  operators: [Operator],
  spans: [Span],
  code: Int,
  recipe: Recipe,
) {
  require numbering.is_for(operators, spans), encodes(operators, spans, code, recipe)
  claim 0 <= code < numbering.count and numbering.recipe(Code(code)) == recipe

  prove every i in 0..operators.size {
    every left in 0..spans.size {
      if is_made_of(recipe, operators[i], spans, left)
          and code == code_for(recipe, operators, spans, i, left) {
        0 <= code < numbering.count and numbering.recipe(Code(code)) == recipe
      }
    }
  } by {
    code_is_in_its_block(numbering, operators, spans, i, left, recipe)
  }
}

proof fn code_is_in_its_block(
  numbering: Numbering,
  operators: [Operator],
  spans: [Span],
  i: Int,
  left: Int,
  recipe: Recipe,
) {
  require numbering.is_for(operators, spans), 0 <= i < operators.size, 0 <= left < spans.size

  spec code = code_for(recipe, operators, spans, i, left)
  claim if is_made_of(recipe, operators[i], spans, left) {
    0 <= code < numbering.count and numbering.recipe(Code(code)) == recipe
  }

  if not is_made_of(recipe, operators[i], spans, left) { return }
  prove codes_in(operators[i], spans, left) > 0
  prove numbering.has_block(operators, spans, i, left)
  if numbering.blocks.first_where(block => block.is_at(operators, spans, i, left)) is some(block) {
    block_has_its_recipes(block, recipe)
  }
}

pub proof fn block_has_its_recipes(block: Block, recipe: Recipe) {
  require recipe.operator == block.operator,
    block.lefts.has(recipe.left),
    block.rights.has(recipe.right)
  require block.end() <= max_codes
  claim block.first <= block.code(recipe) < block.end()
    and block.recipe(Code(block.code(recipe))) == recipe
}

// An operator's count of codes only depends on whether it's unary, and whether it commutes.
proof fn kinds_of_operator(operator: Operator, spans: [Span], left: Int) {
  spec count = codes_before(operator, spans, left)
  claim if operator.is_unary and left < spans.size { count == 0 }
  claim if operator.commutes and left <= (spans.size - 1) / 2 { count == 0 }
  claim if not operator.is_unary {
    count == codes_before(if operator.commutes { :add } else { :subtract }, spans, left)
  }

  if left > 0 { kinds_of_operator(operator, spans, left - 1) }
}

pub proof fn some_span_has(spans: [Span], count: Int, entry: Int) {
  require are_consecutive(spans, count), 0 <= entry < count
  claim any span in spans { span.has(entry) }
}

pub proof fn numbers_give_recipe(numbering: Numbering, block: Block, recipe: Recipe) {
  require numbering.blocks.has(block), block.has(recipe)
  claim block.first <= block.code(recipe) < block.end()
  claim numbering.recipe_of(block.code(recipe)) == recipe
  claim numbering.recipe_of(numbering.count + block.code(recipe)) == recipe

  block_has_its_recipes(block, recipe)
}

pub proof fn codes_give_the_same_recipes(numbering: Numbering) {
  claim every number in 0..2 * numbering.count {
    numbering.recipe_of(numbering.code_in(number)) == numbering.recipe_of(number)
  }
}

pub proof fn recipe_is_encoded(
  numbering: Numbering,
  operators: [Operator],
  spans: [Span],
  code: Int,
) {
  require numbering.is_for(operators, spans), 0 <= code < numbering.count
  claim numbering.recipe_of(code) is some(recipe) and encodes(operators, spans, code, recipe)

  block = numbering.blocks[numbering.block_of(Code(code))]
  prove numbering.recipe_of(code) == block.recipe(Code(code))
}

pub proof fn recipe_has_a_block(
  numbering: Numbering,
  operators: [Operator],
  spans: [Span],
  recipe: Recipe,
  left: Int,
) {
  require numbering.is_for(operators, spans),
    operators.has(recipe.operator),
    is_made_of(recipe, recipe.operator, spans, left)
  claim any block in numbering.blocks { block.has(recipe) and block.lefts == spans[left] }

  if operators.find(recipe.operator) is some(i) {
    prove codes_in(operators[i], spans, left) > 0 and numbering.has_block(operators, spans, i, left)
  }
}
