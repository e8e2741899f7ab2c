// Ties the rows and codes that the search works with to the expressions that they stand for.
part of search

import ../recipes

spec fn sample_in(samples: [Sample], row: Int, lane: Int) -> [i32] {
  position = rows.lanes * row + lane
  samples.get(if position < samples.size { position } else { 0 }) else []
}

// Each lane has the expression's result on that lane's sample.
spec fn holds(behavior: [Row], expression: Expression, samples: [Sample]) -> Bool {
  behavior.size == samples.size.ceil_div(rows.lanes) and every r, row in behavior {
    every k in 0..rows.lanes { expression.value(sample_in(samples, r, k)) == row[k] }
  }
}

proof fn lanes_have_every_sample(behavior: [Row], expression: Expression, samples: [Sample]) {
  require holds(behavior, expression, samples)
  claim every i, sample in samples {
    expression.value(sample) == behavior[i / rows.lanes][i % rows.lanes]
  } by {
    prove sample_in(samples, i / rows.lanes, i % rows.lanes) == sample
  }
}

proof fn equal_words_agree(
  a: [Row],
  b: [Row],
  first: Expression,
  second: Expression,
  samples: [Sample],
) {
  require holds(a, first, samples),
    holds(b, second, samples),
    rows.all_words(a) == rows.all_words(b)
  claim first.agrees_with(second, samples)

  prove every r, row in a { row == b[r] } by { rows.words_hold_a_row(row) }

  lanes_have_every_sample(a, first, samples)
}

// Each entry's results, shape and flags are those of its expression.
spec fn are_described(known: Entries, catalog: Catalog) -> Bool {
  known.is_whole()
    and known.spans == catalog.spans
    and known.width == catalog.language.samples.size.ceil_div(rows.lanes)
    and every entry in 0..known.count() {
      is_described(known, entry, catalog.expression(entry), catalog.language.samples)
    }
}

spec fn is_described(
  known: Entries,
  entry: numbering.Entry,
  expression: Expression,
  samples: [Sample],
) -> Bool {
  flags = if entry < known.newest_start() { entries.flags_of(known.behavior(entry)) } else { 0 }
  holds(known.behavior(entry), expression, samples)
    and known.shape(entry) == identities.shape(expression)
    and known.traits(entry) & (entries.nonzero | entries.shift_count) == flags
}

spec fn rows_for(recipe: Recipe, known: Entries) -> [Row] {
  rows.applied(recipe.operator, known.behavior(recipe.left), known.behavior(recipe.right))
}

spec fn is_recipe_in(catalog: Catalog, recipe: Recipe) -> Bool {
  catalog.language.operators.has(recipe.operator) and any left in 0..catalog.spans.size {
    numbering.is_made_of(recipe, recipe.operator, catalog.spans, left)
  }
}

proof fn candidate_is_described(known: Entries, catalog: Catalog, recipe: Recipe) {
  require catalog.is_sound(), are_described(known, catalog), is_recipe_in(catalog, recipe)

  spec candidate = catalog.candidate(recipe)
  spec samples = catalog.language.samples
  claim recipe.left < known.count()
    and (recipe.operator.is_unary or recipe.right < known.newest_start())
  claim catalog.language.has(candidate) and candidate.size() == catalog.spans.size + 1
  claim identities.shape(candidate) == known.shape_with(recipe.operator, recipe.left)
  claim known.outcome(recipe) == rows.all_words(rows_for(recipe, known))
  claim known.allows(recipe) == candidate.has_behavior(samples)
  claim if known.allows(recipe) { holds(rows_for(recipe, known), candidate, samples) }

  entries.levels_are_spans(known)
  (left, right) = (catalog.expression(recipe.left), catalog.expression(recipe.right))
  prove recipe.left < known.count() and is_described(known, recipe.left, left, samples)
  if recipe.operator.is_unary {
    unary_rows_hold(
      recipe.operator,
      known.behavior(recipe.left),
      known.behavior(recipe.right),
      left,
      samples,
    )
  } else {
    prove recipe.left < known.newest_start() and recipe.right < known.newest_start()
    entries.itself_gives_stored(known, recipe.left)
    flags_allow(recipe.operator, known.traits(recipe.right), known.behavior(recipe.right))
    binary_rows_hold(
      recipe.operator,
      known.behavior(recipe.left),
      known.behavior(recipe.right),
      left,
      right,
      samples,
    )
  }
}

proof fn flags_allow(operator: Operator, traits: u16, behavior: [Row]) {
  require traits & (entries.nonzero | entries.shift_count) == entries.flags_of(behavior)

  spec needed = entries.needed_on_right(operator)
  claim (traits & needed == needed) == rows.is_defined_on(operator, behavior)
}

proof fn unary_rows_hold(
  operator: Operator,
  lefts: [Row],
  ignored: [Row],
  operand: Expression,
  samples: [Sample],
) {
  require operator.is_unary, holds(lefts, operand, samples)
  claim rows.applied(operator, lefts, ignored) == rows.applied(operator, lefts, [])
  claim holds(rows.applied(operator, lefts, []), :unary(operator, operand), samples)
  claim Expression.unary(operator, operand).has_behavior(samples)

  lanes_have_every_sample(lefts, operand, samples)
}

proof fn binary_rows_hold(
  operator: Operator,
  lefts: [Row],
  rights: [Row],
  left: Expression,
  right: Expression,
  samples: [Sample],
) {
  require not operator.is_unary, holds(lefts, left, samples), holds(rights, right, samples)

  spec whole = Expression.binary(operator, left, right)
  claim rows.is_defined_on(operator, rights) == whole.has_behavior(samples)
  claim if whole.has_behavior(samples) {
    holds(rows.applied(operator, lefts, rights), whole, samples)
  }

  if rows.is_defined_on(operator, rights) {
    lanes_have_every_sample(rows.applied(operator, lefts, rights), whole, samples)
  }
}

spec fn meaning_of(code: Int, catalog: Catalog, codes: Numbering) -> Expression {
  if codes.recipe_of(code) is some(recipe) { catalog.candidate(recipe) } else { :variable(0) }
}

spec fn next_catalog(catalog: Catalog, codes: Numbering, level: [Int], span: Span) -> Catalog {
  Catalog {
    language: catalog.language,
    spans: catalog.spans + [span],
    expressions: catalog.expressions + level.map(code => meaning_of(code, catalog, codes)),
  }
}

// The level's codes are for this catalog's next size, and fill the span.
spec fn is_next_level(catalog: Catalog, codes: Numbering, level: [Int], span: Span) -> Bool {
  catalog.is_sound()
    and codes.is_for(catalog.language.operators, catalog.spans)
    and span.start == catalog.expressions.size
    and span.count() == level.size
    and every code in level { 0 <= code < codes.count }
}

proof fn code_is_described(known: Entries, catalog: Catalog, codes: Numbering, code: Int) {
  require catalog.is_sound(),
    are_described(known, catalog),
    codes.is_for(catalog.language.operators, catalog.spans)
  require 0 <= code < codes.count, known.allows_number(codes, code)

  spec expression = meaning_of(code, catalog, codes)
  claim is_usable(expression, catalog.spans.size + 1, catalog.language)
  claim codes.recipe_of(code) is some(recipe)
    and is_recipe_in(catalog, recipe)
    and holds(rows_for(recipe, known), expression, catalog.language.samples)
    and known.outcome_of(codes, code) == rows.all_words(rows_for(recipe, known))

  numbering.recipe_is_encoded(codes, catalog.language.operators, catalog.spans, code)
  if codes.recipe_of(code) is some(recipe) { candidate_is_described(known, catalog, recipe) }
}

proof fn next_is_complete(search: Search, smaller: Catalog, level: [Int], span: Span) {
  require is_next_level(smaller, search.numbering, level, span),
    smaller.is_complete(),
    are_described(search.known, smaller)
  require search.are_all_that_is_due(level),
    search.pruning.is_safe(smaller.language, smaller.spans.size + 1)

  spec larger = next_catalog(smaller, search.numbering, level, span)
  claim larger.is_sound() and larger.is_complete()

  prove every slot, code in level {
    is_usable(larger.expressions[span.start + slot], larger.spans.size, larger.language)
  } by {
    code_is_described(search.known, smaller, search.numbering, code)
  }

  prove every recipe: Recipe {
    every left in 0..smaller.spans.size {
      if smaller.must_try(recipe, left, search.pruning) {
        larger.has_one_like(smaller.candidate(recipe))
      }
    }
  } by {
    recipe_is_due(search, smaller, recipe, left)
    covering_is_real(search, smaller, level, span, recipe)
  }

  catalogs.next_size_is_complete(smaller, larger, search.pruning)
}

proof fn recipe_is_due(search: Search, catalog: Catalog, recipe: Recipe, left: Int) {
  require catalog.is_sound(),
    are_described(search.known, catalog),
    catalog.must_try(recipe, left, search.pruning)
  require search.numbering.is_for(catalog.language.operators, catalog.spans)
  claim is_recipe_in(catalog, recipe) and search.known.allows(recipe)
  claim any block in search.numbering.blocks { search.is_due(recipe, block) }

  known = search.known
  candidate_is_described(known, catalog, recipe)
  entries.levels_are_spans(known)
  prove known.shape(recipe.left) == identities.shape(catalog.expression(recipe.left))
  prove recipe.operator.is_unary
    or known.shape(recipe.right) == identities.shape(catalog.expression(recipe.right))
  numbering.recipe_has_a_block(
    search.numbering, catalog.language.operators, catalog.spans, recipe, left,
  )
  prove every block in search.numbering.blocks {
    if block.has(recipe) and block.lefts == catalog.spans[left] { search.is_due(recipe, block) }
  }
}

proof fn covering_is_real(
  search: Search,
  smaller: Catalog,
  level: [Int],
  span: Span,
  recipe: Recipe,
) {
  spec known = search.known

  require is_next_level(smaller, search.numbering, level, span), are_described(known, smaller)
  require every code in level { known.allows_number(search.numbering, code) }
  require is_recipe_in(smaller, recipe),
    known.allows(recipe),
    search.are_covering(level, known.outcome(recipe))

  spec larger = next_catalog(smaller, search.numbering, level, span)
  claim larger.has_one_like(smaller.candidate(recipe))

  (candidate, samples) = (smaller.candidate(recipe), smaller.language.samples)
  candidate_is_described(known, smaller, recipe)
  prove every entry in 0..known.count() {
    if rows.all_words(known.behavior(entry)) == known.outcome(recipe) {
      larger.has_one_like(candidate)
    }
  } by {
    equal_words_agree(
      known.behavior(entry),
      rows_for(recipe, known),
      smaller.expression(entry),
      candidate,
      samples,
    )
  }

  prove every slot, code in level {
    if search.outcome_of(code) == known.outcome(recipe) { larger.has_one_like(candidate) }
  } by {
    code_is_described(known, smaller, search.numbering, code)
    if search.numbering.recipe_of(code) is some(winner) {
      prove larger.expressions[span.start + slot] == smaller.candidate(winner)
    }
  }
}

proof fn next_is_read(
  smaller: Catalog,
  codes: Numbering,
  levels: [List<Segment>],
  level: [Segment],
  span: Span,
) {
  spec level_codes = segments.codes_of(level)

  require is_next_level(smaller, codes, level_codes, span), smaller.is_read_from(levels)

  spec larger = next_catalog(smaller, codes, level_codes, span)
  claim larger.is_read_from(levels + [level])

  prove every i, earlier in levels {
    every slot, code in segments.codes_of(earlier) {
      larger.is_meaning_of(code, i, larger.expression(smaller.spans[i].start + slot))
    }
  } by {
    meaning_is_kept(smaller, larger, code, i, smaller.expression(smaller.spans[i].start + slot))
  }

  prove every slot, code in level_codes {
    larger.is_meaning_of(code, levels.size, larger.expression(span.start + slot))
  } by {
    numbering.recipe_is_encoded(codes, smaller.language.operators, smaller.spans, code)
    meaning_is_kept(smaller, larger, code, levels.size, meaning_of(code, smaller, codes))
  }
}

proof fn meaning_is_kept(
  smaller: Catalog,
  larger: Catalog,
  code: Int,
  level: Int,
  expression: Expression,
) {
  require smaller.is_sound(), larger.language == smaller.language
  require smaller.spans.is_prefix_of(larger.spans),
    smaller.expressions.is_prefix_of(larger.expressions)
  require 0 <= level <= smaller.spans.size, smaller.is_meaning_of(code, level, expression)
  claim larger.is_meaning_of(code, level, expression)
}

proof fn next_is_described(
  earlier: Entries,
  known: Entries,
  smaller: Catalog,
  codes: Numbering,
  level: [Int],
  span: Span,
) {
  require is_next_level(smaller, codes, level, span), are_described(earlier, smaller)
  require known.extends(earlier, codes, level),
    every code in level { earlier.allows_number(codes, code) }

  spec larger = next_catalog(smaller, codes, level, span)
  claim are_described(known, larger)

  samples = smaller.language.samples
  prove known.spans == larger.spans
  prove every entry in 0..span.start {
    is_described(known, entry, larger.expression(entry), samples)
  } by {
    entries.itself_gives_stored(known, entry)
    prove known.behavior(entry) == earlier.behavior(entry)
      and larger.expression(entry) == smaller.expression(entry)
    prove is_described(earlier, entry, smaller.expression(entry), samples)
      and known.has_traits_from(earlier, entry)
    entries.flags_are_added(earlier.traits(entry), known.stored(entry))
    prove known.behavior(entry) == known.stored(entry)
  }

  prove every entry in span.start..span.end {
    is_described(known, entry, larger.expression(entry), samples)
  } by {
    code = level[entry - span.start]
    recipe = recipes.unpacked(known.newest[entry - span.start])
    prove earlier.reads_as(codes, code, known.newest[entry - span.start], known.traits(entry))
    code_is_described(earlier, smaller, codes, code)
    candidate_is_described(earlier, smaller, recipe)
    prove known.stored(recipe.left) == earlier.behavior(recipe.left)
      and known.stored(recipe.right) == earlier.behavior(recipe.right)
    prove known.behavior(entry) == rows_for(recipe, earlier)
      and larger.expression(entry) == smaller.candidate(recipe)
  }
}

spec fn leaf_catalog(language: Language, segment: Segment, spans: [Span]) -> Catalog {
  Catalog {
    language,
    spans,
    expressions: range_list(0, segment.count)
      .map(slot => language.leaf_expression(segment.code_at(slot))),
  }
}

// The segment's codes are positions of the behaviors, and between them have each one.
spec fn has_each_behavior(segment: Segment, behaviors: [List<Row>]) -> Bool {
  (every slot in 0..segment.count { 0 <= segment.code_at(slot) < behaviors.size })
    and every behavior in behaviors {
      any slot in 0..segment.count { behaviors.get(segment.code_at(slot)) == behavior }
    }
}

proof fn leaves_are_complete(
  language: Language,
  behaviors: [List<Row>],
  segment: Segment,
  leaves: [Leaf],
  known: Entries,
) {
  require behaviors.size == language.leaf_count(), has_each_behavior(segment, behaviors)
  require every i, behavior in behaviors {
    holds(behavior, language.leaf_expression(i), language.samples)
  }

  require leaves.size == segment.count,
    known.has_only(leaves),
    known.width == language.samples.size.ceil_div(rows.lanes)
  require every slot, leaf in leaves {
    leaf.behavior == behaviors[segment.code_at(slot)]
      and leaf.shape == identities.shape(language.leaf_expression(segment.code_at(slot)))
  }

  spec catalog = leaf_catalog(language, segment, known.spans)
  claim catalog.is_read_from([[segment]]) and catalog.is_sound() and catalog.is_complete()
  claim are_described(known, catalog)

  prove segments.codes_of([segment])
    == range_list(0, segment.count).map(slot => segment.code_at(slot))
  prove every slot in 0..segment.count { is_usable(catalog.expressions[slot], 1, language) }
  prove every position, behavior in behaviors {
    catalog.has_one_like(language.leaf_expression(position))
  } by {
    prove every slot in 0..segment.count {
      if behaviors.get(segment.code_at(slot)) == behavior {
        catalog.has_one_like(language.leaf_expression(position))
      }
    } by {
      equal_words_agree(
        behavior,
        behavior,
        catalog.expressions[slot],
        language.leaf_expression(position),
        language.samples,
      )
    }
  }

  prove every leaf: Expression {
    if is_usable(leaf, 1, language) { catalog.has_one_like(leaf) }
  } by {
    position = match leaf {
      :variable(at) => at
      :constant(value) =>
        language.names.size + (language.constants.find_where(constant => constant == value) else 0)
      else => 0
    }

    prove position < behaviors.size and language.leaf_expression(position) == leaf
    prove holds(behaviors[position], leaf, language.samples)
  }
}
