// Why the search misses nothing. It's for claims, and none of it runs.
//
// An expression keeps its behavior, and gets no larger, if each operand is swapped for the entry
// that behaves the same. So it's enough to apply each operator to the entries of smaller sizes.
import ./expressions { Expression }
import ./identities { Pruning }
import ./languages { Language, is_usable, operands_are_usable }
import ./numbering { Recipe, Span }
import ./segments { Segment }

// The expression of each entry, and the entries of each size, starting with size 1.
pub spec data Catalog { language: Language, spans: List<Span>, expressions: List<Expression> }

// Its entries are what these levels' codes stand for, in the order of their slots.
pub spec fn Catalog.is_read_from(self, levels: [List<Segment>]) -> Bool {
  @spans.size == levels.size
    and every i, level in levels { @has_level(i, segments.codes_of(level)) }
}

pub spec fn Catalog.has_level(self, i: Int, codes: [Int]) -> Bool {
  @spans.get(i) is some(span)
    and span.count() == codes.size
    and every slot, code in codes { @is_meaning_of(code, i, @expression(span.start + slot)) }
}

pub spec fn Catalog.is_meaning_of(self, code: Int, level: Int, expression: Expression) -> Bool {
  require 0 <= level <= @spans.size

  if level == 0 {
    return 0 <= code < @language.leaf_count() and expression == @language.leaf_expression(code)
  }

  any recipe: Recipe {
    numbering.encodes(@language.operators, @spans[..level], code, recipe)
      and expression == @candidate(recipe)
  }
}

// Each entry is in the language, has a behavior, and has the size that its span is for.
pub spec fn Catalog.is_sound(self) -> Bool {
  numbering.are_consecutive(@spans, @expressions.size) and every i, span in @spans {
    every entry in span.start..span.end {
      entry < @expressions.size and is_usable(@expressions[entry], i + 1, @language)
    }
  }
}

// Every expression up to the last size behaves as an entry does that's no larger.
pub spec fn Catalog.is_complete(self) -> Bool {
  every expression: Expression {
    if is_usable(expression, expression.size(), @language) and expression.size() <= @spans.size {
      any kept in @expressions {
        kept.size() <= expression.size() and kept.agrees_with(expression, @language.samples)
      }
    }
  }
}

pub spec fn Catalog.expression(self, entry: Int) -> Expression {
  @expressions.get(entry) else :variable(0)
}

pub spec fn Catalog.candidate(self, recipe: Recipe) -> Expression {
  if recipe.operator.is_unary { return :unary(recipe.operator, @expression(recipe.left)) }
  :binary(recipe.operator, @expression(recipe.left), @expression(recipe.right))
}

// The search can't skip this recipe, whose left operand is in `spans[left]`.
pub spec fn Catalog.must_try(self, recipe: Recipe, left: Int, pruning: Pruning) -> Bool {
  @language.operators.has(recipe.operator)
    and numbering.is_made_of(recipe, recipe.operator, @spans, left)
    and not (recipe.operator.commutes
      and @spans[left].has(recipe.right)
      and recipe.right < recipe.left)
    and @candidate(recipe).has_behavior(@language.samples)
    and not pruning.rules_out(@candidate(recipe))
}

// It has the entries of `smaller`, and then one for the behavior of each recipe that must be tried.
pub spec fn Catalog.follows(self, smaller: Catalog, pruning: Pruning) -> Bool {
  @language == smaller.language
    and @spans.size == smaller.spans.size + 1
    and smaller.expressions.is_prefix_of(@expressions)
    and every recipe: Recipe {
      every left in 0..smaller.spans.size {
        if smaller.must_try(recipe, left, pruning) { @has_one_like(smaller.candidate(recipe)) }
      }
    }
}

pub spec fn Catalog.has_one_like(self, expression: Expression) -> Bool {
  any kept in @expressions { kept.agrees_with(expression, @language.samples) }
}

pub proof fn next_size_is_complete(smaller: Catalog, larger: Catalog, pruning: Pruning) {
  require smaller.is_sound(), smaller.is_complete(), larger.is_sound()
  require pruning.is_safe(smaller.language, larger.spans.size), larger.follows(smaller, pruning)
  claim larger.is_complete()

  prove every expression: Expression {
    if is_usable(expression, expression.size(), smaller.language)
        and expression.size() <= larger.spans.size {
      larger.has_one_like(expression)
    }
  } by {
    is_found(expression, smaller, larger, pruning)
  }

  prove every entry in 0..larger.expressions.size {
    larger.expressions[entry].size() <= larger.spans.size
  } by {
    entry_has_a_span(larger, entry)
  }
}

pub proof fn entry_has_a_span(catalog: Catalog, entry: Int) {
  require catalog.is_sound(), 0 <= entry < catalog.expressions.size

  spec size = catalog.expressions[entry].size()
  claim size <= catalog.spans.size and catalog.spans[size - 1].has(entry)
  claim is_usable(catalog.expressions[entry], size, catalog.language)

  numbering.some_span_has(catalog.spans, catalog.expressions.size, entry)
}

// This goes by the search's order, so that what beats a candidate has been found already.
proof fn is_found(expression: Expression, smaller: Catalog, larger: Catalog, pruning: Pruning) {
  require smaller.is_sound(), smaller.is_complete()
  require pruning.is_safe(smaller.language, larger.spans.size), larger.follows(smaller, pruning)
  require is_usable(expression, expression.size(), smaller.language),
    expression.size() <= larger.spans.size
  decreases (
    (identities.place(expression, smaller.language.operators) else (0, 0)).0,
    (identities.place(expression, smaller.language.operators) else (0, 0)).1,
  )
  claim larger.has_one_like(expression)

  language = smaller.language

  // The smaller sizes are complete already.
  if expression.size() <= smaller.spans.size { return }

  // Swap each operand for an entry. What that gives is smaller, or is beaten, or has to be tried.
  has_a_recipe(expression, smaller)
  recipe = recipe_like(expression, smaller)
  candidate = smaller.candidate(recipe)
  if candidate.size() < expression.size() {
    smaller_is_found(candidate, smaller, larger)
  } else if pruning.rules_out(candidate) {
    prove identities.is_beaten(candidate, language)
    prove every other: Expression {
      if language.has(other)
          and other.agrees_with(candidate, language.samples)
          and identities.comes_before(other, candidate, language.operators) {
        larger.has_one_like(other)
      }
    } by {
      if other.size() == candidate.size() { is_found(other, smaller, larger, pruning) }
    }
  } else {
    prove smaller.must_try(recipe, smaller.expression(recipe.left).size() - 1, pruning)
  }
}

proof fn smaller_is_found(expression: Expression, smaller: Catalog, larger: Catalog) {
  require smaller.is_complete(),
    larger.language == smaller.language,
    smaller.expressions.is_prefix_of(larger.expressions)
  require is_usable(expression, expression.size(), smaller.language),
    expression.size() <= smaller.spans.size
  claim larger.has_one_like(expression)
}

spec fn entry_like(expression: Expression, catalog: Catalog) -> numbering.Entry {
  found = catalog.expressions.find_where(kept => {
    kept.size() <= expression.size() and kept.agrees_with(expression, catalog.language.samples)
  })

  numbering.Entry.of(found else 0) else 0
}

proof fn has_an_entry(expression: Expression, catalog: Catalog) {
  require catalog.is_sound(), catalog.is_complete()
  require is_usable(expression, expression.size(), catalog.language),
    expression.size() <= catalog.spans.size

  spec entry = entry_like(expression, catalog)
  spec kept = catalog.expression(entry)
  claim entry < catalog.expressions.size
  claim kept.size() <= expression.size() and kept.agrees_with(expression, catalog.language.samples)
  claim catalog.language.has(kept) and catalog.spans[kept.size() - 1].has(entry)

  entry_has_a_span(catalog, entry)
}

// The expression with entries for its operands, in the order that the search has them.
spec fn recipe_like(expression: Expression, catalog: Catalog) -> Recipe {
  match expression {
    :unary(operator, operand) => Recipe { operator, left: entry_like(operand, catalog), right: 0 }
    :binary(operator, first, second) => {
      (left, right) = (entry_like(first, catalog), entry_like(second, catalog))
      is_swapped = operator.commutes
        and (catalog.expression(left).size(), right) < (catalog.expression(right).size(), left)
      if is_swapped {
        Recipe { operator, left: right, right: left }
      } else {
        Recipe { operator, left, right }
      }
    }
    :variable(_) | :constant(_) => Recipe { operator: :add, left: 0, right: 0 }
  }
}

proof fn has_a_recipe(expression: Expression, catalog: Catalog) {
  require catalog.is_sound(), catalog.is_complete()
  require is_usable(expression, catalog.spans.size + 1, catalog.language)

  spec language = catalog.language
  spec recipe = recipe_like(expression, catalog)
  spec candidate = catalog.candidate(recipe)
  spec left = catalog.expression(recipe.left).size() - 1
  claim language.has(candidate) and candidate.agrees_with(expression, language.samples)
  claim candidate.size() <= expression.size()
  claim if candidate.size() == expression.size() {
    identities.place(candidate, language.operators)
        == identities.place(expression, language.operators)
      and numbering.is_made_of(recipe, recipe.operator, catalog.spans, left)
      and not (recipe.operator.commutes
        and catalog.spans[left].has(recipe.right)
        and recipe.right < recipe.left)
  }

  operands_are_usable(expression, language)
  if expression is :unary(_, operand) { has_an_entry(operand, catalog) }
  if expression is :binary(operator, first, second) {
    has_an_entry(first, catalog)
    has_an_entry(second, catalog)
    if operator.commutes {
      expressions.order_is_irrelevant(operator, first, second, language.samples)
    }
  }
}
