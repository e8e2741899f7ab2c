part of candidates

// An entry or a candidate that has been packed has the behavior.
spec fn Batch.covers(self, behavior: [Words], known: Entries, numbering: Numbering) -> Bool {
  known.has(behavior) or any number: Int {
    @packer.has(number) and known.outcome_of(numbering, number) == behavior
  }
}

// What it has packed has results, and it covers each recent behavior.
spec fn Batch.is_sound(self, known: Entries, numbering: Numbering) -> Bool {
  @width == known.width
    and (every number: Int {
      if @packer.has(number) { known.allows_number(numbering, number) }
    })
    and every place in 0..@recent.size {
      if has_place(@recent, place, @width) {
        @covers(rows.behavior_at(@recent, place, @width), known, numbering)
      }
    }
}

spec fn Batch.follows(self, earlier: Batch, known: Entries, numbering: Numbering) -> Bool {
  @is_sound(known, numbering) and every number: Int {
    if earlier.packer.has(number) { @packer.has(number) }
  }
}

spec fn Batch.has_done(
  self,
  job: Job,
  block: Block,
  losers: Losers,
  known: Entries,
  numbering: Numbering,
) -> Bool {
  every recipe: Recipe {
    if is_due(recipe, block, known, losers) and job.has(recipe, block, known) {
      @covers(known.outcome(recipe), known, numbering)
    }
  }
}

spec fn Batch.has_swept(self, sweep: Sweep, known: Entries) -> Bool {
  every recipe: Recipe {
    if sweep.has(recipe, known) { @covers(known.outcome(recipe), known, sweep.numbering) }
  }
}

// It covers the left operand with each of its partners, apart from those that go the other way
// round.
spec fn Batch.has_paired(self, left: Operand, pairs: Pairs, sweep: Sweep, known: Entries) -> Bool {
  is_symmetric = sweep.block.operator.commutes and sweep.block.lefts == sweep.block.rights
  every right in pairs.partners(left) {
    (is_symmetric and entry_of(right) < entry_of(left)) or @has_pair(left, right, sweep, known)
  }
}

spec fn Batch.has_pair(self, left: Operand, right: Operand, sweep: Sweep, known: Entries) -> Bool {
  @covers(known.outcome(sweep.recipe(entry_of(left), entry_of(right))), known, sweep.numbering)
}

spec fn is_within(span: Span, outer: Span) -> Bool {
  outer.start <= span.start and span.end <= outer.end
}

proof fn recipes_are_in_block(block: Block) {
  claim every recipe: Recipe {
    if block.has(recipe) { block.first <= block.code(recipe) < block.end() }
  }
}

spec fn Sweep.has(self, recipe: Recipe, known: Entries) -> Bool {
  is_due(recipe, @block, known, @losers)
    and @lefts.has(recipe.left)
    and @rights.has(recipe.right)
    and @wants_arithmetic == is_all_arithmetic(recipe, known)
}

spec fn Sweep.recipe(self, left: Int, right: Int) -> Recipe {
  Recipe { operator: @block.operator, left: Entry.of(left) else 0, right: Entry.of(right) else 0 }
}

spec fn Sweep.number(self, left: Int, right: Int) -> Int {
  @offset
    + @block.first
    + (left - @block.lefts.start) * @block.rights.count()
    + right
    - @block.rights.start
}

spec fn Sweep.is_numbered(self, left: Int, right: Int, known: Entries) -> Bool {
  known.allows_number(@numbering, @number(left, right))
    and known.outcome_of(@numbering, @number(left, right)) == known.outcome(@recipe(left, right))
}

proof fn pair_is_numbered(sweep: Sweep, left: Int, right: Int, known: Entries) {
  require sweep.block.lefts.has(left),
    sweep.block.rights.has(right),
    known.allows(sweep.recipe(left, right))
  claim sweep.is_numbered(left, right, known)

  numbering.numbers_give_recipe(sweep.numbering, sweep.block, sweep.recipe(left, right))
}

spec fn Sweep.can_take(self, rights: [Operand], known: Entries) -> Bool {
  needed = entries.needed_on_right(@block.operator)
  every right in rights {
    @rights.has(entry_of(right)) and known.traits(entry_of(right)) & needed == needed
  }
}

spec fn Pairs.are_in(self, sweep: Sweep, known: Entries) -> Bool {
  not sweep.block.operator.is_unary
    and (every left in @lefts { sweep.lefts.has(entry_of(left)) })
    and sweep.can_take(@rights, known)
    and sweep.can_take(@fewer_rights, known)
}

// The numbers have every pair of the first `count` left operands.
spec fn Pairs.are_among(self, numbers: [Int], count: Int, sweep: Sweep) -> Bool {
  every i, left in @lefts {
    if i < count {
      every right in @partners(left) { numbers.has(sweep.number(entry_of(left), entry_of(right))) }
    }
  }
}

spec fn are_outcomes(
  behaviors: [Words],
  numbers: [Int],
  known: Entries,
  numbering: Numbering,
) -> Bool {
  every i, number in numbers {
    known.allows_number(numbering, number)
      and rows.behavior_at(behaviors, i, known.width) == known.outcome_of(numbering, number)
  }
}

spec fn are_ascending(operands: [Operand]) -> Bool {
  every j, later in operands {
    every i in 0..j { entry_of(operands[i]) < entry_of(later) }
  }
}

spec fn has_entry(operands: [Operand], entry: Int) -> Bool {
  any operand in operands { entry_of(operand) == entry }
}

spec fn is_operand(operand: Operand, known: Entries, span: Span, mask: u16, wanted: u16) -> Bool {
  traits = known.traits(entry_of(operand))
  span.has(entry_of(operand))
    and traits & mask == wanted
    and is_arithmetic(operand) == (traits & entries.arithmetic != 0)
}

spec fn is_wanted(entry: Int, known: Entries, losers: [Bool], mask: u16, wanted: u16) -> Bool {
  known.traits(entry) & mask == wanted and losers.get(known.shape(entry)) != true
}

spec fn has_place(behaviors: [Words], place: Int, width: Int) -> Bool {
  (place + 1) * width <= behaviors.size
}

spec fn is_listed(behavior: [Words], behaviors: [Words], width: Int) -> Bool {
  any place in 0..behaviors.size {
    has_place(behaviors, place, width) and rows.behavior_at(behaviors, place, width) == behavior
  }
}

// Each behavior that's marked or recent is among the fresh ones, or was recent before.
spec fn are_marked(
  behaviors: [Words],
  are_fresh: [Bool],
  recent: [Words],
  before: [Words],
  width: Int,
) -> Bool {
  (every i in 0..are_fresh.size {
    was_seen(rows.behavior_at(behaviors, i, width), behaviors, are_fresh, before, width)
  })
    and every place in 0..recent.size {
      if has_place(recent, place, width) {
        was_seen(rows.behavior_at(recent, place, width), behaviors, are_fresh, before, width)
      }
    }
}

spec fn was_seen(
  behavior: [Words],
  behaviors: [Words],
  are_fresh: [Bool],
  before: [Words],
  width: Int,
) -> Bool {
  is_listed(behavior, before, width) or any i, is_fresh in are_fresh {
    is_fresh and rows.behavior_at(behaviors, i, width) == behavior
  }
}

proof fn repeats_are_all_alike(behavior: [Words], count: Int) {
  require count >= 0

  spec all = behavior.repeat(count)
  claim every place in 0..all.size {
    if has_place(all, place, behavior.size) {
      rows.behavior_at(all, place, behavior.size) == behavior
    }
  }
}
