part of groups

// The behaviors of a bucket's entries, and then of its candidates.
spec fn behaviors_in(
  numbers: [Int],
  entry_count: Int,
  known: Entries,
  numbering: Numbering,
) -> [[Words]] {
  range_list(0, numbers.size).map(i => {
    if i < entry_count {
      rows.all_words(known.behavior(Entry.of(numbers[i]) else 0))
    } else {
      known.outcome_of(numbering, numbers[i])
    }
  })
}

spec fn end_of(runs: [Run]) -> Int { runs.last()?.end else 0 }

// The runs' recipes give the behaviors, as far as they go.
spec fn are_runs_of(runs: [Run], packed: [Packed], behaviors: [[Words]], known: Entries) -> Bool {
  every at, run in runs {
    start = if at == 0 { 0 } else { runs[at - 1].end }
    run.end <= end_of(runs) and gives(packed, start, run.end, run.then, behaviors, known)
  }
}

spec fn gives(
  packed: [Packed],
  start: Int,
  end: Int,
  then: Operator?,
  behaviors: [[Words]],
  known: Entries,
) -> Bool {
  every i in start..end {
    packed.get(i) is some(recipe)
      and behaviors.get(i) == rows.all_words(known.results(recipe, then))
  }
}

spec fn Stretch.is_among(self, numbering: Numbering) -> Bool {
  block = @decoder.block
  numbering.blocks.has(block)
    and (@start == block.first or @start == numbering.count + block.first)
    and @end - @start == block.end() - block.first
    and @then == if block.operator.is_unary { block.operator } else { none }
}

proof fn binary_is_decoded(
  known: Entries,
  codes: Numbering,
  stretch: Stretch,
  number: Int,
  packed: Packed,
) {
  spec block = stretch.decoder.block
  spec recipe = recipes.unpacked(packed)

  require stretch.is_among(codes), stretch.then is none
  require block.has(recipe), block.code(recipe) == block.first + number - stretch.start

  claim known.outcome_of(codes, number) == rows.all_words(known.results(packed, none))

  numbering.numbers_give_recipe(codes, block, recipe)
}

proof fn unary_is_decoded(known: Entries, codes: Numbering, stretch: Stretch, number: Int) {
  spec block = stretch.decoder.block

  require stretch.is_among(codes), stretch.then is not none, block.is_over(known.spans)
  require stretch.start <= number < stretch.end, number - stretch.start < known.newest.size

  claim known.outcome_of(codes, number)
    == rows.all_words(known.results(known.newest[number - stretch.start], stretch.then))

  prove block.lefts == known.spans[known.spans.size - 1]
    and block.rights.start == 0
    and block.rights.end == 1
  recipe = Recipe {
    operator: block.operator,
    left: block.lefts.start + number - stretch.start,
    right: 0,
  }

  numbering.numbers_give_recipe(codes, block, recipe)
}
