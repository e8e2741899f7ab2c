part of entries

pub proof fn itself_gives_stored(known: Entries, entry: Entry) {
  claim known.results(recipes.itself(entry), none) == known.stored(entry)

  prove every row in known.stored(entry) { rows.apply(:bit_or, row, row) == row }
}

// Every entry's results are stored, or else it has a recipe.
pub spec fn Entries.is_whole(self) -> Bool {
  @newest.size == @count() - @newest_start() and @rows.size >= @newest_start() * @width
}

// These are the traits of an entry whose results aren't stored yet.
pub spec fn is_new_with(traits: u16, shape: Int) -> Bool {
  traits >> flag_bits == shape and traits & (nonzero | shift_count) == 0
}

pub spec fn flags_of(behavior: [Row]) -> u16 {
  opaque
  (if rows.is_defined_on(:divide, behavior) { nonzero } else { 0 })
    | (if rows.is_defined_on(:shift_left, behavior) { shift_count } else { 0 })
}

pub proof fn flags_are_added(traits: u16, behavior: [Row]) {
  spec flagged = traits | flags_of(behavior)
  claim flagged >> flag_bits == traits >> flag_bits
  claim if traits & (nonzero | shift_count) == 0 {
    flagged & (nonzero | shift_count) == flags_of(behavior)
  }
}

pub spec fn Entries.has_only(self, leaves: [Leaf]) -> Bool {
  @spans.size == 1 and @count() == leaves.size and @is_whole() and every i, leaf in leaves {
    @behavior(i) == leaf.behavior and is_new_with(@traits(i), leaf.shape)
  }
}

proof fn leaves_are_in_rows(leaves: [Leaf], width: Int) {
  require every leaf in leaves { leaf.behavior.size == width }

  spec all = leaves.flat_map(leaf => leaf.behavior)
  claim all.size == leaves.size * width
  claim every i, leaf in leaves { rows.behavior_at(all, i, width) == leaf.behavior }

  if leaves.size > 0 { leaves_are_in_rows(leaves[..leaves.size - 1], width) }
}

// It has the same entries as `earlier`, and all their results are stored.
spec fn Entries.stores(self, earlier: Entries) -> Bool {
  @width == earlier.width
    and @spans == earlier.spans
    and @rows.size == @count() * @width
    and every entry in 0..@count() {
      @stored(entry) == earlier.behavior(entry) and @has_traits_from(earlier, entry)
    }
}

pub spec fn Entries.has_traits_from(self, earlier: Entries, entry: Int) -> Bool {
  @traits(entry)
    == earlier.traits(entry)
      | if entry < earlier.newest_start() { 0 } else { flags_of(@stored(entry)) }
}

// It has the entries of `earlier`, and then one for each code.
pub spec fn Entries.extends(self, earlier: Entries, numbering: Numbering, codes: [Int]) -> Bool {
  @width == earlier.width
    and @is_whole()
    and @spans.size == earlier.spans.size + 1
    and earlier.spans.is_prefix_of(@spans)
    and @newest_start() == earlier.count()
    and @newest.size == codes.size
    and (every entry in 0..earlier.count() {
      @stored(entry) == earlier.behavior(entry) and @has_traits_from(earlier, entry)
    })
    and every i, code in codes {
      earlier.reads_as(numbering, code, @newest[i], @traits(earlier.count() + i))
    }
}

pub spec fn Entries.reads_as(
  self,
  numbering: Numbering,
  code: Int,
  packed: Packed,
  traits: u16,
) -> Bool {
  recipe = recipes.unpacked(packed)
  numbering.recipe_of(code) == recipe
    and is_new_with(traits, @shape_with(recipe.operator, recipe.left))
}

spec fn LevelReader.is_for(self, known: Entries, numbering: Numbering, level: [Segment]) -> Bool {
  @bounds.size == level.size + 1
    and (every i, bound in @bounds { bound == segments.codes_of(level[..i]).size })
    and @finder.is_for(numbering)
    and @decoders.size == numbering.blocks.size
    and @shapes.size == numbering.blocks.size
    and every i, block in numbering.blocks {
      @decoders[i].block == block
        and @shapes[i] == known.shape_with(block.operator, block.lefts.start)
    }
}

proof fn code_is_read(
  known: Entries,
  codes: Numbering,
  block: Block,
  code: Int,
  packed: Packed,
  traits: u16,
) {
  spec recipe = recipes.unpacked(packed)

  require codes.blocks.has(block),
    block.is_over(known.spans),
    block.has(recipe),
    block.code(recipe) == code
  require is_new_with(traits, known.shape_with(block.operator, block.lefts.start))

  claim known.reads_as(codes, code, packed, traits)

  numbering.numbers_give_recipe(codes, block, recipe)
}

pub proof fn levels_are_spans(known: Entries) {
  claim every i, span in known.spans {
    every entry in span.start..span.end { known.level_of(entry) == i }
  }
}

proof fn entry_is_stored(known: Entries, stored: [Row], entry: Entry) {
  spec start = known.newest_start()

  require known.is_whole(), entry < known.count(), stored.size == known.count() * known.width
  require stored[..start * known.width] == known.rows[..start * known.width]
  require every i, recipe in known.newest {
    rows.behavior_at(stored[start * known.width..], i, known.width) == known.results(recipe, none)
  }

  claim rows.behavior_at(stored, entry, known.width) == known.behavior(entry)

  if entry < start { itself_gives_stored(known, entry) }
}
