// What's known of the entries only during the search.
//
// Each size has several times the entries of the last, and those of the newest size are only the
// operands of unary operators. So their results aren't stored, but worked out from their recipes.
import parallel
import ./identities { Shape }
import ./numbering { Block, Code, Entry, EntryCount, Numbering, Recipe, Span, TooLarge }
import ./operators { Operator }
import ./parcels { Prefix, Sorting }
import ./perfect_hash
import ./recipes { BlockFinder, Decoder, Packed }
import ./rows { Hasher, Row, Unary, Words }
import ./segments { Segment }

part proofs/entries

// Operands are prefetched one batch of recipes ahead.
const batch_size = 64

// The flags of an entry. Its expression is all arithmetic, or it can be a divisor or a shift's
// count. The last two are only known once its results are stored.
pub const arithmetic: u16 = 1
pub const nonzero: u16 = 2
pub const shift_count: u16 = 4
const flag_bits = 3

const entries_per_pass = 8192

// `traits` has the flags, and above them the entry's shape.
pub data Label { prefix: Prefix, traits: u16 }

inline fn Label.new(prefix: Prefix, shape: Shape, is_arithmetic: Bool) -> Label {
  claim is_new_with(result.traits, shape)

  Label { prefix, traits: (shape << flag_bits) | (u16(is_arithmetic) * arithmetic) }
}

pub inline fn Label.shape(self) -> Size { Int(@traits >> flag_bits) }

pub spec fn Entries.shape(self, entry: Int) -> Int { Int(@traits(entry) >> flag_bits) }

// The flags that an operator's right operand needs, for it to have a result.
pub fn needed_on_right(operator: Operator) -> u16 {
  match operator {
    :divide | :remainder => nonzero
    :shift_left | :shift_right => shift_count
    else => 0
  }
}

pub type Entries {
  // The number of rows in one behavior.
  pub readonly width: Size,
  // The entries of each size, starting with size 1, and their labels.
  pub readonly spans: List<Span>,
  pub readonly labels: List<List<Label>>,
  // The results of the leaves, and of each size but the newest.
  pub readonly rows: List<Row>,
  // The packed recipes of the newest size.
  pub readonly newest: List<Packed>,
}
  claim numbering.are_consecutive(@spans, @spans.last()?.end else 0) and @labels.size == @spans.size
  claim every i, span in @spans { @labels.get(i)?.size == span.count() }
  claim @newest.size <= (@spans.last()?.count() else 0)

pub data Leaf { behavior: List<Row>, fingerprint: u64, shape: Shape }

// Takes the leaves in the order of their entry numbers.
pub fn Entries.new(width: Size, leaves: [Leaf]) -> Entries {
  proved require every leaf in leaves { leaf.behavior.size == width }
  claim if succeeds { result.width == width and result.has_only(leaves) }

  known = Entries {
    width,
    spans: [Span { start: 0, end: EntryCount.of(leaves.size) else fail TooLarge {} }],
    labels: [leaves.map(leaf => Label.new(parcels.prefix_of(leaf.fingerprint), leaf.shape, true))],
    rows: leaves.flat_map(leaf => leaf.behavior),
    newest: List.filled_by(leaves.size, leaf => recipes.itself(leaf)),
  }

  proof leaves_are_in_rows(leaves, width)
  prove every i, leaf in leaves { known.behavior(i) == leaf.behavior } by {
    itself_gives_stored(known, i)
  }

  known
}

pub fn Entries.count(self) -> EntryCount { @spans[@spans.size - 1].end }

pub fn Entries.newest_start(self) -> EntryCount { @spans[@spans.size - 1].start }

// The position of an entry's span.
pub spec fn Entries.level_of(self, entry: Int) -> Int {
  @spans.find_where(span => entry < span.end) else @spans.size
}

pub spec fn Entries.traits(self, entry: Int) -> u16 {
  span = @spans.get(@level_of(entry)) else return 0
  labels = @labels.get(@level_of(entry)) else return 0
  labels.get(entry - span.start)?.traits else 0
}

// The flags say that the recipe has a result on every sample.
pub spec fn Entries.allows(self, recipe: Recipe) -> Bool {
  @traits(recipe.right) & needed_on_right(recipe.operator) == needed_on_right(recipe.operator)
}

pub spec fn Entries.allows_number(self, numbering: Numbering, number: Int) -> Bool {
  numbering.recipe_of(number) is some(recipe) and @allows(recipe)
}

// The size of an entry's expression.
pub fn Entries.size_of(self, entry: Entry) -> Size {
  claim result == @level_of(entry) + 1

  @spans.partition_point(span => span.end <= entry) + 1
}

// The shape of a candidate that has this operator, and this entry as its left operand.
pub spec fn Entries.shape_with(self, operator: Operator, left: Int) -> Int {
  identities.block_shape(operator, @level_of(left) + 1)
}

// The shape of a block's candidates.
pub fn Entries.shape_of(self, block: Block) -> Shape {
  claim result == @shape_with(block.operator, block.lefts.start)

  identities.shape_of(block.operator, @size_of(block.lefts.start))
}

// The span has to be of one size, and not empty.
pub fn Entries.labels_of(self, span: Span) -> [Label] {
  claim result.size == span.count()
    and every i, label in result { label.traits == @traits(span.start + i) }

  level = @size_of(span.start) - 1
  @labels[level][span.start - @spans[level].start..span.end - @spans[level].start]
}

pub spec fn Entries.stored(self, entry: Int) -> [Row] { rows.behavior_at(@rows, entry, @width) }

// What a packed recipe gives from stored results, after any unary operator `then`.
pub spec fn Entries.results(self, packed: Packed, then: Operator?) -> [Row] {
  recipe = recipes.unpacked(packed)
  first = rows.applied(recipe.operator, @stored(recipe.left), @stored(recipe.right))
  if then is some(last) { rows.applied(last, first, []) } else { first }
}

// An entry's results, whether they're stored or not.
pub spec fn Entries.behavior(self, entry: Entry) -> [Row] {
  start = @newest_start()
  if entry < start {
    @results(recipes.itself(entry), none)
  } else {
    @results(@newest.get(entry - start) else 0, none)
  }
}

pub spec fn Entries.has(self, behavior: [Words]) -> Bool {
  opaque
  any entry in 0..@count() { rows.all_words(@behavior(entry)) == behavior }
}

// The results that the search works out for a candidate.
pub spec fn Entries.outcome(self, recipe: Recipe) -> [Words] {
  opaque
  if recipe.operator.is_unary {
    return rows.all_words(rows.applied(recipe.operator, @behavior(recipe.left), []))
  }

  rows.all_words(rows.applied(recipe.operator, @stored(recipe.left), @stored(recipe.right)))
}

pub spec fn Entries.outcome_of(self, numbering: Numbering, number: Int) -> [Words] {
  recipe = numbering.recipe_of(number) else return []
  @outcome(recipe)
}

// Returns a packed recipe that gives the entry's results from stored ones.
pub inline fn Entries.recipe_for(self, entry: Entry, newest_start: EntryCount) -> Packed {
  proved require newest_start == @newest_start()
  claim @results(result, none) == @behavior(entry) and @has(rows.all_words(@behavior(entry)))

  if entry < newest_start { recipes.itself(entry) } else { @newest[entry - newest_start] }
}

// The first leaf's results, once they're only stored.
pub fn Entries.first_behavior(self) -> List<Words> {
  require @newest_start() > 0
  claim result.size == @width and @has(result)

  proof itself_gives_stored(self, 0)
  @rows[..@width].map(row => rows.words_of(row))
}

// Calls `visit` with each entry whose fingerprint is in the group, and its bucket.
pub inline fn Entries.each_in_group(self, sorting: Sorting, group: Int, visit: fn(Entry, Int)) {
  for i, labels in @labels {
    // A size's entries are sorted by the top bits that choose a part of its perfect hash.
    sorted_bits = min(perfect_hash.part_count(labels.size).trailing_zeros(), sorting.group_bits)
    wanted = group >> (sorting.group_bits - sorted_bits)
    shift = parcels.prefix_bits - sorted_bits
    start = labels.partition_point(label => (Int(label.prefix) >> shift) < wanted)
    end = labels.partition_point(label => (Int(label.prefix) >> shift) <= wanted)
    first = @spans[i].start + start
    for at, label in labels[start..end] {
      if sorting.group_of(label.prefix) == group {
        visit(first + at, sorting.bucket_of(label.prefix))
      }
    }
  }
}

// Works out a behavior and its fingerprint for as many of the recipes as there's room for, and
// applies any unary operator `then` to each. The rest are only prefetched. It's quickest when equal
// operators are together.
pub simd fn Entries.evaluate(
  self,
  packed: [Packed],
  then: Operator?,
  hasher: Hasher,
  edit behaviors: [Words],
  edit fingerprints: [u64],
) {
  require fingerprints.size <= packed.size, then?.is_unary != false
  claim @are_evaluated(behaviors, packed[..fingerprints.size], then)

  (stored, finish) = (@rows[..], Unary.new(then))
  rows.with_width(@width, width => {
    for start in 0..fingerprints.size by batch_size {
      invariant @are_evaluated(behaviors, packed[..min(start, fingerprints.size)], then)

      end = min(start + batch_size, fingerprints.size)
      for later in packed[if start == 0 { 0 } else { end }..min(end + batch_size, packed.size)] {
        // The smaller operand is usually in the cache.
        rows.prefetch(stored, max(recipes.left_of(later), recipes.right_of(later)), width)
      }

      var at: Size = start
      while at < end {
        invariant start <= at <= end and @are_evaluated(behaviors, packed[..at], then)

        rows.with_operator(Operator.all[recipes.operator_number(packed[at])], operator => {
          while at < end and recipes.operator_number(packed[at]) == Int(operator) {
            invariant start <= at <= end and @are_evaluated(behaviors, packed[..at], then)

            lefts = stored.chunk(recipes.left_of(packed[at]), width)
            rights = stored.chunk(recipes.right_of(packed[at]), width)
            rows.put_result(edit behaviors, at, operator, lefts, rights, finish)
            proof rows.unary_is_applied(then, rows.applied(operator, lefts, rights))
            at += 1
          }
        })
      }

      hasher.fingerprint_each(behaviors[start * width..], width, edit fingerprints[start..end])
    }
  })
}

pub spec fn Entries.are_evaluated(
  self,
  behaviors: [Words],
  packed: [Packed],
  then: Operator?,
) -> Bool {
  every i, recipe in packed {
    rows.behavior_at(behaviors, i, @width) == rows.all_words(@results(recipe, then))
  }
}

// Adds the entries of the next size, whose codes are in the segments.
pub fn Entries.add_level(
  edit self,
  numbering: Numbering,
  level: [Segment],
  span: Span,
  hasher: Hasher,
) {
  require span.start == @count()
  proved require @is_whole() and every block in numbering.blocks { block.is_over(@spans) }
  proved require span.count() == segments.codes_of(level).size
  proved require every code in segments.codes_of(level) { 0 <= code < numbering.count }
  claim @extends(old self, numbering, segments.codes_of(level))

  @store_newest(hasher)
  reader = LevelReader.new(self, numbering, level)
  spec codes = segments.codes_of(level)
  var labels = List.filled(span.count(), Label { prefix: 0, traits: 0 })
  var packed = List.filled(span.count(), u64(0))
  parallel.each_index(span.count().ceil_div(entries_per_pass), pass => {
    invariant every i in 0..min(pass * entries_per_pass, codes.size) {
      @reads_as(numbering, codes[i], packed[i], labels[i].traits)
    }

    reader.read(
      self,
      numbering,
      level,
      pass * entries_per_pass,
      edit labels.chunk_up_to(pass, entries_per_pass),
      edit packed.chunk_up_to(pass, entries_per_pass),
    )
  })

  @newest = packed
  @spans.push(span)
  @labels.push(labels)
}

// Turns a level's codes into recipes and labels. `bounds` has each segment's first slot.
type LevelReader {
  bounds: List<Int>,
  finder: BlockFinder,
  decoders: List<Decoder>,
  shapes: List<Shape>,
}

fn LevelReader.new(known: Entries, numbering: Numbering, level: [Segment]) -> LevelReader {
  claim result.is_for(known, numbering, level)

  var bounds: List<Int> = [0]
  for i, segment in level { bounds.push(bounds[i] + segment.count) }

  LevelReader {
    bounds,
    finder: BlockFinder.new(numbering),
    decoders: numbering.blocks.map(block => Decoder.new(block)),
    shapes: numbering.blocks.map(block => known.shape_of(block)),
  }
}

inline fn LevelReader.read(
  self,
  known: Entries,
  numbering: Numbering,
  level: [Segment],
  first: Size,
  edit labels: [Label],
  edit packed: [Packed],
) {
  spec codes = segments.codes_of(level)
  require labels.size == packed.size
  proved require @is_for(known, numbering, level)
    and every block in numbering.blocks { block.is_over(known.spans) }
  proved require first + labels.size <= codes.size
    and every code in codes { 0 <= code < numbering.count }
  claim every i, label in labels {
    known.reads_as(numbering, codes[first + i], packed[i], label.traits)
  }

  var at = @bounds.partition_point(bound => bound <= first) - 1
  for i in 0..labels.size {
    while @bounds[at + 1] <= first + i { at += 1 }
    slot: Size = first + i - @bounds[at]
    (code, mark) = (level[at].code(slot), level[at].marks[slot])
    proof segments.code_is_at(level, at, slot)
    block = @finder.block_of(code)
    prove block == numbering.block_of(code)
    packed[i] = @decoders[block].recipe(code - numbering.blocks[block].first)
    labels[i] = Label.new(mark.prefix(), @shapes[block], mark.is_arithmetic())
    proof code_is_read(known, numbering, numbering.blocks[block], code, packed[i], labels[i].traits)
  }
}

fn Entries.store_newest(edit self, hasher: Hasher) {
  proved require @is_whole()
  claim @stores(old self)

  (start, width) = (@newest_start(), @width)
  var stored = List.filled(@count() * width, rows.zeros)
  stored[..start * width].parallel_chunks(65_536, (at, edit chunk) => {
    chunk.copy_from(@rows[at..at + chunk.size])
  })

  @evaluate_newest(hasher, edit stored[start * width..])
  prove every entry in 0..@count() {
    rows.behavior_at(stored, entry, width) == @behavior(entry)
  } by {
    entry_is_stored(self, stored, entry)
  }

  add_all_flags(edit @labels[@labels.size - 1], stored[start * width..], width)
  @rows = stored
  @newest = []
  prove every entry in 0..@count() { @has_traits_from(old self, entry) } by {
    if entry >= start { rows.behavior_in_suffix(@rows, start, entry, width) }
  }
}

fn Entries.evaluate_newest(self, hasher: Hasher, edit stored: [Row]) {
  require stored.size == @newest.size * @width
  claim every i, recipe in @newest {
    rows.behavior_at(stored, i, @width) == @results(recipe, none)
  }

  per_pass = entries_per_pass.ceil_div(@width)
  rows_per_pass = per_pass * @width
  parallel.each_index(@newest.size.ceil_div(per_pass), pass => {
    invariant every i in 0..min(pass * per_pass, @newest.size) {
      rows.behavior_at(stored, i, @width) == @results(@newest[i], none)
    }

    packed = @newest[pass * per_pass..].first_items(per_pass)
    @evaluate_rows(packed, hasher, edit stored.chunk_up_to(pass, rows_per_pass))
  })
}

fn Entries.evaluate_rows(self, packed: [Packed], hasher: Hasher, edit out: [Row]) {
  require out.size == packed.size * @width
  claim every i, recipe in packed { rows.behavior_at(out, i, @width) == @results(recipe, none) }

  var fingerprints = List.filled(packed.size, u64(0))
  var behaviors = List.filled(out.size, rows.no_words)
  @evaluate(packed, none, hasher, edit behaviors, edit fingerprints)
  for i, edit row in out { row = rows.row_of(behaviors[i]) }
  prove every i, recipe in packed {
    rows.behavior_at(out, i, @width) == @results(recipe, none)
  } by {
    rows.rows_are_read_back(behaviors, out, i, @width, @results(recipe, none))
  }
}

fn add_all_flags(edit labels: [Label], behaviors: [Row], width: Size) {
  claim every i, label in labels {
    label.traits == (old labels)[i].traits | flags_of(rows.behavior_at(behaviors, i, width))
  }

  per_pass = entries_per_pass.ceil_div(width)
  labels.parallel_chunks(per_pass, (at, edit chunk) => {
    invariant every i, label in labels {
      label.traits
        == (old labels)[i].traits
          | if i < at { flags_of(rows.behavior_at(behaviors, i, width)) } else { 0 }
    }

    add_flags(edit chunk, behaviors, at, width)
  })
}

simd fn add_flags(edit labels: [Label], behaviors: [Row], first: Size, width: Size) {
  claim every i, label in labels {
    label.traits == (old labels)[i].traits | flags_of(rows.behavior_at(behaviors, first + i, width))
  }

  for i, edit label in labels {
    label.traits |= find_flags(behaviors.chunk(first + i, width))
  }
}

inline fn find_flags(behavior: [Row]) -> u16 {
  claim result == flags_of(behavior)

  var can_divide = true, can_shift = true
  for i, row in behavior {
    invariant can_divide == rows.is_defined_on(:divide, behavior[..i])
      and can_shift == rows.is_defined_on(:shift_left, behavior[..i])

    can_divide &= rows.is_defined(:divide, row)
    can_shift &= rows.is_defined(:shift_left, row)
  }

  (u16(can_divide) * nonzero) | (u16(can_shift) * shift_count)
}
