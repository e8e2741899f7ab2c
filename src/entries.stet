// What's known of the entries only during the search.
//
// Each size has several times the entries of the last, and those of the newest size are only the
// operands of unary operators. So their results aren't stored, but worked out from their recipes.
import parallel
import ./catalogs { Catalog }
import ./identities { Shape }
import ./numbering { Block, Entry, EntryCount, Numbering, Recipe, Span, TooLarge }
import ./operators { Operator }
import ./parcels { Prefix, Sorting }
import ./perfect_hash
import ./recipes { BlockFinder, Decoder, Packed }
import ./rows { Hasher, Row, Unary, Words }
import ./segments { Segment }

// Operands are prefetched one batch of recipes ahead.
const batch_size = 64

// The flags of an entry. Its expression is all arithmetic, or it can be a divisor or a shift's
// count. The last two are only known once its results are stored.
pub const arithmetic: u16 = 1
pub const nonzero: u16 = 2
pub const shift_count: u16 = 4
const flag_bits = 3

const entries_per_pass = 8192

// `traits` has the flags, and above them the entry's shape.
pub data Label { prefix: Prefix, traits: u16 }

inline fn Label.new(prefix: Prefix, shape: Shape, is_arithmetic: Bool) -> Label {
  Label { prefix, traits: (shape << flag_bits) | (u16(is_arithmetic) * arithmetic) }
}

pub inline fn Label.shape(self) -> Size { Int(@traits >> flag_bits) }

pub spec fn Entries.shape(self, entry: Int) -> Int { Int(@traits(entry) >> flag_bits) }

// The flags that an operator's right operand needs, for it to have a result.
pub fn needed_on_right(operator: Operator) -> u16 {
  match operator {
    :divide | :remainder => nonzero
    :shift_left | :shift_right => shift_count
    else => 0
  }
}

pub type Entries {
  // The number of rows in one behavior.
  pub readonly width: Size,
  // The entries of each size, starting with size 1, and their labels.
  pub readonly spans: List<Span>,
  pub readonly labels: List<List<Label>>,
  // The results of the leaves, and of each size but the newest.
  pub readonly rows: List<Row>,
  // The packed recipes of the newest size.
  pub readonly newest: List<Packed>,
}
  claim numbering.are_consecutive(@spans, @spans.last()?.end else 0) and @labels.size == @spans.size
  claim every i, span in @spans { @labels.get(i)?.size == span.count() }
  claim @newest.size <= (@spans.last()?.count() else 0)

pub data Leaf { behavior: List<Row>, fingerprint: u64, shape: Shape }

// Takes the leaves in the order of their entry numbers.
pub fn Entries.new(width: Size, leaves: [Leaf]) -> Entries {
  Entries {
    width,
    spans: [Span { start: 0, end: EntryCount.of(leaves.size) else fail TooLarge {} }],
    labels: [leaves.map(leaf => Label.new(parcels.prefix_of(leaf.fingerprint), leaf.shape, true))],
    rows: leaves.flat_map(leaf => leaf.behavior),
    newest: List.filled_by(leaves.size, leaf => recipes.itself(leaf)),
  }
}

pub fn Entries.count(self) -> EntryCount { @spans[@spans.size - 1].end }

pub fn Entries.newest_start(self) -> EntryCount { @spans[@spans.size - 1].start }

// The position of an entry's span.
pub spec fn Entries.level_of(self, entry: Int) -> Int {
  @spans.find_where(span => entry < span.end) else @spans.size
}

pub spec fn Entries.traits(self, entry: Int) -> u16 {
  span = @spans.get(@level_of(entry)) else return 0
  labels = @labels.get(@level_of(entry)) else return 0
  labels.get(entry - span.start)?.traits else 0
}

// The flags say that the recipe has a result on every sample.
pub spec fn Entries.allows(self, recipe: Recipe) -> Bool {
  @traits(recipe.right) & needed_on_right(recipe.operator) == needed_on_right(recipe.operator)
}

pub spec fn Entries.allows_number(self, numbering: Numbering, number: Int) -> Bool {
  numbering.recipe_of(number) is some(recipe) and @allows(recipe)
}

// The size of an entry's expression.
pub fn Entries.size_of(self, entry: Entry) -> Size {
  claim result == @level_of(entry) + 1

  @spans.partition_point(span => span.end <= entry) + 1
}

// The shape of a block's candidates.
pub fn Entries.shape_of(self, block: Block) -> Shape {
  claim result == 16 * (@level_of(block.lefts.start) + 1) + Int(block.operator)

  identities.shape_of(block.operator, @size_of(block.lefts.start))
}

// The span has to be of one size, and not empty.
pub fn Entries.labels_of(self, span: Span) -> [Label] {
  claim result.size == span.count()
    and every i, label in result { label.traits == @traits(span.start + i) }

  level = @size_of(span.start) - 1
  @labels[level][span.start - @spans[level].start..span.end - @spans[level].start]
}

pub spec fn Entries.stored(self, entry: Int) -> [Row] { rows.behavior_at(@rows, entry, @width) }

// What a packed recipe gives from stored results, after any unary operator `then`.
pub spec fn Entries.results(self, packed: Packed, then: Operator?) -> [Row] {
  recipe = recipes.unpacked(packed)
  first = rows.applied(recipe.operator, @stored(recipe.left), @stored(recipe.right))
  if then is some(last) { rows.applied(last, first, []) } else { first }
}

// An entry's results, whether they're stored or not.
pub spec fn Entries.behavior(self, entry: Entry) -> [Row] {
  start = @newest_start()
  if entry < start {
    @results(recipes.itself(entry), none)
  } else {
    @results(@newest.get(entry - start) else 0, none)
  }
}

pub spec fn Entries.has(self, behavior: [Words]) -> Bool {
  opaque
  any entry in 0..@count() { rows.all_words(@behavior(entry)) == behavior }
}

// The results that the search works out for a candidate.
pub spec fn Entries.outcome(self, recipe: Recipe) -> [Words] {
  opaque
  if recipe.operator.is_unary {
    return rows.all_words(rows.applied(recipe.operator, @behavior(recipe.left), []))
  }

  rows.all_words(rows.applied(recipe.operator, @stored(recipe.left), @stored(recipe.right)))
}

pub spec fn Entries.outcome_of(self, numbering: Numbering, number: Int) -> [Words] {
  recipe = numbering.recipe_of(number) else return []
  @outcome(recipe)
}

// Returns a packed recipe that gives the entry's results from stored ones.
pub inline fn Entries.recipe_for(self, entry: Entry, newest_start: EntryCount) -> Packed {
  proved require newest_start == @newest_start()
  claim @results(result, none) == @behavior(entry) and @has(rows.all_words(@behavior(entry)))

  if entry < newest_start { recipes.itself(entry) } else { @newest[entry - newest_start] }
}

// The first leaf's results, once they're only stored.
pub fn Entries.first_behavior(self) -> List<Words> {
  require @newest_start() > 0
  claim result.size == @width and @has(result)

  proof itself_gives_stored(self, 0)
  @rows[..@width].map(row => rows.words_of(row))
}

proof fn itself_gives_stored(known: Entries, entry: Entry) {
  claim known.results(recipes.itself(entry), none) == known.stored(entry)

  prove every row in known.stored(entry) { rows.apply(:bit_or, row, row) == row }
}

// Calls `visit` with each entry whose fingerprint is in the group, and its bucket.
pub inline fn Entries.each_in_group(self, sorting: Sorting, group: Int, visit: fn(Entry, Int)) {
  for i, labels in @labels {
    // A size's entries are sorted by the top bits that choose a part of its perfect hash.
    sorted_bits = min(perfect_hash.part_count(labels.size).trailing_zeros(), sorting.group_bits)
    wanted = group >> (sorting.group_bits - sorted_bits)
    shift = parcels.prefix_bits - sorted_bits
    start = labels.partition_point(label => (Int(label.prefix) >> shift) < wanted)
    end = labels.partition_point(label => (Int(label.prefix) >> shift) <= wanted)
    first = @spans[i].start + start
    for at, label in labels[start..end] {
      if sorting.group_of(label.prefix) == group {
        visit(first + at, sorting.bucket_of(label.prefix))
      }
    }
  }
}

// Works out a behavior and its fingerprint for as many of the recipes as there's room for, and
// applies any unary operator `then` to each. The rest are only prefetched. It's quickest when equal
// operators are together.
pub simd fn Entries.evaluate(
  self,
  packed: [Packed],
  then: Operator?,
  hasher: Hasher,
  edit behaviors: [Words],
  edit fingerprints: [u64],
) {
  require fingerprints.size <= packed.size, then?.is_unary != false
  claim @are_evaluated(behaviors, packed[..fingerprints.size], then)

  (stored, finish) = (@rows[..], Unary.new(then))
  rows.with_width(@width, width => {
    for start in 0..fingerprints.size by batch_size {
      invariant @are_evaluated(behaviors, packed[..min(start, fingerprints.size)], then)

      end = min(start + batch_size, fingerprints.size)
      for later in packed[if start == 0 { 0 } else { end }..min(end + batch_size, packed.size)] {
        // The smaller operand is usually in the cache.
        rows.prefetch(stored, max(recipes.left_of(later), recipes.right_of(later)), width)
      }

      var at: Size = start
      while at < end {
        invariant start <= at <= end and @are_evaluated(behaviors, packed[..at], then)

        rows.with_operator(Operator.all[recipes.operator_number(packed[at])], operator => {
          while at < end and recipes.operator_number(packed[at]) == Int(operator) {
            invariant start <= at <= end and @are_evaluated(behaviors, packed[..at], then)

            lefts = stored.chunk(recipes.left_of(packed[at]), width)
            rights = stored.chunk(recipes.right_of(packed[at]), width)
            rows.put_result(edit behaviors, at, operator, lefts, rights, finish)
            proof rows.unary_is_applied(then, rows.applied(operator, lefts, rights))
            at += 1
          }
        })
      }

      hasher.fingerprint_each(behaviors[start * width..], width, edit fingerprints[start..end])
    }
  })
}

pub spec fn Entries.are_evaluated(
  self,
  behaviors: [Words],
  packed: [Packed],
  then: Operator?,
) -> Bool {
  every i, recipe in packed {
    rows.behavior_at(behaviors, i, @width) == rows.all_words(@results(recipe, then))
  }
}

// Adds the entries of the next size, whose codes are in the segments.
pub fn Entries.add_level(
  edit self,
  numbering: Numbering,
  level: [Segment],
  span: Span,
  hasher: Hasher,
) {
  require span.start == @count()

  @store_newest(hasher)
  var bounds: List<Int> = [0]
  for segment in level { bounds.push(bounds[bounds.size - 1] + segment.count) }

  shapes = numbering.blocks.map(block => @shape_of(block))
  (finder, decoders) =
    (BlockFinder.new(numbering), numbering.blocks.map(block => Decoder.new(block)))
  var labels = List.filled(span.count(), Label { prefix: 0, traits: 0 })
  var packed = List.filled(span.count(), u64(0))
  parallel.each_index(span.count().ceil_div(entries_per_pass), pass => {
    edit some_labels = labels.chunk_up_to(pass, entries_per_pass)
    edit some_recipes = packed.chunk_up_to(pass, entries_per_pass)
    var at = bounds.partition_point(bound => bound <= pass * entries_per_pass) - 1
    for i in 0..some_labels.size {
      while bounds[at + 1] <= pass * entries_per_pass + i { at += 1 }
      slot = pass * entries_per_pass + i - bounds[at]
      (code, mark) = (level[at].code(slot), level[at].marks[slot])
      block = finder.block_of(code)
      some_recipes[i] = decoders[block].recipe(code - numbering.blocks[block].first)
      some_labels[i] = Label.new(mark.prefix(), shapes[block], mark.is_arithmetic())
    }
  })

  @newest = packed
  @spans.push(span)
  @labels.push(labels)
}

fn Entries.store_newest(edit self, hasher: Hasher) {
  (start, width) = (@newest_start(), @width)
  per_pass = entries_per_pass.ceil_div(width)
  var stored = List.filled(@count() * width, rows.zeros)
  stored[..start * width].parallel_chunks(65_536, (at, edit chunk) => {
    chunk.copy_from(@rows[at..at + chunk.size])
  })

  stored[start * width..].parallel_chunks(per_pass * width, (at, edit chunk) => {
    var fingerprints = List.filled(chunk.size / width, u64(0))
    var behaviors = List.filled(chunk.size, rows.no_words)
    @evaluate(@newest[at / width..], none, hasher, edit behaviors, edit fingerprints)
    for i, edit row in chunk { row = rows.row_of(behaviors[i]) }
  })

  @labels[@labels.size - 1].parallel_chunks(per_pass, (at, edit chunk) => {
    add_flags(edit chunk, stored[(start + at) * width..], width)
  })

  @rows = stored
  @newest = []
}

simd fn add_flags(edit labels: [Label], behaviors: [Row], width: Size) {
  for i, edit label in labels {
    var can_divide = true, can_shift = true
    for row in behaviors.chunk(i, width) {
      can_divide &= rows.is_defined(:divide, row)
      can_shift &= rows.is_defined(:shift_left, row)
    }

    label.traits |= (u16(can_divide) * nonzero) | (u16(can_shift) * shift_count)
  }
}
