// The search's first phase, which fingerprints candidates and packs their numbers into parcels.
//
// The first candidate for a behavior is kept, and plain arithmetic makes the better hint. So a
// candidate's number is its code if it's all arithmetic, and otherwise that plus the count of
// codes. This phase may leave out any candidate whose behavior an earlier one has, or an entry.
import masks
import ./entries { Entries, Label }
import ./identities { Losers, Pruning }
import ./numbering { Block, Code, Numbering, Span }
import ./operators { Operator }
import ./parcels { Packer, Parcel, Sorting }
import ./rows { Hasher, Words }

// The results of this many rows fit in a core's first cache, and of this many in its second.
const rows_per_batch = 256
const recent_rows = 8192

// Operands come in ascending order, so the loops ask for the entry that's this far ahead.
const prefetch_distance = 96

// The candidates of one kind among some codes.
pub data Job { start: Code, end: Code, wants_arithmetic: Bool }

pub fn Job.run(
  self,
  known: Entries,
  numbering: Numbering,
  pruning: Pruning,
  hasher: Hasher,
  sorting: Sorting,
) -> List<Parcel> {
  first_number = if @wants_arithmetic { 0 } else { numbering.count }
  var batch = Batch.new(known.width, hasher, Packer.new(sorting, first_number + @start))
  for block in numbering.blocks[numbering.block_of(@start)..] {
    if block.first >= @end { break }
    if @wants_arithmetic and not block.operator.is_arithmetic() { continue }
    var at = max(@start, block.first)
    end = min(@end, block.end())
    if often_repeats(block.operator) { batch.make_room_for_recent(known, end - at) }
    losers = pruning.losers(known.shape_of(block))
    while at < end {
      (lefts, rights) = rectangle(block, at, end)
      sweep = Sweep {
        block,
        losers,
        lefts,
        rights,
        first_number,
        wants_arithmetic: @wants_arithmetic,
      }

      if block.operator.is_unary {
        batch.add_unary(known, sweep)
      } else {
        batch.add_binary(known, sweep)
      }

      at += lefts.count() * rights.count()
    }
  }

  batch.packer.finish()
}

// These lose information, so a few behaviors are most of their results.
fn often_repeats(operator: Operator) -> Bool {
  operator is :divide | :remainder | :bit_and | :bit_or | :shift_right
}

// Returns the operands of the codes from `start` on: whole rows of the block, or else part of one.
fn rectangle(block: Block, start: Code, end: Code) -> (Span, Span) {
  first = block.recipe(start)
  whole_rows = (end - start) / block.rights.count()
  if first.right == block.rights.start and whole_rows > 0 {
    return (Span { start: first.left, end: first.left + whole_rows }, block.rights)
  }

  (
    Span { start: first.left, end: first.left + 1 },
    Span { start: first.right, end: min(block.rights.end, first.right + end - start) },
  )
}

// The candidates of one kind that have these operands.
type Sweep {
  block: Block,
  losers: read Losers,
  lefts: Span,
  rights: Span,
  first_number: Int,
  wants_arithmetic: Bool,
}

// A candidate's number is this plus its right operand.
inline fn Sweep.number_base(self, left: Int) -> Int {
  @first_number
    + @block.first
    + (left - @block.lefts.start) * @block.rights.count()
    - @block.rights.start
}

// An operand's entry number, and below it a bit that says whether it's all arithmetic.
type Operand = u32

inline fn entry_of(operand: Operand) -> Int { Int(operand >> 1) }

inline fn is_arithmetic(operand: Operand) -> Bool { operand & 1 == 1 }

// Returns the entries in the span whose flags under `mask` are `wanted`, apart from the losers.
simd fn select(
  known: Entries,
  span: Span,
  losers: [Bool],
  mask: u16,
  wanted: u16,
) -> List<Operand> {
  labels = known.labels_of(span)
  var selected = List<Operand>(), count = 0
  for start in 0..labels.size by 64 {
    some_labels = labels[start..].first_items(64)
    var matches: u64 = 0
    if some_labels.size == 64 {
      matches = masks.bitmask_x64(i => some_labels[i].traits & mask == wanted)
    } else {
      for i, label in some_labels { matches |= u64(label.traits & mask == wanted) << i }
    }

    selected.grow_to(count + 64, 0)
    while matches != 0 {
      i = masks.first_set_bit(matches)
      selected[count] =
        u32(2 * (span.start + start + i)) | u32(some_labels[i].traits & entries.arithmetic)
      count += Int(not losers[some_labels[i].shape()])
      matches = masks.clear_first_set_bit(matches)
    }
  }

  selected.truncate(count)
  selected
}

// Room for some candidates between their evaluation and their packing.
type Batch {
  width: Size,
  hasher: Hasher,
  packer: Packer,
  behaviors: List<Words>,
  numbers: List<Int>,
  fingerprints: List<u64>,
  are_fresh: List<Bool>,
  // Behaviors that this job has seen, each in a place that its fingerprint chooses.
  recent: List<Words> = [],
}

fn Batch.new(width: Size, hasher: Hasher, take packer: Packer) -> Batch {
  capacity = rows_per_batch.ceil_div(width)
  Batch {
    width,
    hasher,
    packer,
    behaviors: List.filled(capacity * width, rows.no_words),
    numbers: List.filled(capacity, 0),
    fingerprints: List.filled(capacity, u64(0)),
    are_fresh: List.filled(capacity, false),
  }
}

fn Batch.make_room_for_recent(edit self, known: Entries, code_count: Size) {
  places = min(recent_rows.ceil_div(@width), code_count)

  // An empty place has the first leaf's behavior, which no candidate can win.
  if @recent.size < places * @width {
    @recent = known.rows[..@width].map(row => rows.words_of(row)).repeat(places)
  }
}

fn Batch.add_unary(edit self, known: Entries, sweep: Sweep) {
  operator = sweep.block.operator
  mask = if operator.is_arithmetic() { entries.arithmetic } else { 0 }
  wanted = if sweep.wants_arithmetic { mask } else { 0 }
  operands = select(known, sweep.lefts, sweep.losers.lefts, mask, wanted)
  newest_start = known.newest_start()
  packed = operands.map(operand => known.newest[entry_of(operand) - newest_start])
  for start in 0..operands.size by @numbers.size {
    count = min(@numbers.size, operands.size - start)
    known.evaluate(packed[start..], operator, @hasher, edit @behaviors, edit @fingerprints[..count])
    for i in 0..count {
      @numbers[i] = sweep.number_base(entry_of(operands[start + i]))
    }

    @packer.add(@numbers[..count], @fingerprints[..count])
  }
}

fn Batch.add_binary(edit self, known: Entries, sweep: Sweep) {
  operator = sweep.block.operator
  kind = if sweep.wants_arithmetic { entries.arithmetic } else { 0 }
  lefts = select(known, sweep.lefts, sweep.losers.lefts, kind, kind)
  if lefts.is_empty() { return }
  needed = entries.needed_on_right(operator) | kind
  rights = select(known, sweep.rights, sweep.losers.rights, needed, needed)
  if rights.is_empty() { return }

  // An arithmetic left operand has already been tried with the arithmetic right ones.
  if operator.is_arithmetic()
      and not sweep.wants_arithmetic
      and lefts.any(left => is_arithmetic(left)) {
    @add_pairs(known, sweep, lefts, rights, rights.filter(right => not is_arithmetic(right)))
  } else {
    @add_pairs(known, sweep, lefts, rights, rights)
  }
}

// Pairs each left operand with `rights`, or with `fewer_rights` if it's arithmetic.
fn Batch.add_pairs(
  edit self,
  known: Entries,
  sweep: Sweep,
  lefts: [Operand],
  rights: [Operand],
  fewer_rights: [Operand],
) {
  capacity = @numbers.size
  is_symmetric = sweep.block.operator.commutes and sweep.block.lefts == sweep.block.rights
  if rights.size <= capacity and not is_symmetric {
    for some_lefts in lefts.chunks(capacity / rights.size) {
      @add_batch(known, sweep, some_lefts, rights, fewer_rights)
    }

    return
  }

  for left in lefts {
    partners = if is_arithmetic(left) { fewer_rights } else { rights }
    first = if is_symmetric { partners.partition_point(right => right < left) } else { 0 }
    for some_rights in partners[first..].chunks(capacity) {
      @add_batch(known, sweep, [left], some_rights, some_rights)
    }
  }
}

fn Batch.add_batch(
  edit self,
  known: Entries,
  sweep: Sweep,
  lefts: [Operand],
  rights: [Operand],
  fewer_rights: [Operand],
) {
  var count = @evaluate(known, sweep, lefts, rights, fewer_rights)
  @hasher.fingerprint_each(@behaviors, @width, edit @fingerprints[..count])
  if often_repeats(sweep.block.operator) { count = @drop_recent(count) }
  @packer.add(@numbers[..count], @fingerprints[..count])
}

// Returns the number of pairs.
simd fn Batch.evaluate(
  edit self,
  known: Entries,
  sweep: Sweep,
  lefts: [Operand],
  rights: [Operand],
  fewer_rights: [Operand],
) -> Size {
  stored = known.rows[..]
  (base, columns) = (sweep.number_base(0), sweep.block.rights.count())
  edit numbers = @numbers[..]
  edit behaviors = @behaviors[..]
  var count: Size = 0
  rows.with_width(@width, width => rows.with_operator(sweep.block.operator, operator => {
    for left in lefts {
      left_rows = stored.chunk(entry_of(left), width)
      rows.prefetch(stored, entry_of(left) + prefetch_distance, width)
      left_base = base + entry_of(left) * columns
      for right in if is_arithmetic(left) { fewer_rights } else { rights } {
        right_rows = stored.chunk(entry_of(right), width)
        rows.prefetch(stored, entry_of(right) + prefetch_distance, width)
        edit behavior = behaviors.chunk(count, width)
        for row in 0..width {
          behavior[row] = rows.words_of(rows.apply(operator, left_rows[row], right_rows[row]))
        }

        numbers[count] = left_base + entry_of(right)
        count += 1
      }
    }
  }))

  count
}

// Returns how many of the first `count` candidates are left.
simd fn Batch.drop_recent(edit self, count: Size) -> Size {
  places = u64(@recent.size / @width)
  edit recent = @recent[..]
  edit numbers = @numbers[..count]
  edit fingerprints = @fingerprints[..count]
  edit are_fresh = @are_fresh[..count]
  behaviors = @behaviors[..]
  rows.with_width(@width, width => {
    for i, fingerprint in fingerprints {
      behavior = behaviors.chunk(i, width)
      edit seen = recent.chunk(Int(fingerprint.mul_high(places)), width)
      var differences = rows.no_words
      rows.add_differences(edit differences, seen, behavior)
      for row in 0..width { seen[row] = behavior[row] }
      are_fresh[i] = not rows.is_zero(differences)
    }
  })

  // Whether a candidate repeats can't be predicted, so each is kept and then counted or not.
  var kept = 0
  for i, is_fresh in are_fresh {
    (numbers[kept], fingerprints[kept]) = (numbers[i], fingerprints[i])
    kept += Int(is_fresh)
  }

  kept
}
