// The search's first phase, which fingerprints candidates and packs their numbers into parcels.
//
// The first candidate for a behavior is kept, and plain arithmetic makes the better hint. So a
// candidate's number is its code if it's all arithmetic, and otherwise that plus the count of
// codes. This phase may leave out any candidate whose behavior an earlier one has, or an entry.
import hint
import ./entries { Entries, Label }
import ./identities { Losers, Pruning }
import ./numbering { Block, Code, Numbering, Span }
import ./operators { Operator }
import ./parcels { Packer, Parcel, Sorting }
import ./rows { Hasher, Row }

// The results of this many rows fit in a core's first cache, and of this many in its second.
pub const rows_per_batch = 256
const recent_rows = 4096

// The candidates of one kind among some codes.
pub data Job { start: Code, end: Code, wants_arithmetic: Bool }

// Returns a parcel for each group.
pub fn Job.run(
  self,
  known: Entries,
  numbering: Numbering,
  pruning: Pruning,
  hasher: Hasher,
  sorting: Sorting,
) -> List<Parcel> {
  first_number = if @wants_arithmetic { 0 } else { numbering.count }
  expected = if @wants_arithmetic { 0 } else { @end - @start }
  var batch = Batch.new(known.width, hasher, Packer.new(sorting, first_number + @start, expected))
  for block in numbering.blocks[numbering.block_of(@start)..] {
    if block.first >= @end { break }
    if @wants_arithmetic and not block.operator.is_arithmetic() { continue }
    var at = max(@start, block.first)
    end = min(@end, block.end())
    if often_repeats(block.operator) { batch.start_filtering(known, end - at) }
    losers = pruning.losers(known.shape_of(block))
    while at < end {
      (lefts, rights) = rectangle(block, at, end)
      sweep = Sweep {
        block,
        losers,
        lefts,
        rights,
        first_number,
        wants_arithmetic: @wants_arithmetic,
      }

      if block.operator.is_unary {
        batch.add_unary(known, sweep)
      } else {
        batch.add_binary(known, sweep)
      }

      at += lefts.count() * rights.count()
    }

    batch.flush()
    batch.is_filtering = false
  }

  batch.packer.finish()
}

// These lose information, so a few behaviors are most of their results.
fn often_repeats(operator: Operator) -> Bool {
  operator is :divide | :remainder | :bit_and | :bit_or | :shift_right
}

// Returns the operands of the codes from `start` on: whole rows of the block, or else part of one.
fn rectangle(block: Block, start: Code, end: Code) -> (Span, Span) {
  first = block.recipe(start)
  whole_rows = (end - start) / block.rights.count()
  if first.right == block.rights.start and whole_rows > 0 {
    return (Span { start: first.left, end: first.left + whole_rows }, block.rights)
  }

  (
    Span { start: first.left, end: first.left + 1 },
    Span { start: first.right, end: min(block.rights.end, first.right + end - start) },
  )
}

// The candidates of one kind that have these operands.
type Sweep {
  block: Block,
  losers: read Losers,
  lefts: Span,
  rights: Span,
  first_number: Int,
  wants_arithmetic: Bool,
}

// A candidate's number is this plus its right operand.
inline fn Sweep.number_base(self, left: Int) -> Int {
  @first_number
    + @block.first
    + (left - @block.lefts.start) * @block.rights.count()
    - @block.rights.start
}

// Returns the entries in the span whose flags under `mask` are `wanted`, apart from the losers.
simd fn select(known: Entries, span: Span, losers: [Bool], mask: u16, wanted: u16) -> List<u32> {
  labels = known.labels_of(span)
  var selected = List.filled(labels.size, u32(0)), count = 0
  for i, label in labels {
    selected[count] = u32(span.start + i)
    count += Int((label.traits & mask == wanted) & (not losers[label.shape()]))
  }

  selected.truncate(count)
  selected
}

// Candidates that have been evaluated, and not yet packed.
type Batch {
  width: Size,
  hasher: Hasher,
  packer: Packer,
  count: Size = 0,
  results: List<Row>,
  numbers: List<Int>,
  fingerprints: List<u64>,
  is_filtering: Bool = false,
  // Behaviors that this job has seen, each in a place that its fingerprint chooses.
  recent: List<Row> = [],
}

fn Batch.new(width: Size, hasher: Hasher, take packer: Packer) -> Batch {
  capacity = rows_per_batch.ceil_div(width)
  Batch {
    width,
    hasher,
    packer,
    results: List.filled(capacity * width, rows.zeros),
    numbers: List.filled(capacity, 0),
    fingerprints: List.filled(capacity, u64(0)),
  }
}

fn Batch.start_filtering(edit self, known: Entries, code_count: Size) {
  @is_filtering = true
  places = min(recent_rows.ceil_div(@width), code_count)

  // An empty place has the first leaf's behavior, which no candidate can win.
  if @recent.size < places * @width { @recent = known.rows[..@width].repeat(places) }
}

fn Batch.add_unary(edit self, known: Entries, sweep: Sweep) {
  operator = sweep.block.operator
  mask = if operator.is_arithmetic() { entries.arithmetic } else { 0 }
  operands = select(
    known,
    sweep.lefts,
    sweep.losers.lefts,
    mask,
    if sweep.wants_arithmetic { mask } else { 0 },
  )
  newest_start = known.newest_start()
  recipes = operands.map(operand => known.newest[Int(operand) - newest_start])
  for start in 0..operands.size by @numbers.size {
    @count = min(@numbers.size, operands.size - start)
    known.evaluate(recipes[start..], edit @results[..@count * @width])
    rows.apply_unary(operator, edit @results[..@count * @width])
    for i in 0..@count { @numbers[i] = sweep.number_base(operands[start + i]) }
    @flush()
  }
}

fn Batch.add_binary(edit self, known: Entries, sweep: Sweep) {
  operator = sweep.block.operator
  needed = entries.needed_on_right(operator)
  with_kind = needed | entries.arithmetic

  // Which right operands make a candidate of the wanted kind depends on the left one's kind.
  if sweep.wants_arithmetic {
    lefts = select(known, sweep.lefts, sweep.losers.lefts, entries.arithmetic, entries.arithmetic)
    if lefts.is_empty() { return }
    rights = select(known, sweep.rights, sweep.losers.rights, with_kind, with_kind)
    @add_pairs(known, sweep, lefts, rights, rights)
  } else {
    lefts = select(known, sweep.lefts, sweep.losers.lefts, 0, 0)
    rights = select(known, sweep.rights, sweep.losers.rights, needed, needed)
    if operator.is_arithmetic() {
      @add_pairs(
        known,
        sweep,
        lefts,
        rights,
        select(known, sweep.rights, sweep.losers.rights, with_kind, needed),
      )
    } else {
      @add_pairs(known, sweep, lefts, rights, rights)
    }
  }
}

simd fn Batch.add_pairs(
  edit self,
  known: Entries,
  sweep: Sweep,
  lefts: [u32],
  rights_of_other: [u32],
  rights_of_arithmetic: [u32],
) {
  is_symmetric = sweep.block.operator.commutes and sweep.block.lefts == sweep.block.rights
  labels = known.labels_of(sweep.lefts)
  stored = known.rows[..]
  capacity = @numbers.size
  rows.with_width(@width, width => rows.with_operator(sweep.block.operator, operator => {
    var count = @count
    for left in lefts {
      is_arithmetic = labels[Int(left) - sweep.lefts.start].traits & entries.arithmetic != 0
      var rights = if is_arithmetic { rights_of_arithmetic } else { rights_of_other }
      if is_symmetric {
        rights = rights[rights.partition_point(right => right < left)..]
      }

      base = sweep.number_base(left)
      for right in rights {
        for row in 0..width {
          @results[count * width + row] =
            rows.apply(operator, stored[Int(left) * width + row], stored[Int(right) * width + row])
        }

        @numbers[count] = base + right
        count += 1
        if count == capacity {
          @count = count
          @flush()
          count = 0
        }
      }
    }

    @count = count
  }))
}

simd fn Batch.flush(edit self) {
  hint.no_inline()

  @hasher.fingerprint_each(@results, @width, edit @fingerprints[..@count])
  if @is_filtering { @drop_recent() }
  for i, fingerprint in @fingerprints[..@count] { @packer.add(@numbers[i], fingerprint) }
  @count = 0
}

// Whether a candidate repeats can't be predicted, so each is kept and then counted or not.
simd fn Batch.drop_recent(edit self) {
  places = u64(@recent.size / @width)
  edit recent = @recent[..]
  edit numbers = @numbers[..@count]
  edit fingerprints = @fingerprints[..@count]
  results = @results[..]
  var kept = 0
  rows.with_width(@width, width => {
    for i in 0..fingerprints.size {
      fingerprint = fingerprints[i]
      place = Int(fingerprint.mul_high(places))
      var is_repeat = true
      for row in 0..width {
        result = results[i * width + row]
        is_repeat &= rows.are_equal(recent[place * width + row], result)
        recent[place * width + row] = result
      }

      (numbers[kept], fingerprints[kept]) = (numbers[i], fingerprint)
      kept += Int(not is_repeat)
    }
  })

  @count = kept
}
