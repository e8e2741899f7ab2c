// The search's second phase, which finds the first candidate for each new behavior.
//
// Equal behaviors have equal fingerprints, and so are in one bucket. Its entries and candidates are
// evaluated again and compared in a table that's small enough for a core's cache.
import hint
import ./candidates { rows_per_batch }
import ./entries { Entries }
import ./numbering { Numbering, entry_bits }
import ./operators { Operator }
import ./parcels { Parcel, Sorting, max_buckets }
import ./perfect_hash { Key }
import ./rows { Hasher, Row }

// Two different behaviors have one fingerprint, so the search has to start over with another seed.
pub data Collision {}

// The candidates whose fingerprints have the same top bits.
pub type Group {
  number: Size,
  // The numbers of the candidates that have won so far, by bucket. They come before any parcel's.
  winners: List<List<Int>> = [],
  parcels: List<Parcel> = [],
}

pub fn Group.new(number: Size) -> Group { Group { number } }

// Parcels have to be added in the order of their candidates.
pub fn Group.add(edit self, take parcel: Parcel) {
  if parcel.size() > 0 { @parcels.push(parcel) }
}

pub fn Group.winner_count(self) -> Size { @winners.sum(numbers => numbers.size) }

// Works on one group after another, and keeps its lists between them.
pub type Sifter {
  known: read Entries,
  numbering: read Numbering,
  hasher: Hasher,
  sorting: Sorting,
  // Each bucket's entries, and then its candidates' numbers.
  buckets: [List<Int>; max_buckets] = [List<Int>(); max_buckets],
  recipes: List<u64> = [],
  table: Table = Table {},
}

pub fn Sifter.new(
  known: Entries,
  numbering: Numbering,
  hasher: Hasher,
  sorting: Sorting,
) -> Sifter {
  Sifter { known, numbering, hasher, sorting }
}

// Replaces the group's parcels with its winners.
pub fn Sifter.compact(edit self, edit group: Group) {
  var winners = List<List<Int>>()
  @sift(edit group, keys => winners.push(keys.map(key => Int(key.value))))
  group.winners = winners
}

// Empties the group, and calls `visit` with each bucket's new behaviors. A key's value is the
// number of the first candidate that has its behavior.
pub fn Sifter.sift(edit self, edit group: Group, visit: fn([Key])) {
  for edit numbers in @buckets { numbers.clear() }
  @known.each_in_group(@sorting, group.number, (entry, bucket) => @buckets[bucket].push(entry))
  entry_counts = @buckets.map(numbers => numbers.size)
  for bucket, numbers in group.winners.take() { @buckets[bucket].extend(numbers) }
  for parcel in group.parcels.take() { parcel.unpack(@sorting, edit @buckets) }

  for bucket in 0..@sorting.buckets_per_group() {
    numbers = @buckets[bucket][..]
    @recipes.grow_to(numbers.size, 0)
    edit recipes = @recipes[..numbers.size]
    runs = decode(@known, @numbering, numbers, entry_counts[bucket], edit recipes)
    @table.reset(numbers.size, @known.width)
    var start = 0
    for run in runs {
      while start < run.end {
        end = min(run.end, start + @table.fingerprints.size)
        @table.add_batch(@known, @hasher, recipes[start..], run.then, numbers[start..end])
        start = end
      }
    }

    visit(@table.keys[1 + entry_counts[bucket]..@table.count])
  }
}

// Consecutive recipes. The operand of a unary candidate isn't stored, so its recipe is the
// operand's, and `then` is applied to that.
type Run { end: Size, then: Operator? }

simd fn decode(
  known: Entries,
  numbering: Numbering,
  numbers: [Int],
  entry_count: Size,
  edit recipes: [u64],
) -> List<Run> {
  require recipes.size == numbers.size

  newest_start = known.newest_start()
  for i, entry in numbers[..entry_count] { recipes[i] = known.recipe_for(entry, newest_start) }

  var runs = List<Run>(), at = entry_count
  while at < numbers.size {
    first_number = if numbers[at] < numbering.count { 0 } else { numbering.count }
    block = numbering.blocks[numbering.block_of(numbers[at] - first_number)]
    (start, end) = (first_number + block.first, first_number + block.end())
    if block.operator.is_unary {
      runs.push(Run { end: at, then: none })
      while at < numbers.size and numbers[at] < end {
        recipes[at] = known.newest[numbers[at] - start]
        at += 1
      }

      runs.push(Run { end: at, then: block.operator })
    } else {
      first = entries.pack(block.operator, block.lefts.start, block.rights.start)
      columns = u64(block.rights.count())
      while at < numbers.size and numbers[at] < end {
        offset = u64(numbers[at] - start)
        recipes[at] = first + ((offset / columns) << entry_bits) + offset % columns
        at += 1
      }
    }
  }

  runs.push(Run { end: at, then: none })
  runs
}

// One bucket's distinct behaviors, in the order that they were first seen, starting at position 1.
type Table {
  count: Size = 1,
  keys: List<Key> = [],
  behaviors: List<Row> = [],
  // Open addressing. Each slot has a position, or 0 if it's vacant, as at least half are.
  slots: List<u32> = [],
  // For each candidate in a batch: its results, its fingerprint and its behavior's position.
  results: List<Row> = [],
  fingerprints: List<u64> = [],
  positions: List<u32> = [],
}

fn Table.reset(edit self, capacity: Size, width: Size) {
  @count = 1
  @keys.grow_to(1, Key { fingerprint: 0, value: 0 })
  @slots.clear()
  @slots.grow_to(2 << capacity.bit_width(), 0)
  batch_size = rows_per_batch.ceil_div(width)
  @results.grow_to(batch_size * width, rows.zeros)
  @fingerprints.grow_to(batch_size, 0)
  @positions.grow_to(batch_size, 0)
}

fn Table.add_batch(
  edit self,
  known: Entries,
  hasher: Hasher,
  recipes: [u64],
  then: Operator?,
  numbers: [Int],
) {
  (size, width, first_new) = (numbers.size, known.width, @count)
  edit results = @results[..size * width]
  known.evaluate(recipes, edit results)
  if then is some(operator) { rows.apply_unary(operator, edit results) }
  hasher.fingerprint_each(results, width, edit @fingerprints[..size])

  @keys.grow_to(@count + size, Key { fingerprint: 0, value: 0 })
  @behaviors.grow_to((@count + size) * width, rows.zeros)
  @count =
    place(edit @slots, edit @keys, @count, @fingerprints[..size], numbers, edit @positions[..size])

  // Equal fingerprints aren't trusted, since dropping a new behavior would let a longer expression
  // pass for the shortest.
  if not store_or_compare(edit @behaviors, first_new, results, @positions[..size], width) {
    fail Collision {}
  }
}

// Gives each new fingerprint the next position, and returns the new count. Whether one is new can't
// be predicted, so each is written there and then counted or not.
simd fn place(
  edit slots: [u32],
  edit keys: [Key],
  old_count: Size,
  fingerprints: [u64],
  numbers: [Int],
  edit positions: [u32],
) -> Size {
  require slots.size.is_power_of_two()
  require numbers.size == fingerprints.size, positions.size == fingerprints.size

  mask = slots.size - 1
  var count = u32(old_count)
  for i, fingerprint in fingerprints {
    var at = Int(fingerprint >> 8) & mask
    var seen = slots[at]
    while (seen != 0) & (keys[seen].fingerprint != fingerprint) {
      hint.cold_path()
      at = (at + 1) & mask
      seen = slots[at]
    }

    is_new = u32(seen == 0)
    position = seen | (count * is_new)
    (slots[at], positions[i]) = (position, position)
    keys[count] = Key { fingerprint, value: u64(numbers[i]) }
    count += is_new
  }

  count
}

// Stores the new behaviors, and returns whether each of the others is the one at its position.
simd fn store_or_compare(
  edit behaviors: [Row],
  first_new: Size,
  results: [Row],
  positions: [u32],
  any_width: Size,
) -> Bool {
  var differences = rows.zeros, next = first_new
  rows.with_width(any_width, width => {
    for i, position in positions {
      for row in 0..width { behaviors[next * width + row] = results[i * width + row] }
      next += Int(Int(position) == next)
    }

    for i, position in positions {
      for row in 0..width {
        (kept, result) = (behaviors[Int(position) * width + row], results[i * width + row])
        differences = rows.apply(:bit_or, differences, rows.apply(:bit_xor, kept, result))
      }
    }
  })

  rows.are_equal(differences, rows.zeros)
}
