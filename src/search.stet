// Finds the behaviors of each size in turn, on all cores.
//
// A smallest expression stays smallest if an operand is swapped for the kept one that behaves the
// same. So it's enough to apply each operator to the entries of smaller sizes.
//
// Candidates are tried in batches of two phases, which need no locks. First each job evaluates a
// run of codes and sorts their fingerprints by shard. Then each shard adds those meant for it to
// its own table, in order of code, so the same candidate wins on any number of cores.
import parallel
import ./fingerprint_table { FingerprintTable, shard_bits }
import ./languages { Language }
import ./numbering { Block, Code, EntryCount, Numbering, Recipe, Span, TooLarge, entry_bits }
import ./operators { Operator }
import ./perfect_hash { Key }
import ./rows { Hasher, Row }

const shard_count = 1 << shard_bits
const jobs_per_batch = 32
const prefetch_distance = 40

// Two different behaviors have one fingerprint, so the search has to start over with another seed.
pub data Collision {}

// One part of a level's perfect hash.
pub data Part { key_count: Size, words: List<u64> }

// The behaviors whose smallest expressions have one size. The keys are in the order of their entry
// numbers, and each one's value is its code, or for a leaf its position in the language.
pub data Level { keys: List<Key>, parts: List<Part>, code_bits: Int }

// Calls `visit` with the level of each size from 1 to `size_limit`.
pub fn each_level(
  language: Language,
  size_limit: Size,
  seed: u64,
  visit: fn(Level),
  codes_per_job: Size = 32_768,
) {
  require size_limit >= 1, codes_per_job >= 1

  var search = Search {
    hasher: Hasher.new(seed),
    results: Results { width: rows.width(language.samples.size) },
    codes_per_job,
  }

  visit(search.add_leaves(language))
  for size in 2..=size_limit {
    visit(search.add_level(Numbering.new(language.operators, search.spans), size == size_limit))
  }
}

type Search {
  hasher: Hasher,
  results: Results,
  codes_per_job: Size,
  spans: List<Span> = [],
  shards: List<Shard> = List.filled_by(shard_count, _ => Shard {}),
}

fn Search.add_leaves(edit self, language: Language) -> Level {
  behaviors = List.filled_by(language.leaf_count(), position => {
    rows.pack(language.leaf(position).results(language.samples) else panic("a leaf has results"))
  })

  var positions = Map<u64, Size>(), keys = List<Key>()
  for position, behavior in behaviors {
    fingerprint = @hasher.fingerprint(behavior)
    first = positions.get_or_insert(fingerprint, position)
    if behaviors[first] != behavior { fail Collision {} }
    if first == position { keys.push(Key { fingerprint, value: u64(position) }) }
  }

  keys.sort_by(key => key.fingerprint)
  parts = @number_entries(edit keys)
  for entry, key in keys {
    @results.rows.extend(behaviors[Int(key.value)])
    @results.arithmetic.push(true)

    // A table's value is a recipe, and a leaf behaves as `leaf | leaf` does.
    recipe = Recipe { operator: :bit_or, left: entry, right: entry }
    edit table = @shards[shard_of(key.fingerprint)].table
    table.reserve(1)
    _ = table.add(Key { fingerprint: key.fingerprint, value: pack(recipe) })
  }

  Level { keys, parts, code_bits: language.leaf_count().bit_width() }
}

fn Search.add_level(edit self, numbering: Numbering, is_last: Bool) -> Level {
  // The first candidate for a behavior is kept, and plain arithmetic makes the better hint.
  @try_candidates(numbering, wants_arithmetic: true)
  @try_candidates(numbering, wants_arithmetic: false)

  // Nothing is built on the last level, so its results and the tables aren't kept.
  if is_last {
    @shards.parallel_each((_, edit shard) => shard.table = FingerprintTable.new())
  }

  var keys = @take_new_keys()
  parts = @number_entries(edit keys)
  if not is_last { @results.extend(keys) }
  keys.parallel_chunks(4096, (_, edit chunk) => {
    for edit key in chunk { key.value = u64(numbering.code(unpack(key.value))) }
  })

  Level { keys, parts, code_bits: numbering.code_bits() }
}

fn Search.try_candidates(edit self, numbering: Numbering, wants_arithmetic: Bool) {
  job_count = min(jobs_per_batch, numbering.count.ceil_div(@codes_per_job))
  var outboxes = List.filled_by(job_count, _ => Outbox {})
  for batch_start in 0..numbering.count by jobs_per_batch * @codes_per_job {
    outboxes.parallel_each((job, edit outbox) => {
      for edit keys in outbox.by_shard { keys.clear() }
      job_start = batch_start + job * @codes_per_job
      for block in numbering.blocks {
        if wants_arithmetic and not block.operator.is_arithmetic() { continue }
        (start, end) = (max(job_start, block.first), min(job_start + @codes_per_job, block.end()))
        if start < end {
          outbox.fill(@results, @hasher, block, start, end, wants_arithmetic)
        }
      }
    })

    @shards.parallel_each((number, edit shard) => {
      for outbox in outboxes { shard.add_all(outbox.by_shard[number]) }
      shard.check_repeats(@results)
    })
  }
}

// Returns the keys that were found since the last call, sorted by the part that they belong to.
fn Search.take_new_keys(edit self) -> List<Key> {
  count = @shards.sum(shard => shard.new_keys.size)
  parts = perfect_hash.part_count(count)
  @shards.parallel_each((_, edit shard) => {
    shard.new_keys.sort_by_int(key => perfect_hash.part_of(key.fingerprint, parts))
  })

  var keys = List<Key>()
  keys.reserve_exact(count)
  for edit shard in @shards { keys.append(shard.new_keys.take()) }
  keys
}

// Takes a new level's keys, sorted by part, and moves each to its slot in that level's perfect
// hash. An entry's number is its slot plus the number of smaller entries, so a bank needs no table
// from slots to entries.
fn Search.number_entries(edit self, edit keys: [Key]) -> List<Part> {
  start = @spans.last()?.end else 0
  @spans.push(Span { start, end: EntryCount.of(start + keys.size) else fail TooLarge {} })

  parts = perfect_hash.part_count(keys.size)
  bounds = List.filled_by(parts + 1, part => {
    keys.partition_point(key => perfect_hash.part_of(key.fingerprint, parts) < part)
  })

  parallel.map_parts(edit keys, bounds, (_, edit part) => {
    Part { key_count: part.size, words: perfect_hash.arrange(edit part) }
  })
}

// What's known of each entry only during the search: its behavior, as `width` rows, and whether its
// expression is all arithmetic.
type Results { width: Size, rows: List<Row> = [], arithmetic: List<Bool> = [] }

// A unary recipe's right entry is a leaf, and so doesn't change the answer.
inline fn Results.is_arithmetic(self, recipe: Recipe) -> Bool {
  recipe.operator.is_arithmetic() and (@arithmetic[recipe.left] & @arithmetic[recipe.right])
}

inline fn Results.row_of(self, recipe: Recipe, row: Int) -> Row {
  rows.apply(recipe.operator, @rows[recipe.left * @width + row], @rows[recipe.right * @width + row])
}

inline fn Results.prefetch(self, recipe: Recipe) {
  @rows.prefetch(recipe.left * @width)
  @rows.prefetch(recipe.right * @width)
}

fn Results.extend(edit self, keys: [Key]) {
  var added = List.filled(keys.size * @width, rows.zeros)
  added.parallel_chunks(4096 * @width, (start, edit chunk) => {
    @evaluate(keys[start / @width..(start + chunk.size) / @width], edit chunk)
  })

  @rows.append(added)
  @arithmetic.append(parallel.map(keys, key => @is_arithmetic(unpack(key.value))))
}

simd fn Results.evaluate(self, keys: [Key], edit out: [Row]) {
  for i, key in keys {
    if keys.get(i + prefetch_distance) is some(later) { @prefetch(unpack(later.value)) }
    for row in 0..@width { out[i * @width + row] = @row_of(unpack(key.value), row) }
  }
}

// by_shard[i] has one job's candidates for shard i, each with its recipe as its value.
type Outbox { by_shard: List<List<Key>> = List.filled_by(shard_count, _ => List<Key>()) }

simd fn Outbox.fill(
  edit self,
  results: Results,
  hasher: Hasher,
  block: Block,
  start: Code,
  end: Code,
  wants_arithmetic: Bool,
) {
  (operator, width, first) = (block.operator, results.width, block.recipe(start))
  is_symmetric = operator.commutes and block.lefts == block.rights
  var left: Int = first.left, right: Int = first.right, behavior = List.filled(width, rows.zeros)
  for _ in start..end {
    recipe = Recipe { operator, left, right }
    var is_wanted =
      results.is_arithmetic(recipe) == wants_arithmetic and not (is_symmetric and right < left)
    for row in 0..width {
      operand = results.rows[right * width + row]
      is_wanted = is_wanted and rows.is_defined(operator, operand)
      if not is_wanted { break }
      behavior[row] = rows.apply(operator, results.rows[left * width + row], operand)
    }

    if is_wanted {
      fingerprint = hasher.fingerprint(behavior)
      @by_shard[shard_of(fingerprint)].push(Key { fingerprint, value: pack(recipe) })
    }

    right += 1
    if right == block.rights.end { (left, right) = (left + 1, block.rights.start) }
  }
}

type Shard {
  table: FingerprintTable = FingerprintTable.new(),
  new_keys: List<Key> = [],
  // The recipes of each candidate whose fingerprint was taken, and of the one that took it.
  repeats: List<(u64, u64)> = [],
}

simd fn Shard.add_all(edit self, keys: [Key]) {
  @table.reserve(keys.size)
  for key in keys.first_items(prefetch_distance) { @table.prefetch(key.fingerprint) }
  for i, key in keys {
    if keys.get(i + prefetch_distance) is some(later) { @table.prefetch(later.fingerprint) }
    if @table.add(key) is some(kept) {
      @repeats.push((key.value, kept))
    } else {
      @new_keys.push(key)
    }
  }
}

// Equal fingerprints aren't trusted, since dropping a new behavior would let a longer expression
// pass for the shortest.
simd fn Shard.check_repeats(edit self, results: Results) {
  for i, (dropped, kept) in @repeats {
    if @repeats.get(i + prefetch_distance) is some(later) {
      results.prefetch(unpack(later.0))
      results.prefetch(unpack(later.1))
    }

    for row in 0..results.width {
      if not rows.are_equal(
        results.row_of(unpack(dropped), row),
        results.row_of(unpack(kept), row),
      ) {
        fail Collision {}
      }
    }
  }

  @repeats.clear()
}

inline fn shard_of(fingerprint: u64) -> Int { Int(fingerprint >> (64 - shard_bits)) }

inline fn pack(recipe: Recipe) -> u64 {
  (u64(Int(recipe.operator)) << (2 * entry_bits))
    | (u64(recipe.left) << entry_bits)
    | u64(recipe.right)
}

inline fn unpack(packed: u64) -> Recipe {
  mask = (u64(1) << entry_bits) - 1
  Recipe {
    operator: Operator.all[Int(packed >> (2 * entry_bits))],
    left: Int((packed >> entry_bits) & mask),
    right: Int(packed & mask),
  }
}
