// Finds the behaviors of each size in turn, on all cores.
//
// A smallest expression stays smallest if an operand is swapped for the kept one that behaves the
// same. So it's enough to apply each operator to the entries of smaller sizes.
//
// There's no table of all the behaviors, since it would be far larger than any cache. Instead, jobs
// sort the candidates into groups by their fingerprints, and then each group is sifted by itself.
// Neither phase needs a lock, and the same candidate wins on any number of cores.
import parallel
import ./candidates { Job }
import ./entries { Entries, Leaf }
import ./groups { Group, Sifter }
import ./repeats { Collision }
import ./identities { Pruning }
import ./languages { Language }
import ./numbering { EntryCount, Numbering, Span, TooLarge }
import ./parcels { Sorting }
import ./perfect_hash { Key }
import ./rows { Hasher, Row }
import ./segments { Plan, Segment, Writer }

// How the work is divided, which never changes its result. Tests make these small. A candidate
// counts once for each row in a behavior.
pub data Tuning {
  candidates_per_job: Size where it > 0 = 1 << 20,
  candidates_per_bucket: Size where it > 0 = 1 << 13,
  jobs_per_wave: Size where it > 0 = 256,
  // Parcels may have this many words, and `words_per_entry` more for each behavior that's known.
  spare_words: Size = 1 << 25,
  words_per_entry: Size = 32,
  // The identities are only worth applying to this many candidates, times the square of the size.
  pruning_cost: Size = 10_000,
  // The groups that are sifted early, to estimate the size of the level.
  sampled_groups: Size where it > 0 = 4,
  // A level with fewer parts than this has all its groups sifted early.
  fewest_tasks: Size = 16,
}

// The groups are shared among this many tasks, which each make one segment.
const max_segments = 64

// Calls `visit` with the segments of each size from 1 to `size_limit`. Their codes follow one
// another.
pub fn each_level(
  language: Language,
  size_limit: Size,
  seed: u64,
  tuning: Tuning,
  visit: fn(take List<Segment>),
) {
  require size_limit >= 1

  hasher = Hasher.new(seed)
  (leaves, leaf_entries) = find_leaves(language, hasher)
  var known = leaf_entries
  visit([leaves])
  for size in 2..=size_limit {
    numbering = Numbering.new(language.operators, known.spans)
    is_worth_pruning = numbering.count * known.width >= tuning.pruning_cost * size * size
    pruning = if is_worth_pruning { Pruning.new(language, size) } else { Pruning.of_nothing(size) }
    search = Search { known, numbering, pruning, hasher, tuning }
    level = search.find_level(keeps_marks: size < size_limit)
    start = known.count()
    end = EntryCount.of(start + level.sum(segment => segment.count)) else fail TooLarge {}
    if size < size_limit {
      known.add_level(numbering, level, Span { start, end }, hasher)
    }

    visit(level)
  }
}

// A leaf's code is its position in the language.
fn find_leaves(language: Language, hasher: Hasher) -> (Segment, Entries) {
  behaviors = List.filled_by(language.leaf_count(), position => {
    rows.pack(language.leaf(position).results(language.samples) else panic("a leaf has results"))
  })

  var positions = Map<u64, Size>(), keys = List<Key>()
  for position, behavior in behaviors {
    fingerprint = hasher.fingerprint(behavior)
    first = positions.get_or_insert(fingerprint, position)
    if behaviors[first] != behavior { fail Collision {} }
    if first == position { keys.push(Key { fingerprint, value: u64(position) }) }
  }

  part_count = perfect_hash.part_count(keys.size)
  plan = Plan { part_count, code_count: behaviors.size, keeps_marks: false }
  var writer = Writer.new(plan, part_count, keys.size)
  writer.add(keys)
  writer.close_parts()
  segment = writer.finish()

  leaves = List.filled_by(segment.count, slot => {
    position = segment.code(slot)
    Leaf {
      behavior: behaviors[position],
      fingerprint: hasher.fingerprint(behaviors[position]),
      shape: identities.shape_of_leaf(language.leaf(position).steps[0]),
    }
  })

  (segment, Entries.new(rows.width(language.samples.size), leaves))
}

// The search for one size.
type Search {
  known: read Entries,
  numbering: read Numbering,
  pruning: Pruning,
  hasher: Hasher,
  tuning: Tuning,
}
  claim every block in @numbering.blocks { block.is_over(@known.spans) }

// An entry's number is its slot in its level's perfect hash plus the number of smaller entries, so
// a bank needs no table from slots to entries.
fn Search.find_level(self, keeps_marks: Bool) -> List<Segment> {
  // Each part is hashed as soon as it's sifted, so their number has to be chosen from an estimate.
  var found = @sort_candidates()
  estimate = @estimate_count(edit found)
  level = @sift(found, estimate, keeps_marks)
  count = level.sum(segment => segment.count)
  if perfect_hash.part_count(count) == perfect_hash.part_count(estimate) { return level }
  if count > numbering.max_entries { fail TooLarge {} }
  @sift(@sort_candidates(), count, keeps_marks)
}

fn Search.sorting(self) -> Sorting {
  Sorting.new(
    (@numbering.count + @known.count()) / @tuning.candidates_per_bucket.ceil_div(@known.width)
  )
}

fn Search.sifter(self) -> Sifter { Sifter.new(@known, @numbering, @hasher, @sorting()) }

fn Search.sort_candidates(self) -> List<Group> {
  (sorting, code_count) = (@sorting(), @numbering.count)

  // A small level is shared among the cores too, in jobs that are still worth starting.
  codes_per_job =
    min(@tuning.candidates_per_job.ceil_div(@known.width), max(code_count / 32, 16_384))
  jobs_per_kind = code_count.ceil_div(codes_per_job)
  var found = List.filled_by(sorting.group_count(), number => Group.new(number))
  var words = 0, behaviors = @known.count()
  for wave in 0..2 * jobs_per_kind by @tuning.jobs_per_wave {
    // With few samples, nearly all candidates are repeats, and keeping them could fill any memory.
    if words > @tuning.spare_words + @tuning.words_per_entry * behaviors {
      @compact(edit found)
      (words, behaviors) = (0, @known.count() + winner_count(found))
    }

    var by_job = parallel.filled_by(min(@tuning.jobs_per_wave, 2 * jobs_per_kind - wave), i => {
      start = (wave + i) % jobs_per_kind * codes_per_job
      end = min(start + codes_per_job, code_count)
      job = Job { start, end, wants_arithmetic: wave + i < jobs_per_kind }
      job.run(@known, @numbering, @pruning, @hasher, sorting)
    })

    for parcels in take by_job {
      for parcel in take parcels {
        words += parcel.size()
        found[parcel.group].add(parcel)
      }
    }
  }

  found
}

fn Search.compact(self, edit found: [Group]) {
  found.parallel_chunks(max(found.size.ceil_div(max_segments), 1), (_, edit chunk) => {
    var sifter = @sifter()
    for edit group in chunk { sifter.compact(edit group) }
  })
}

fn Search.estimate_count(self, edit found: [Group]) -> Size {
  (group_count, sampled) = (found.size, min(@tuning.sampled_groups, found.size))
  @compact(edit found[..sampled])
  estimate = winner_count(found[..sampled]) * group_count / sampled
  if perfect_hash.part_count(estimate) >= @tuning.fewest_tasks { return estimate }

  // A task has at least one part, and so few tasks would leave cores idle.
  @compact(edit found[sampled..])
  winner_count(found)
}

fn winner_count(found: [Group]) -> Size { found.sum(group => group.winner_count()) }

fn Search.sift(self, take found: List<Group>, estimate: Size, keeps_marks: Bool) -> List<Segment> {
  part_count = perfect_hash.part_count(estimate)
  plan = Plan { part_count, code_count: @numbering.count, keeps_marks }
  bucket_count = found.size * @sorting().buckets_per_group()
  segment_count = min(max_segments, min(found.size, part_count))
  bounds = List.filled_by(segment_count + 1, i => i * found.size / segment_count)

  // A little spare room saves a list from doubling.
  expected_keys = (estimate + estimate / 64) / segment_count
  parallel.map_parts(edit found, bounds, (_, edit chunk) => {
    var sifter = @sifter(), buckets_done = 0
    var writer = Writer.new(plan, part_count.ceil_div(bucket_count), expected_keys)
    for edit group in chunk {
      sifter.load(edit group)
      for bucket in 0..sifter.sorting.buckets_per_group() {
        count = sifter.sift(bucket)
        writer.add(sifter.winners[..count])
        buckets_done += 1
        if buckets_done % bucket_count.ceil_div(part_count) == 0 { writer.close_parts() }
      }
    }

    writer.finish()
  })
}
