// Finds the behaviors of each size in turn, on all cores.
//
// A smallest expression stays smallest if an operand is swapped for the kept one that behaves the
// same. So it's enough to apply each operator to the entries of smaller sizes.
//
// There's no table of all the behaviors, since it would be far larger than any cache. Instead, jobs
// sort the candidates into groups by their fingerprints, and then each group is sifted by itself.
// Neither phase needs a lock, and the same candidate wins on any number of cores.
import parallel
import ./candidates { Job }
import ./catalogs { Catalog }
import ./entries { Entries, Leaf }
import ./expressions { Expression }
import ./formulas { Sample }
import ./groups { Group, Sifter }
import ./repeats { Collision }
import ./identities { Pruning }
import ./languages { Language, is_usable }
import ./numbering { Code, EntryCount, Numbering, Recipe, Span, TooLarge }
import ./operators { Operator }
import ./parcels { Parcel, Sorting, any_has }
import ./perfect_hash { Key }
import ./rows { Hasher, Row, Words }
import ./segments { Plan, Segment, Writer }

part proofs/search, proofs/levels

// How the work is divided, which never changes its result. Tests make these small. A candidate
// counts once for each row in a behavior.
pub data Tuning {
  candidates_per_job: Size where it > 0 = 1 << 20,
  candidates_per_bucket: Size where it > 0 = 1 << 13,
  jobs_per_wave: Size where it > 0 = 256,
  // Parcels may have this many words, and `words_per_entry` more for each behavior that's known.
  spare_words: Size = 1 << 25,
  words_per_entry: Size = 32,
  // The identities are only worth applying to this many candidates, times the square of the size.
  pruning_cost: Size = 10_000,
  // The groups that are sifted early, to estimate the size of the level.
  sampled_groups: Size where it > 0 = 4,
  // A level with fewer parts than this has all its groups sifted early.
  fewest_tasks: Size = 16,
}

// The groups are shared among this many tasks, which each make one segment.
const max_segments = 64

// Returns the segments of each size from 1 to `size_limit`. Calls `on_level` with each size and its
// number of behaviors, as they're found.
pub fn find_levels(
  language: Language,
  size_limit: Size,
  seed: u64,
  tuning: Tuning,
  on_level: fn(Size, Size),
) -> List<List<Segment>> {
  require size_limit >= 1

  // Every expression up to the size limit that has a behavior has the behavior of some entry, and
  // that entry is no larger.
  claim if succeeds {
    result.size == size_limit and any catalog: Catalog {
      catalog.language == language
        and catalog.is_read_from(result)
        and catalog.is_sound()
        and catalog.is_complete()
    }
  }

  hasher = Hasher.new(seed)
  (leaves, leaf_entries) = find_leaves(language, hasher)
  spec var catalog = leaf_catalog(language, leaves, leaf_entries.spans)
  on_level(1, leaves.count)
  var known = leaf_entries, levels: List<List<Segment>> = [[leaves]]
  for size in 2..size_limit + 1 {
    invariant levels.size == size - 1 and catalog.language == language
    invariant catalog.is_read_from(levels) and catalog.is_sound() and catalog.is_complete()
    invariant size > size_limit or are_described(known, catalog)

    numbering = Numbering.new(language.operators, known.spans)
    is_worth_pruning = numbering.count * known.width >= tuning.pruning_cost * size * size
    pruning = if is_worth_pruning { Pruning.new(language, size) } else { Pruning.of_nothing(size) }
    search = Search { known, numbering, pruning, hasher, tuning }
    level = search.find_level(keeps_marks: size < size_limit)
    start = known.count()
    end = EntryCount.of(start + level.sum(segment => segment.count)) else fail TooLarge {}
    span = Span { start, end }

    spec codes = segments.codes_of(level)
    spec (earlier, smaller) = (known, catalog)
    spec catalog = next_catalog(smaller, numbering, codes, span)
    proof segments.codes_are_the_segments(level)
    proof next_is_complete(search, smaller, codes, span)
    proof next_is_read(smaller, numbering, levels, level, span)
    if size < size_limit {
      known.add_level(numbering, level, span, hasher)
      proof next_is_described(earlier, known, smaller, numbering, codes, span)
    }

    on_level(size, span.count())
    levels.push(level)
  }

  levels
}

// A leaf's code is its position in the language.
fn find_leaves(language: Language, hasher: Hasher) -> (Segment, Entries) {
  claim if succeeds {
    catalog = leaf_catalog(language, result.0, result.1.spans)
    catalog.is_read_from([[result.0]])
      and catalog.is_sound()
      and catalog.is_complete()
      and are_described(result.1, catalog)
  }

  behaviors = List.filled_by(language.leaf_count(), position => leaf_behavior(language, position))
  segment = write_leaves(behaviors, hasher)
  leaves = List.filled_by(segment.count, slot => {
    position = segment.code(slot)
    Leaf {
      behavior: behaviors[position],
      fingerprint: hasher.fingerprint(behaviors[position]),
      shape: leaf_shape(language, position),
    }
  })

  known = Entries.new(rows.width(language.samples.size), leaves)
  proof leaves_are_complete(language, behaviors, segment, leaves, known)
  (segment, known)
}

fn leaf_behavior(language: Language, position: Size) -> List<Row> {
  claim holds(result, language.leaf_expression(position), language.samples)

  results = language.leaf(position).results(language.samples) else panic("a leaf has results")
  behavior = rows.pack(results)
  prove every r, row in behavior {
    every k in 0..rows.lanes {
      language.leaf_expression(position).value(sample_in(language.samples, r, k)) == row[k]
    }
  } by {
    prove behavior[(rows.lanes * r + k) / rows.lanes][(rows.lanes * r + k) % rows.lanes] == row[k]
  }

  behavior
}

fn leaf_shape(language: Language, position: Size) -> identities.Shape {
  claim result == identities.shape(language.leaf_expression(position))

  identities.shape_of_leaf(language.leaf(position).steps[0])
}

// Keeps the position of the first leaf that has each behavior.
fn write_leaves(behaviors: [List<Row>], hasher: Hasher) -> Segment {
  claim if succeeds { has_each_behavior(result, behaviors) }

  var positions = Map<u64, Size>(), keys = List<Key>()
  for position, behavior in behaviors {
    invariant every _, first in positions {
      any key in keys { key.value == first }
    }

    invariant every key in keys { key.value < position }
    invariant every done in behaviors[..position] {
      any key in keys { behaviors.get(key.value) == done }
    }

    fingerprint = hasher.fingerprint(behavior)
    first = positions.get_or_insert(fingerprint, position)
    if behaviors[first] != behavior { fail Collision {} }
    if first == position { keys.push(Key { fingerprint, value: u64(position) }) }
  }

  part_count = perfect_hash.part_count(keys.size)
  plan = Plan { part_count, code_count: behaviors.size, keeps_marks: false }
  var writer = Writer.new(plan, part_count, keys.size)
  writer.add(keys)
  writer.close_parts()
  segment = writer.finish()
  prove every key in keys { segment.has(key.value) }
  prove every slot in 0..segment.count { segment.has(segment.code_at(slot)) }
  segment
}

// The search for one size.
type Search {
  known: read Entries,
  numbering: read Numbering,
  pruning: Pruning,
  hasher: Hasher,
  tuning: Tuning,
}
  claim every block in @numbering.blocks { block.is_over(@known.spans) }

// An entry's number is its slot in its level's perfect hash plus the number of smaller entries, so
// a bank needs no table from slots to entries.
fn Search.find_level(self, keeps_marks: Bool) -> List<Segment> {
  claim if succeeds { @is_finished_by(result) }

  // Each part is hashed as soon as it's sifted, so their number has to be chosen from an estimate.
  var found = @sort_candidates()
  spec sorted = found
  estimate = @estimate_count(edit found)
  proof standing_for_keeps_all(self, found, sorted)
  level = @sift(found, estimate, keeps_marks)
  count = level.sum(segment => segment.count)
  if perfect_hash.part_count(count) == perfect_hash.part_count(estimate) { return level }
  if count > numbering.max_entries { fail TooLarge {} }
  @sift(@sort_candidates(), count, keeps_marks)
}

fn Search.sorting(self) -> Sorting {
  Sorting.new(
    (@numbering.count + @known.count()) / @tuning.candidates_per_bucket.ceil_div(@known.width)
  )
}

fn Search.sifter(self) -> Sifter {
  claim identical(result.known, @known) and result.numbering == @numbering

  Sifter.new(@known, @numbering, @hasher, @sorting())
}

fn Search.sort_candidates(self) -> List<Group> {
  claim if succeeds { @are_allowed(result) and @have_all_due(result) }

  (sorting, jobs) = (@sorting(), @jobs())
  var found = List.filled_by(sorting.group_count(), number => Group.new(number))
  var words = 0, behaviors = @known.count(), done: Size = 0
  while done < jobs.size {
    invariant done <= jobs.size and @are_allowed(found) and @have_done(found, jobs[..done])

    // With few samples, nearly all candidates are repeats, and keeping them could fill any memory.
    if words > @tuning.spare_words + @tuning.words_per_entry * behaviors {
      spec before = found
      @compact(edit found)
      proof standing_for_keeps_all(self, found, before)
      (words, behaviors) = (0, @known.count() + winner_count(found))
    }

    wave = jobs[done..].first_items(@tuning.jobs_per_wave)
    prove @have_done(found, jobs[..done])
    words += @run_wave(wave, sorting, edit found)
    done += wave.size
  }

  proof jobs_are_enough(self, found, jobs)
  found
}

// All the arithmetic candidates come first.
fn Search.jobs(self) -> List<Job> {
  claim every code in 0..@numbering.count {
    has_job(result, code, true) and has_job(result, code, false)
  }

  // A small level is shared among the cores too, in jobs that are still worth starting.
  code_count = @numbering.count
  codes_per_job =
    min(@tuning.candidates_per_job.ceil_div(@known.width), max(code_count / 32, 16_384))
  jobs_of_kind(true, code_count, codes_per_job) + jobs_of_kind(false, code_count, codes_per_job)
}

fn jobs_of_kind(wants_arithmetic: Bool, code_count: Code, codes_per_job: Size) -> List<Job> {
  claim every code in 0..code_count { has_job(result, code, wants_arithmetic) }

  var jobs = List<Job>(), start: Code = 0
  while start < code_count {
    end = min(start + codes_per_job, code_count)
    jobs.push(Job { start, end, wants_arithmetic })
    start = end
  }

  jobs
}

// Adds the jobs' parcels to their groups, and returns the number of words in those.
fn Search.run_wave(self, jobs: [Job], sorting: Sorting, edit found: [Group]) -> Int {
  proved require @are_allowed(found)
  claim @are_allowed(found) and @keep_all_of(found, old found) and @have_done(found, jobs)

  var by_job =
    parallel.filled_by(jobs.size, i => jobs[i].run(@known, @numbering, @pruning, @hasher, sorting))
  spec all = by_job
  var words = 0
  for i, parcels in take by_job {
    invariant every number: Int {
      have(found, number)
        == (have(old found, number) or any earlier in all[..i] { any_has(earlier, number) })
    }

    words += deliver(parcels, edit found)
  }

  // Whatever a job's parcels covered, the groups now do.
  prove every parcels in all {
    every number: Int {
      if any_has(parcels, number) { have(found, number) }
    }
  }

  proof jobs_are_done(self, found, jobs, all)

  words
}

fn deliver(take parcels: List<Parcel>, edit found: [Group]) -> Int {
  claim every number: Int {
    have(found, number) == (have(old found, number) or any_has(parcels, number))
  }

  var words = 0
  for parcel in take parcels {
    words += parcel.size()
    found[parcel.group].add(parcel)
  }

  words
}

fn Search.compact(self, edit found: [Group]) {
  claim if succeeds { @stand_for(found, old found) }

  per_task = max(found.size.ceil_div(max_segments), 1)
  var collided = List.filled(found.size.ceil_div(per_task), false)
  parallel.each_index(collided.size, task => {
    spec done = min(task * per_task, found.size)

    invariant found[done..] == (old found)[done..]
    invariant collided[..task].has(true) or @stand_for(found[..done], (old found)[..done])

    @compact_each(edit found.chunk_up_to(task, per_task)) catch Collision(_) {
      collided[task] = true
    }
  })

  if collided.has(true) { fail Collision {} }
}

fn Search.compact_each(self, edit found: [Group]) {
  claim if succeeds { @stand_for(found, old found) }

  var sifter = @sifter()
  for i in 0..found.size { sifter.compact(edit found[i]) }
}

fn Search.estimate_count(self, edit found: [Group]) -> Size {
  claim if succeeds { @stand_for(found, old found) }

  (group_count, sampled) = (found.size, min(@tuning.sampled_groups, found.size))
  @compact(edit found[..sampled])
  estimate = winner_count(found[..sampled]) * group_count / sampled
  if perfect_hash.part_count(estimate) >= @tuning.fewest_tasks { return estimate }

  // A task has at least one part, and so few tasks would leave cores idle.
  @compact(edit found[sampled..])
  winner_count(found)
}

fn winner_count(found: [Group]) -> Size { found.sum(group => group.winner_count()) }

fn Search.sift(self, take found: List<Group>, estimate: Size, keeps_marks: Bool) -> List<Segment> {
  proved require @are_allowed(found) and @have_all_due(found)
  claim if succeeds { @is_finished_by(result) }

  part_count = perfect_hash.part_count(estimate)
  plan = Plan { part_count, code_count: @numbering.count, keeps_marks }
  segment_count = min(max_segments, min(found.size, part_count))
  per_task = found.size.ceil_div(segment_count)

  // A little spare room saves a list from doubling.
  expected_keys = (estimate + estimate / 64) / segment_count
  spec all = found
  var written = List.filled_by<Segment?>(found.size.ceil_div(per_task), _ => none)
  spec bounds = range_list(0, written.size + 1).map(task => min(task * per_task, all.size))
  parallel.each_index(written.size, task => {
    invariant found.size == all.size and found[bounds[task]..] == all[bounds[task]..]
    invariant every i in 0..task {
      if written[i] is some(segment) { @is_written_to(all[bounds[i]..bounds[i + 1]], segment) }
    }

    written[task] = @write_segment(
      edit found.chunk_up_to(task, per_task),
      plan,
      expected_keys,
    ) catch Collision(_) {
      none
    }
  })

  var level = List<Segment>()
  spec outcomes = written
  for i, segment in take written {
    invariant level.size == i and every j in 0..i { outcomes[j] == level[j] }

    level.push(segment else fail Collision {})
  }

  proof segments_finish(self, all, bounds, level)
  level
}

fn Search.write_segment(self, edit found: [Group], plan: Plan, expected_keys: Size) -> Segment {
  require plan.code_count == @numbering.count
  claim if succeeds { @is_written_to(old found, result) }

  var sifter = @sifter(), buckets_done = 0
  buckets_per_group = sifter.sorting.buckets_per_group()
  bucket_count = sifter.sorting.group_count() * buckets_per_group
  var writer = Writer.new(plan, plan.part_count.ceil_div(bucket_count), expected_keys)
  for i in 0..found.size {
    sifter.load(edit found[i])
    spec loaded = sifter
    for bucket in 0..buckets_per_group {
      invariant sifter.has_buckets_of(loaded)
        and writer.plan == plan
        and @only_has_codes_of(writer, old found)
      invariant every number: Int {
        if have((old found)[..i], number) { @is_given(writer, number) }
      }

      invariant every done in 0..bucket {
        every number: Int {
          if loaded.has(done, number) { @is_given(writer, number) }
        }
      }

      count = sifter.sift(bucket)
      writer.add(sifter.winners[..count])
      prove every key in sifter.winners[..count] {
        have(old found, key.value) and writer.has(plan.code_in(key))
      }

      buckets_done += 1
      if buckets_done % bucket_count.ceil_div(plan.part_count) == 0 { writer.close_parts() }
    }
  }

  writer.finish()
}
