// The search's second phase, which finds the first candidate for each new behavior.
//
// Equal behaviors have equal fingerprints, and so are in one bucket. Its entries and candidates are
// evaluated again and compared, in lists that are small enough for a core's cache.
import ./candidate_numbers { Number }
import ./entries { Entries }
import ./numbering { Entry, Numbering, Recipe }
import ./operators { Operator }
import ./parcels { Parcel, Sorting, max_buckets }
import ./perfect_hash { Key }
import ./recipes { Decoder, Packed }
import ./repeats { Matcher }
import ./rows { Hasher, Words }

part proofs/groups

// The candidates whose fingerprints have the same top bits.
pub type Group {
  number: Size,
  // The numbers of the candidates that have won so far, by bucket. They come before any parcel's.
  winners: List<List<Int>> = [],
  parcels: List<Parcel> = [],
}

pub spec fn Group.has(self, number: Int) -> Bool {
  opaque
  (any numbers in @winners { numbers.has(number) }) or parcels.any_has(@parcels, number)
}

// An entry or one of the group's candidates has the behavior.
pub spec fn Group.covers(self, behavior: [Words], known: Entries, numbering: Numbering) -> Bool {
  known.has(behavior) or any number: Int {
    @has(number) and known.outcome_of(numbering, number) == behavior
  }
}

// It has no candidate that `earlier` didn't, and has lost none of that one's behaviors.
pub spec fn Group.stands_for(self, earlier: Group, known: Entries, numbering: Numbering) -> Bool {
  (every number: Int {
    if @has(number) { earlier.has(number) }
  })
    and every number: Int {
      if earlier.has(number) {
        @covers(known.outcome_of(numbering, number), known, numbering)
      }
    }
}

pub fn Group.new(number: Size) -> Group {
  claim every candidate: Int { not result.has(candidate) }

  Group { number }
}

// Parcels have to be added in the order of their candidates.
pub fn Group.add(edit self, take parcel: Parcel) {
  claim every number: Int {
    @has(number) == ((old self).has(number) or parcel.has(number))
  }

  @parcels.push(parcel)
}

pub fn Group.winner_count(self) -> Size { @winners.sum(numbers => numbers.size) }

// Works on one group after another, and keeps its lists between them.
pub type Sifter {
  pub readonly known: read Entries,
  pub readonly numbering: ProofOnly<Numbering>,
  stretches: List<Stretch>,
  hasher: Hasher,
  pub readonly sorting: Sorting,
  // Each bucket's entries, and then its candidates' numbers.
  buckets: [List<Int>; max_buckets] = [List<Int>(); max_buckets],
  entry_counts: List<Size> = [],
  // The same things in one bucket, at each step of the work.
  recipes: List<Packed> = [],
  behaviors: List<Words> = [],
  fingerprints: List<u64> = [],
  matcher: Matcher = Matcher.new(),
  pub readonly winners: List<Key> = [],
}
  claim every stretch in @stretches { stretch.is_among(@numbering) }
  claim every block in @numbering.blocks { block.is_over(@known.spans) }
  claim every pub method {
    identical(@known, old @known) and @numbering == old @numbering and @sorting == old @sorting
  }

// The bucket has this candidate.
pub spec fn Sifter.has(self, bucket: Int, number: Int) -> Bool {
  @buckets.get(bucket) is some(numbers)
    and @entry_counts.get(bucket) is some(start)
    and parcels.is_from(numbers, start, number)
}

pub fn Sifter.new(
  known: Entries,
  numbering: Numbering,
  hasher: Hasher,
  sorting: Sorting,
) -> Sifter {
  proved require every block in numbering.blocks { block.is_over(known.spans) }
  claim identical(result.known, known)
    and result.numbering == numbering
    and result.sorting == sorting

  Sifter {
    known,
    numbering: proof_only(numbering),
    stretches: stretches_of(numbering),
    hasher,
    sorting,
  }
}

// Replaces the group's parcels with its winners.
pub fn Sifter.compact(edit self, edit group: Group) {
  claim if succeeds { group.stands_for(old group, @known, @numbering) }

  @load(edit group)
  spec loaded = self
  for bucket in 0..@sorting.buckets_per_group() {
    invariant every done in 0..bucket {
      every number: Int {
        if loaded.has(done, number) {
          group.covers(@known.outcome_of(@numbering, number), @known, @numbering)
        }
      }
    }

    count = @sift(bucket)
    group.add_winners(@winners[..count])
  }
}

fn Group.add_winners(edit self, keys: [Key]) {
  claim every number: Int {
    @has(number) == ((old self).has(number) or any key in keys { key.value == number })
  }

  @winners.push(keys.map(key => Int(key.value)))
}

pub spec fn Sifter.has_buckets_of(self, other: Sifter) -> Bool {
  @buckets == other.buckets
    and @entry_counts == other.entry_counts
    and identical(@known, other.known)
    and @numbering == other.numbering
    and @sorting == other.sorting
}

// Moves the group's candidates into the buckets.
pub fn Sifter.load(edit self, edit group: Group) {
  claim every number: Int { not group.has(number) }
  claim every number: Int {
    (old group).has(number)
      == any bucket in 0..@sorting.buckets_per_group() { @has(bucket, number) }
  }

  for edit numbers in @buckets { numbers.clear() }
  @known.each_in_group(@sorting, group.number, (entry, bucket) => @buckets[bucket].push(entry))
  @entry_counts = @buckets.map(numbers => numbers.size)
  add_candidates(group, @sorting, edit @buckets)
  (group.winners, group.parcels) = ([], [])
}

fn add_candidates(group: Group, sorting: Sorting, edit buckets: [List<Int>; max_buckets]) {
  require group.winners.size <= sorting.buckets_per_group()
  claim every number: Int {
    sorting.was_added(old buckets, buckets, number) == group.has(number)
  }

  for bucket, numbers in group.winners { buckets[bucket].extend(numbers) }

  for i, parcel in group.parcels {
    invariant every number: Int {
      sorting.was_added(old buckets, buckets, number)
        == ((any numbers in group.winners { numbers.has(number) })
          or parcels.any_has(group.parcels[..i], number))
    }

    if group.parcels.get(i + 1) is some(next) { next.prefetch() }
    parcel.unpack(sorting, edit buckets)
  }
}

// Starts `winners` with the bucket's new behaviors, and returns their number. A key's value is the
// number of the first candidate that has its behavior.
pub fn Sifter.sift(edit self, bucket: Size) -> Size {
  claim @has_buckets_of(old self)
  claim if succeeds {
    result <= @winners.size and every key in @winners[..result] { @has(bucket, key.value) }
  }

  claim every number: Int {
    if succeeds and @has(bucket, number) {
      behavior = @known.outcome_of(@numbering, number)
      @known.has(behavior)
        or any key in @winners[..result] { @known.outcome_of(@numbering, key.value) == behavior }
    }
  }

  (numbers, entry_count, width) = (@buckets[bucket][..], @entry_counts[bucket], @known.width)
  @recipes.grow_to(numbers.size, 0)
  @behaviors.grow_to(numbers.size * width, rows.no_words)
  @fingerprints.grow_to(numbers.size, 0)
  @winners.grow_to(numbers.size, Key { fingerprint: 0, value: 0 })

  edit packed = @recipes[..numbers.size]
  edit fingerprints = @fingerprints[..numbers.size]
  runs = decode(@known, @numbering, @stretches, numbers, entry_count, edit packed)
  spec expected = behaviors_in(numbers, entry_count, @known, @numbering)
  evaluate(@known, runs, packed, proof_only(expected), @hasher, edit @behaviors, edit fingerprints)
  @matcher.match_all(fingerprints, @behaviors, width)
  count =
    collect(@matcher.firsts[..numbers.size], fingerprints, numbers, entry_count, edit @winners)
  prove every i in entry_count..numbers.size {
    @known.has(expected[i])
      or any key in @winners[..count] { @known.outcome_of(@numbering, key.value) == expected[i] }
  } by {
    prove repeats.has_first(@behaviors, width, @matcher.firsts[..numbers.size], i)
  }

  count
}

fn evaluate(
  known: Entries,
  runs: [Run],
  packed: [Packed],
  expected: ProofOnly<List<List<Words>>>,
  hasher: Hasher,
  edit behaviors: [Words],
  edit fingerprints: [u64],
) {
  proved require are_runs_of(runs, packed, expected, known) and end_of(runs) == expected.size
  claim every i, behavior in expected { rows.behavior_at(behaviors, i, known.width) == behavior }

  width = known.width
  var start: Size = 0
  for at, run in runs {
    invariant start == end_of(runs[..at]) and start <= expected.size
    invariant every i in 0..start { rows.behavior_at(behaviors, i, width) == expected[i] }

    known.evaluate(
      packed[start..],
      run.then,
      hasher,
      edit behaviors[start * width..run.end * width],
      edit fingerprints[start..run.end],
    )

    start = run.end
  }
}

// Whether a candidate won can't be predicted, so each is written and then counted or not.
simd fn collect(
  firsts: [u32],
  fingerprints: [u64],
  numbers: [Int],
  entry_count: Size,
  edit winners: [Key],
) -> Size {
  require firsts.size == numbers.size, fingerprints.size == numbers.size
  claim result <= winners.size
  claim every key in winners[..result] { parcels.is_from(numbers, entry_count, key.value) }
  claim every i in entry_count..numbers.size {
    if firsts[i] == i {
      any key in winners[..result] { key.value == numbers[i] }
    }
  }

  var count: Size = 0
  for i in entry_count..numbers.size {
    winners[count] = Key { fingerprint: fingerprints[i], value: u64(numbers[i]) }
    count += Int(Int(firsts[i]) == i)
  }

  count
}

// Consecutive recipes. The operand of a unary candidate isn't stored, so its recipe is the
// operand's, and `then` is applied to that.
type Run { end: Size, then: Operator? }

// The numbers of a block's candidates of one kind.
type Stretch { start: Number, end: Number, decoder: Decoder, then: Operator? }

fn stretches_of(numbering: Numbering) -> List<Stretch> {
  claim every stretch in result { stretch.is_among(numbering) }

  var stretches = List<Stretch>()
  for wants_arithmetic in [true, false] {
    offset = candidate_numbers.offset(wants_arithmetic, numbering.count)
    for block in numbering.blocks {
      if wants_arithmetic and not block.operator.is_arithmetic() { continue }
      stretches.push(Stretch {
        start: offset + block.first,
        end: offset + block.end(),
        decoder: Decoder.new(block),
        then: if block.operator.is_unary { block.operator } else { none },
      })
    }
  }

  stretches
}

simd fn decode(
  known: Entries,
  numbering: ProofOnly<Numbering>,
  stretches: [Stretch],
  numbers: [Int],
  entry_count: Size,
  edit packed: [Packed],
) -> List<Run> {
  require packed.size == numbers.size
  proved require every stretch in stretches { stretch.is_among(numbering) }
  proved require every block in numbering.blocks { block.is_over(known.spans) }
  spec expected = behaviors_in(numbers, entry_count, known, numbering)
  claim are_runs_of(result, packed, expected, known) and end_of(result) == numbers.size
  claim entry_count <= numbers.size and every i in 0..entry_count { known.has(expected[i]) }

  (newest, newest_start) = (known.newest[..], known.newest_start())
  for i, entry in numbers[..entry_count] {
    invariant gives(packed, 0, i, none, expected, known)
      and every j in 0..i { known.has(expected[j]) }

    packed[i] = known.recipe_for(entry, newest_start)
  }

  var runs = List<Run>(), at = entry_count, position = 0
  while at < numbers.size {
    invariant end_of(runs) <= at <= numbers.size and are_runs_of(runs, packed, expected, known)
    invariant entry_count <= at and gives(packed, end_of(runs), at, none, expected, known)

    while stretches[position].end <= numbers[at] { position += 1 }
    Stretch { start, end, decoder, then } = stretches[position]
    if then is none {
      while at < numbers.size and numbers[at] < end {
        invariant entry_count <= at and gives(packed, end_of(runs), at, none, expected, known)

        packed[at] = decoder.recipe(numbers[at] - start)
        proof binary_is_decoded(known, numbering, stretches[position], numbers[at], packed[at])
        at += 1
      }
    } else {
      runs.push(Run { end: at, then: none })
      while at < numbers.size and numbers[at] < end {
        invariant entry_count <= at and gives(packed, end_of(runs), at, then, expected, known)

        packed[at] = newest[numbers[at] - start]
        proof unary_is_decoded(known, numbering, stretches[position], numbers[at])
        at += 1
      }

      runs.push(Run { end: at, then })
    }
  }

  runs.push(Run { end: at, then: none })
  runs
}
