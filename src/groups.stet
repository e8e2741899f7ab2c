// The search's second phase, which finds the first candidate for each new behavior.
//
// Equal behaviors have equal fingerprints, and so are in one bucket. Its entries and candidates are
// evaluated again and compared, in lists that are small enough for a core's cache.
import ./entries { Entries }
import ./numbering { Numbering }
import ./operators { Operator }
import ./parcels { Number, Parcel, Sorting, max_buckets }
import ./perfect_hash { Key }
import ./recipes { Decoder, Packed }
import ./repeats { Matcher }
import ./rows { Hasher, Words }

// The candidates whose fingerprints have the same top bits.
pub type Group {
  number: Size,
  // The numbers of the candidates that have won so far, by bucket. They come before any parcel's.
  winners: List<List<Int>> = [],
  parcels: List<Parcel> = [],
}

pub fn Group.new(number: Size) -> Group { Group { number } }

// Parcels have to be added in the order of their candidates.
pub fn Group.add(edit self, take parcel: Parcel) { @parcels.push(parcel) }

pub fn Group.winner_count(self) -> Size { @winners.sum(numbers => numbers.size) }

// Works on one group after another, and keeps its lists between them.
pub type Sifter {
  known: read Entries,
  stretches: List<Stretch>,
  hasher: Hasher,
  sorting: Sorting,
  // Each bucket's entries, and then its candidates' numbers.
  buckets: [List<Int>; max_buckets] = [List<Int>(); max_buckets],
  // The same things in one bucket, at each step of the work.
  recipes: List<Packed> = [],
  behaviors: List<Words> = [],
  fingerprints: List<u64> = [],
  matcher: Matcher = Matcher.new(),
  winners: List<Key> = [],
}

pub fn Sifter.new(
  known: Entries,
  numbering: Numbering,
  hasher: Hasher,
  sorting: Sorting,
) -> Sifter {
  Sifter { known, stretches: stretches_of(numbering), hasher, sorting }
}

// Replaces the group's parcels with its winners.
pub fn Sifter.compact(edit self, edit group: Group) {
  var winners = List<List<Int>>()
  @sift(edit group, keys => winners.push(keys.map(key => Int(key.value))))
  group.winners = winners
}

// Empties the group, and calls `visit` with each bucket's new behaviors. A key's value is the
// number of the first candidate that has its behavior.
pub fn Sifter.sift(edit self, edit group: Group, visit: fn([Key])) {
  for edit numbers in @buckets { numbers.clear() }
  @known.each_in_group(@sorting, group.number, (entry, bucket) => @buckets[bucket].push(entry))
  entry_counts = @buckets.map(numbers => numbers.size)
  for bucket, numbers in group.winners.take() { @buckets[bucket].extend(numbers) }
  for i, parcel in group.parcels {
    if group.parcels.get(i + 1) is some(next) { next.prefetch() }
    parcel.unpack(@sorting, edit @buckets)
  }

  group.parcels = []
  for bucket in 0..@sorting.buckets_per_group() {
    count = @sift_bucket(bucket, entry_counts[bucket])
    visit(@winners[..count])
  }
}

// Returns the number of winners.
fn Sifter.sift_bucket(edit self, bucket: Size, entry_count: Size) -> Size {
  (numbers, width) = (@buckets[bucket][..], @known.width)
  @recipes.grow_to(numbers.size, 0)
  @behaviors.grow_to(numbers.size * width, rows.no_words)
  @fingerprints.grow_to(numbers.size, 0)
  @winners.grow_to(numbers.size, Key { fingerprint: 0, value: 0 })

  edit packed = @recipes[..numbers.size]
  edit fingerprints = @fingerprints[..numbers.size]
  var start = 0
  for run in decode(@known, @stretches, numbers, entry_count, edit packed) {
    @known.evaluate(
      packed[start..],
      run.then,
      @hasher,
      edit @behaviors[start * width..run.end * width],
      edit fingerprints[start..run.end],
    )

    start = run.end
  }

  @matcher.match_all(fingerprints, @behaviors, width)
  collect(@matcher.firsts[..numbers.size], fingerprints, numbers, entry_count, edit @winners)
}

// Whether a candidate won can't be predicted, so each is written and then counted or not.
simd fn collect(
  firsts: [u32],
  fingerprints: [u64],
  numbers: [Int],
  entry_count: Size,
  edit winners: [Key],
) -> Size {
  require firsts.size == numbers.size, fingerprints.size == numbers.size

  var count = 0
  for i in entry_count..numbers.size {
    winners[count] = Key { fingerprint: fingerprints[i], value: u64(numbers[i]) }
    count += Int(Int(firsts[i]) == i)
  }

  count
}

// Consecutive recipes. The operand of a unary candidate isn't stored, so its recipe is the
// operand's, and `then` is applied to that.
type Run { end: Size, then: Operator? }

// The numbers of a block's candidates of one kind.
type Stretch { start: Number, end: Number, decoder: Decoder, then: Operator? }

fn stretches_of(numbering: Numbering) -> List<Stretch> {
  var stretches = List<Stretch>()
  for wants_arithmetic in [true, false] {
    first_number = if wants_arithmetic { 0 } else { numbering.count }
    for block in numbering.blocks {
      if wants_arithmetic and not block.operator.is_arithmetic() { continue }
      stretches.push(Stretch {
        start: first_number + block.first,
        end: first_number + block.end(),
        decoder: Decoder.new(block),
        then: if block.operator.is_unary { block.operator } else { none },
      })
    }
  }

  stretches
}

simd fn decode(
  known: Entries,
  stretches: [Stretch],
  numbers: [Int],
  entry_count: Size,
  edit packed: [Packed],
) -> List<Run> {
  require packed.size == numbers.size

  (newest, newest_start) = (known.newest[..], known.newest_start())
  for i, entry in numbers[..entry_count] { packed[i] = known.recipe_for(entry, newest_start) }

  var runs = List<Run>(), at = entry_count, position = 0
  while at < numbers.size {
    while stretches[position].end <= numbers[at] { position += 1 }
    Stretch { start, end, decoder, then } = stretches[position]
    if then is none {
      while at < numbers.size and numbers[at] < end {
        packed[at] = decoder.recipe(numbers[at] - start)
        at += 1
      }
    } else {
      runs.push(Run { end: at, then: none })
      while at < numbers.size and numbers[at] < end {
        packed[at] = newest[numbers[at] - start]
        at += 1
      }

      runs.push(Run { end: at, then })
    }
  }

  runs.push(Run { end: at, then: none })
  runs
}
