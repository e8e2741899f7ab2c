// Sorts candidates by the top bits of their fingerprints, in three bytes each.
//
// The top bits choose a group, and the next few a bucket in that group. A parcel has some of one
// group's candidates, as ascending numbers. Those are divided into laps, and a candidate's word has
// its place in its lap, and then its bucket. A word of all ones starts the next lap.
import ./candidate_numbers { Number }

part proofs/parcels

const max_group_bits = 8
const max_bucket_bits = 6
const bucket_mask = (1 << max_bucket_bits) - 1

const word_size = 3
const next_lap: u32 = (1 << (8 * word_size)) - 1
const lap_size = Int(next_lap) >> max_bucket_bits

pub const max_groups = 1 << max_group_bits
pub const max_buckets = 1 << max_bucket_bits
pub const prefix_bits = max_group_bits + max_bucket_bits

// As many of a fingerprint's top bits as any sorting uses.
pub type Prefix = u16 where it < 1 << prefix_bits

pub inline fn prefix_of(fingerprint: u64) -> Prefix { u16(fingerprint >> (64 - prefix_bits)) }

// How finely one level's candidates are sorted.
pub data Sorting {
  group_bits: Int where 0 <= it <= max_group_bits,
  bucket_bits: Int where 0 <= it <= max_bucket_bits,
}

// Has more than `buckets` buckets in all, if that's possible.
pub fn Sorting.new(buckets: Size) -> Sorting {
  bits = min(buckets.bit_width(), prefix_bits)
  Sorting { group_bits: min(bits, max_group_bits), bucket_bits: max(bits - max_group_bits, 0) }
}

pub fn Sorting.group_count(self) -> Size { 1 << @group_bits }

pub fn Sorting.buckets_per_group(self) -> Size { 1 << @bucket_bits }

pub inline fn Sorting.group_of(self, prefix: Prefix) -> Int {
  Int(prefix) >> (prefix_bits - @group_bits)
}

// Only a sorting with every group has several buckets in each.
pub inline fn Sorting.bucket_of(self, prefix: Prefix) -> Int {
  (Int(prefix) & bucket_mask) >> (max_bucket_bits - @bucket_bits)
}

// A word is read and written as four bytes, so there's a spare one after the last.
pub type Parcel { pub readonly group: Size, lap_start: Int, bytes: List<u8> }
  claim @bytes.size % word_size == 1

pub spec fn Parcel.has(self, number: Int) -> Bool {
  numbers_in(@bytes[..max(@bytes.size - 1, 0)], @lap_start).has(number)
}

pub spec fn any_has(parcels: [Parcel], number: Int) -> Bool {
  any parcel in parcels { parcel.has(number) }
}

// The number has been added to one of the buckets that the sorting has.
pub spec fn Sorting.was_added(self, before: [List<Int>], after: [List<Int>], number: Int) -> Bool {
  any bucket in 0..1 << @bucket_bits {
    before.get(bucket) is some(earlier)
      and after.get(bucket) is some(later)
      and is_from(later, earlier.size, number)
  }
}

pub spec fn is_from(numbers: [Int], start: Int, number: Int) -> Bool {
  any i, other in numbers { i >= start and other == number }
}

// The number of words, which is a little over the number of candidates.
pub fn Parcel.size(self) -> Size { @bytes.size / word_size }

// Adds each candidate's number to the list for its bucket.
pub simd fn Parcel.unpack(self, sorting: Sorting, edit buckets: [List<Int>; max_buckets]) {
  claim every bucket in 0..max_buckets { (old buckets)[bucket].is_prefix_of(buckets[bucket]) }
  claim every number: Int {
    sorting.was_added(old buckets, buckets, number) == @has(number)
  }

  bytes = @bytes[..]
  shift = max_bucket_bits - sorting.bucket_bits
  var lap_start = @lap_start
  for i in 0..@size() {
    spec done = bytes[..word_size * i]

    invariant lap_start == last_lap(done, @lap_start)
    invariant every number: Int {
      sorting.was_added(old buckets, buckets, number) == numbers_in(done, @lap_start).has(number)
    }

    at = word_size * i
    word = bytes.load_le32(at) & next_lap
    if word == next_lap {
      lap_start += lap_size
    } else {
      edit numbers = buckets[Int(word & bucket_mask) >> shift]
      numbers.prefetch(numbers.size + 16)
      numbers.push(lap_start + Int(word >> max_bucket_bits))
    }
  }
}

pub fn Parcel.prefetch(self) {
  for at in 0..min(@bytes.size, 1024) by 64 { @bytes.prefetch(at) }
}

// Each group has a tray of this many bytes, which becomes a parcel when it's full. An odd number of
// cache lines keeps the trays' ends from competing for one place in the cache.
const tray_size = 63 * 64
const tray_limit = tray_size - word_size

pub type Packer {
  group_bits: Int where 0 <= it <= max_group_bits,
  lap_start: Int,
  trays: List<u8>,
  // For each group: where its next word goes, and the lap that its tray starts in.
  ends: [u32; max_groups],
  first_laps: [Int; max_groups],
  parcels: List<Parcel> = [],
}
  claim are_in_lap(@trays, @ends, @first_laps, @group_bits, @lap_start)

// It has been given this number.
pub spec fn Packer.has(self, number: Int) -> Bool {
  any_has(@parcels, number) or is_in_a_tray(@trays, @ends, @first_laps, @group_bits, number)
}

// No number will be less than `start`.
pub fn Packer.new(sorting: Sorting, start: Int) -> Packer {
  claim every number: Int { not result.has(number) }

  var ends = [u32(0); max_groups]
  for group, edit end in ends { end = u32(group * tray_size) }
  Packer {
    group_bits: sorting.group_bits,
    lap_start: start,
    trays: List.filled(sorting.group_count() * tray_size, u8(0)),
    ends,
    first_laps: [start; max_groups],
  }
}

// Each number has to be greater than the last.
pub fn Packer.add(edit self, numbers: [Int], fingerprints: [u64]) {
  require numbers.size == fingerprints.size

  claim every number: Int {
    @has(number) == ((old self).has(number) or numbers.has(number))
  }

  var at = 0
  loop {
    at += fill_trays(
      edit @trays,
      edit @ends,
      proof_only(@first_laps),
      @group_bits,
      @lap_start,
      numbers[at..],
      fingerprints[at..],
    )
    if at == numbers.size { return }
    if numbers[at] - @lap_start >= lap_size {
      @start_lap()
    } else {
      @ship(group_of(fingerprints[at], @group_bits))
    }
  }
}

inline fn group_of(fingerprint: u64, group_bits: Int) -> Int {
  Int(fingerprint >> (64 - max_group_bits)) >> (max_group_bits - group_bits)
}

// Stops at a candidate that's in a later lap, or whose tray is full. Returns how many it added.
simd fn fill_trays(
  edit trays: [u8],
  edit ends: [u32; max_groups],
  first_laps: ProofOnly<[Int; max_groups]>,
  group_bits: Int,
  lap_start: Int,
  numbers: [Int],
  fingerprints: [u64],
) -> Size {
  require numbers.size == fingerprints.size, 0 <= group_bits <= max_group_bits
  proved require are_in_lap(trays, ends, first_laps, group_bits, lap_start)
  claim result <= numbers.size and are_in_lap(trays, ends, first_laps, group_bits, lap_start)
  claim every number: Int {
    is_in_a_tray(trays, ends, first_laps, group_bits, number)
      == (is_in_a_tray(old trays, old ends, first_laps, group_bits, number)
        or numbers[..result].has(number))
  }

  for i, fingerprint in fingerprints {
    invariant are_in_lap(trays, ends, first_laps, group_bits, lap_start)
    invariant every number: Int {
      is_in_a_tray(trays, ends, first_laps, group_bits, number)
        == (is_in_a_tray(old trays, old ends, first_laps, group_bits, number)
          or numbers[..i].has(number))
    }

    group = group_of(fingerprint, group_bits)
    (place, end) = (numbers[i] - lap_start, Int(ends[group]))
    if not 0 <= place < lap_size or end == group * tray_size + tray_limit { return i }
    word = (u32(place) << max_bucket_bits) | (u32(prefix_of(fingerprint)) & bucket_mask)
    prove word < next_lap and word >> max_bucket_bits == place
    add_word(edit trays, edit ends, group, word)
    trays.prefetch(end + 64)
  }

  fingerprints.size
}

inline fn add_word(edit trays: [u8], edit ends: [u32; max_groups], group: Size, word: u32) {
  proved require group < max_groups
    and word <= next_lap
    and ends[group] < group * tray_size + tray_limit
  proved require every each in 0..max_groups { is_tray_end(ends[each], each) }
  claim every other in 0..max_groups { other == group or ends[other] == (old ends)[other] }
  claim every each in 0..max_groups { is_tray_end(ends[each], each) }
  claim every other in 0..max_groups {
    other == group or tray(trays, ends, other) == tray(old trays, old ends, other)
  }

  claim has_one_more(tray(trays, ends, group), tray(old trays, old ends, group), word)

  end = Int(ends[group])
  trays.store_le32(end, word)
  ends[group] = u32(end + word_size)
}

fn Packer.start_lap(edit self) {
  claim every number: Int { @has(number) == (old self).has(number) }

  for group in 0..1 << @group_bits {
    invariant every number: Int { @has(number) == (old self).has(number) }
    invariant every done in 0..group { @ends[done] < done * tray_size + tray_limit }

    if Int(@ends[group]) == group * tray_size + tray_limit { @ship(group) }
  }

  spec before = self
  lap_start = @lap_start + lap_size
  for group in 0..1 << @group_bits {
    invariant every each in 0..max_groups { is_tray_end(@ends[each], each) }
    invariant every each in 0..1 << @group_bits {
      numbers_in(tray(@trays, @ends, each), @first_laps[each])
          == numbers_in(tray(before.trays, before.ends, each), before.first_laps[each])
        and last_lap(tray(@trays, @ends, each), @first_laps[each])
          == if each < group { lap_start } else { @lap_start }
        and (each < group or @ends[each] == before.ends[each])
    }

    if Int(@ends[group]) == group * tray_size {
      @first_laps[group] = lap_start
    } else {
      add_word(edit @trays, edit @ends, group, next_lap)
    }
  }

  @lap_start = lap_start
}

// Empties the group's tray into a parcel.
fn Packer.ship(edit self, group: Size) {
  require group < 1 << @group_bits
  claim every number: Int { @has(number) == (old self).has(number) }
  claim @group_bits == old @group_bits
  claim @ends == (old @ends).with_item_at(group, u32(group * tray_size))

  (start, end) = (group * tray_size, Int(@ends[group]))
  if start < end {
    parcel = Parcel { group, lap_start: @first_laps[group], bytes: @trays[start..end + 1].list() }
    @parcels.push(parcel)
  }

  (@ends[group], @first_laps[group]) = (u32(start), @lap_start)
}

// Each group's parcels are in order.
pub fn Packer.finish(take self) -> List<Parcel> {
  claim every number: Int { any_has(result, number) == @has(number) }

  spec before = self
  for group in 0..1 << @group_bits {
    invariant @group_bits == before.group_bits
      and every number: Int { @has(number) == before.has(number) }
    invariant every done in 0..group { @ends[done] == done * tray_size }

    @ship(group)
  }

  take @parcels
}
