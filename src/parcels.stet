// Sorts candidates by the top bits of their fingerprints, in about two bytes each.
//
// The top bits choose a group, and the next few a bucket in that group. A parcel has what one job
// found for one group, as ascending numbers. Each u16 in it has the gap since the last number, and
// then the bucket. A gap of 0 is no candidate, but skips `max_gap` once more than its bucket says.

import hint

const max_group_bits = 8
const max_bucket_bits = 4
const max_gap = (1 << (16 - max_bucket_bits)) - 1
const bucket_mask = (1 << max_bucket_bits) - 1

pub const max_groups = 1 << max_group_bits
pub const max_buckets = 1 << max_bucket_bits
pub const prefix_bits = max_group_bits + max_bucket_bits

// As many of a fingerprint's top bits as any sorting uses.
pub type Prefix = u16 where it < 1 << prefix_bits

pub inline fn prefix_of(fingerprint: u64) -> Prefix { u16(fingerprint >> (64 - prefix_bits)) }

// How finely one level's candidates are sorted.
pub data Sorting {
  group_bits: Int where 0 <= it <= max_group_bits,
  bucket_bits: Int where 0 <= it <= max_bucket_bits,
}

// Has more than `buckets` buckets in all, if that's possible.
pub fn Sorting.new(buckets: Size) -> Sorting {
  bits = min(buckets.bit_width(), prefix_bits)
  Sorting { group_bits: min(bits, max_group_bits), bucket_bits: max(bits - max_group_bits, 0) }
}

pub fn Sorting.group_count(self) -> Size { 1 << @group_bits }

pub fn Sorting.buckets_per_group(self) -> Size { 1 << @bucket_bits }

pub inline fn Sorting.group_of(self, prefix: Prefix) -> Int {
  Int(prefix) >> (prefix_bits - @group_bits)
}

// Only a sorting with every group has several buckets in each.
pub inline fn Sorting.bucket_of(self, prefix: Prefix) -> Int {
  (Int(prefix) & bucket_mask) >> (max_bucket_bits - @bucket_bits)
}

pub type Parcel { start: Int, words: List<u16> }

// The number of words, which is a little over the number of candidates.
pub fn Parcel.size(self) -> Size { @words.size }

// Adds each candidate's number to the list for its bucket.
pub simd fn Parcel.unpack(self, sorting: Sorting, edit buckets: [List<Int>; max_buckets]) {
  var number = @start - 1
  for word in @words {
    gap = Int(word) >> max_bucket_bits
    if gap == 0 {
      number += (Int(word) + 1) * max_gap
    } else {
      number += gap
      buckets[sorting.bucket_of(word & bucket_mask)].push(number)
    }
  }
}

// One job's parcels, while they're being filled.
pub type Packer {
  sorting: Sorting,
  start: Int,
  lasts: [Int; max_groups],
  words: [List<u16>; max_groups],
}

// No number will be less than `start`.
pub fn Packer.new(sorting: Sorting, start: Int, expected: Size) -> Packer {
  var packer = Packer {
    sorting,
    start,
    lasts: [start - 1; max_groups],
    words: [List<u16>(); max_groups],
  }

  for edit words in packer.words[..sorting.group_count()] {
    words.reserve(expected >> sorting.group_bits)
  }

  packer
}

// Each number has to be greater than the last.
pub inline fn Packer.add(edit self, number: Int, fingerprint: u64) {
  prefix = prefix_of(fingerprint)
  group = @sorting.group_of(prefix)
  edit words = @words[group]
  var gap = number - @lasts[group]
  @lasts[group] = number
  while gap > max_gap {
    hint.cold_path()
    skips = min((gap - 1) / max_gap, max_buckets)
    words.push(u16(skips - 1))
    gap -= skips * max_gap
  }

  words.push(u16(gap << max_bucket_bits) | (prefix & bucket_mask))
}

// Returns a parcel for each group, with no spare room.
pub fn Packer.finish(self) -> List<Parcel> {
  @words[..@sorting.group_count()].map(words => Parcel { start: @start, words: words.list() })
}
