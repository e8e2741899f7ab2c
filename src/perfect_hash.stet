// A minimal perfect hash, which gives n fingerprints the slots 0 to n - 1 in about 3 bits each.
//
// The fingerprints are split by their top bits into parts that fit in a core's cache. A part is
// built in rounds, as BBHash is. Each round throws the keys that are left at as many bits as there
// are keys, and sets the bits that exactly one key hit. A key's slot is the number of set bits
// before its own.
import splitmix

pub data Key { fingerprint: u64, value: u64 }

// Parts average between 2^11 and 2^12 keys.
const part_size_bits = 12

// Each round places about 37% of the keys, so even a billion need only about 50.
const max_rounds = 500

// The number of parts for this many keys, which is a power of two.
pub fn part_count(key_count: Size) -> Size { 1 << (key_count >> part_size_bits).bit_width() }

pub fn part_of(fingerprint: u64, parts: Size) -> Size { Int(fingerprint.mul_high(u64(parts))) }

// Moves each key of one part to its slot, and returns the words that `slot_of` needs. The
// fingerprints have to differ.
pub simd fn arrange(edit keys: [Key]) -> List<u64> {
  var words = List<u64>(), waiting = copy keys, placed = 0
  for round in 0..max_rounds {
    if waiting.is_empty() { return words }
    thrower = Thrower.new(round, waiting.size)
    hits = single_hits(waiting, thrower)

    var first_slots = List<Int>()
    for word in hits {
      first_slots.push(placed)
      placed += word.count_ones()
    }

    // Whether a key is placed can't be predicted, so each is written to both lists with no branch.
    // One that isn't placed goes to the last slot, which is free until a round places every key.
    var kept = 0
    for i in 0..waiting.size {
      key = waiting[i]
      (word, bit) = thrower.target(key.fingerprint)
      is_placed = Int((hits[word] >> bit) & 1)
      slot = first_slots[word] + ones_below(hits[word], bit)
      keys[is_placed * slot + (1 - is_placed) * (keys.size - 1)] = key
      waiting[kept] = key
      kept += 1 - is_placed
    }

    waiting.truncate(kept)
    words.extend(hits)
  }

  panic("two keys have the same fingerprint")
}

// Returns the slot of a fingerprint that was among the part's keys. Any other gets none or some
// other key's slot, so the caller has to check what it finds there.
pub fn slot_of(words: [u64], key_count: Size, fingerprint: u64) -> Size? {
  claim if result is some(slot) { slot < key_count }

  var start = 0, placed = 0
  for round in 0..max_rounds {
    if placed >= key_count { break }
    thrower = Thrower.new(round, key_count - placed)
    hits = try words.slice(start, start + thrower.word_count)
    (word, bit) = thrower.target(fingerprint)
    if (hits[word] >> bit) & 1 == 1 {
      slot = placed + ones(hits[..word]) + ones_below(hits[word], bit)
      return if slot < key_count { slot } else { none }
    }

    start += hits.size
    placed += ones(hits)
  }

  none
}

// One round's hash function.
type Thrower { factor: u64, word_count: Size }

fn Thrower.new(round: Size, key_count: Size) -> Thrower {
  Thrower { factor: splitmix.mix(u64(round) + 1) | 1, word_count: key_count.ceil_div(64) }
}

type Bit = Int where 0 <= it < 64

inline fn Thrower.target(self, fingerprint: u64) -> (Size, Bit) {
  position = (fingerprint *% @factor).mul_high(64 * u64(@word_count))
  (Int(position >> 6), Int(position & 63))
}

inline fn single_hits(keys: [Key], thrower: Thrower) -> List<u64> {
  var once = List.filled(thrower.word_count, u64(0)), twice = copy once
  for key in keys {
    (word, bit) = thrower.target(key.fingerprint)
    twice[word] |= once[word] & (u64(1) << bit)
    once[word] |= u64(1) << bit
  }

  for i, edit word in once { word &= ~twice[i] }
  once
}

inline fn ones_below(word: u64, bit: Bit) -> Size { (word & ((u64(1) << bit) - 1)).count_ones() }

fn ones(words: [u64]) -> Size { words.sum(word => word.count_ones()) }
