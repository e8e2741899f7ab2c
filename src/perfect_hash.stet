// A minimal perfect hash, which gives n fingerprints the slots 0 to n - 1 in about 3 bits each.
//
// The fingerprints are split by their top bits into parts that fit in a core's cache. A part is
// built in rounds, as BBHash is. Each round throws the keys that are left at as many bits as there
// are keys, and sets the bits that exactly one key hit. A key's slot is the number of set bits
// before its own.
import masks
import splitmix

pub data Key { fingerprint: u64, value: u64 }

// Parts average between 2^11 and 2^12 keys.
const part_size_bits = 12

// Each round places about 37% of the keys, so even a billion need only about 50.
const max_rounds = 500

// The number of parts for this many keys, which is a power of two.
pub fn part_count(key_count: Size) -> Size { 1 << (key_count >> part_size_bits).bit_width() }

pub fn part_of(fingerprint: u64, parts: Size) -> Size { Int(fingerprint.mul_high(u64(parts))) }

// Builds one part after another, and keeps its lists between them.
pub type Arranger {
  // The positions of the keys that have slots, in the order of those, and of the keys that don't.
  pub readonly order: List<u32> = [],
  waiting: List<u32> = [],
  // The bit that each waiting key hit in this round.
  targets: List<u32> = [],
  // For each bit, whether it was hit never, once or more, and the last key that hit it.
  hits: List<u8> = [],
  hitters: List<u32> = [],
}

pub fn Arranger.new() -> Arranger { Arranger {} }

// Adds the words that `slot_of` needs to `out`, and starts `order` with the position of the key
// that has each slot. The fingerprints have to differ.
pub simd fn Arranger.arrange(edit self, keys: [Key], edit out: List<u8>) {
  // No key is left without a slot.
  claim @order.size >= keys.size and every i in 0..keys.size { has_key(@order[..keys.size], i) }

  bit_count = keys.size.round_up(64)
  @order.grow_to(keys.size, 0)
  @waiting.grow_to(keys.size, 0)
  @targets.grow_to(keys.size, 0)
  @hits.grow_to(bit_count, 0)
  @hitters.grow_to(bit_count, 0)
  for i, edit position in @waiting[..keys.size] { position = u32(i) }

  var placed: Size = 0, waiting_count = keys.size
  for round in 0..max_rounds {
    invariant placed <= keys.size <= @order.size and waiting_count <= @waiting.size
    invariant every i in 0..keys.size {
      has_key(@order[..placed], i) or has_key(@waiting[..waiting_count], i)
    }

    if waiting_count == 0 { return }
    thrower = Thrower.new(round, waiting_count)
    edit waiting = @waiting[..waiting_count]
    edit targets = @targets[..waiting.size]
    edit hits = @hits[..64 * thrower.word_count]
    edit hitters = @hitters[..hits.size]
    thrower.throw(keys, waiting, edit targets, edit hits, edit hitters)
    waiting_count = keep_collided(edit waiting, targets, hits)
    placed = place_lone_hitters(hits, hitters, placed, edit @order[..keys.size], edit out)
  }

  panic("two keys have the same fingerprint")
}

pub spec fn has_key(positions: [u32], key: Int) -> Bool {
  any position in positions { position == key }
}

inline fn Thrower.throw(
  self,
  keys: [Key],
  waiting: [u32],
  edit targets: [u32],
  edit hits: [u8],
  edit hitters: [u32],
) {
  require targets.size == waiting.size, hitters.size == hits.size
  claim every i, position in waiting { has_hit(hits, hitters, targets[i], position) }

  hits.fill(0)
  for i, position in waiting {
    target = @target(keys[position].fingerprint)
    targets[i] = u32(target)
    hitters[target] = position
    hits[target] = 1 + u8(hits[target] != 0)
  }
}

spec fn has_hit(hits: [u8], hitters: [u32], target: Int, position: u32) -> Bool {
  hits.get(target) == 2 or (hits.get(target) == 1 and hitters.get(target) == position)
}

// Moves the keys that shared a bit to the front, and returns their number.
inline fn keep_collided(edit waiting: [u32], targets: [u32], hits: [u8]) -> Size {
  require targets.size == waiting.size
  claim result <= waiting.size
  claim every i, target in targets {
    if hits.get(target) == 2 { has_key(waiting[..result], (old waiting)[i]) }
  }

  // Whether a key is placed can't be predicted, so each is kept and then counted or not.
  var kept = 0
  for i, target in targets {
    waiting[kept] = waiting[i]
    kept += Int(hits[target] == 2)
  }

  kept
}

// Gives the next slots to the keys that have a bit to themselves, and returns the new number
// placed.
inline fn place_lone_hitters(
  hits: [u8],
  hitters: [u32],
  start: Size,
  edit order: [u32],
  edit out: List<u8>,
) -> Size {
  require start <= order.size, hitters.size == hits.size
  claim start <= result <= order.size and order[..start] == old order[..start]
  claim every bit, count in hits {
    if count == 1 { has_key(order[..result], hitters[bit]) }
  }

  var placed = start
  for first in 0..hits.size by 64 {
    invariant start <= placed <= order.size and order[..start] == old order[..start]
    invariant every bit in 0..min(first, hits.size) {
      if hits[bit] == 1 { has_key(order[..placed], hitters[bit]) }
    }

    word_hits = hits[first..first + 64]
    var word = masks.bitmask_x64(bit => word_hits[bit] == 1)
    out.put_le64(word)
    while word != 0 {
      invariant every bit in 0..first + 64 {
        if hits[bit] == 1 {
          (bit >= first and has_bit(word, bit - first)) or has_key(order[..placed], hitters[bit])
        }
      }

      order[placed] = hitters[first + masks.first_set_bit(word)]
      placed += 1
      word = masks.clear_first_set_bit(word)
    }
  }

  placed
}

// Returns the slot of a fingerprint that was among the part's keys. Any other gets none or some
// other key's slot, so the caller has to check what it finds there.
pub fn slot_of(words: [u64], key_count: Size, fingerprint: u64) -> Size? {
  claim if result is some(slot) { slot < key_count }

  var start = 0, placed = 0
  for round in 0..max_rounds {
    if placed >= key_count { break }
    thrower = Thrower.new(round, key_count - placed)
    hits = try words.slice(start, start + thrower.word_count)
    target = thrower.target(fingerprint)
    (word, bit) = (target >> 6, target & 63)
    if (hits[word] >> bit) & 1 == 1 {
      slot = placed + ones(hits[..word]) + ones_below(hits[word], bit)
      return if slot < key_count { slot } else { none }
    }

    start += hits.size
    placed += ones(hits)
  }

  none
}

// One round's hash function.
type Thrower { factor: u64, word_count: Size }

fn Thrower.new(round: Size, key_count: Size) -> Thrower {
  Thrower { factor: splitmix.mix(u64(round) + 1) | 1, word_count: key_count.ceil_div(64) }
}

type Bit = Int where 0 <= it < 64

inline fn Thrower.target(self, fingerprint: u64) -> Size {
  Int((fingerprint *% @factor).mul_high(64 * u64(@word_count)))
}

inline fn ones_below(word: u64, bit: Bit) -> Size { (word & ((u64(1) << bit) - 1)).count_ones() }

fn ones(words: [u64]) -> Size { words.sum(word => word.count_ones()) }
