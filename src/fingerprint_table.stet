// A hash table from fingerprints to values, with open addressing and both stored in the slot, so
// that a lookup usually touches one cache line.
import ./perfect_hash { Key }

// The search spreads fingerprints over 2^shard_bits tables by their top bits.
pub const shard_bits = 6

const vacant = Key { fingerprint: 0, value: 0 }
const initial_slots = 16

// The number of slots is a power of two, and at least a quarter of them are vacant.
pub type FingerprintTable { slots: List<Key> = List.filled(initial_slots, vacant), count: Size = 0 }

pub fn FingerprintTable.new() -> FingerprintTable { FingerprintTable {} }

// Call this before adding keys, since `add` never grows the table.
pub fn FingerprintTable.reserve(edit self, more: Size) {
  var size = @slots.size
  while 4 * (@count + more) > 3 * size { size *= 2 }
  if size == @slots.size { return }

  // Home slots keep their order as the table grows, so this writes almost sequentially.
  var larger = List.filled(size, vacant)
  for key in @slots {
    if key.fingerprint != 0 { larger[find_slot(larger, key.fingerprint)] = key }
  }

  @slots = larger
}

pub inline fn FingerprintTable.prefetch(self, fingerprint: u64) {
  // A probe often runs on into the next cache line, which is four slots further.
  home = home_slot(@slots, fingerprint)
  @slots.prefetch(home)
  @slots.prefetch(home + 4)
}

// If the fingerprint is already there, this returns its value and changes nothing.
pub inline fn FingerprintTable.add(edit self, key: Key) -> u64? {
  require key.fingerprint != 0

  edit slot = @slots[find_slot(@slots, key.fingerprint)]
  if slot.fingerprint != 0 { return slot.value }
  slot = key
  @count += 1
  none
}

// Returns the slot that has the fingerprint, or else the vacant one where it belongs.
inline fn find_slot(slots: [Key], fingerprint: u64) -> Int {
  var at = home_slot(slots, fingerprint)
  while (slots[at].fingerprint != 0) & (slots[at].fingerprint != fingerprint) {
    at = (at + 1) & (slots.size - 1)
  }

  at
}

inline fn home_slot(slots: [Key], fingerprint: u64) -> Int {
  Int((fingerprint <<% shard_bits).mul_high(u64(slots.size)))
}
