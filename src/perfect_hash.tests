// Returns the number of words that the hash took.
fn check_slots(fingerprints: [u64]) -> Size {
  original =
    List.filled_by(fingerprints.size, i => Key { fingerprint: fingerprints[i], value: u64(i) })
  var keys = copy original
  words = arrange(edit keys)
  for key in original {
    expect slot_of(words, keys.size, key.fingerprint) is some(slot) and keys[slot] == key
  }

  words.size
}

test "each key gets its own slot" (fingerprints: List<u64>) {
  _ = check_slots(Set.of(fingerprints).keys())
}

test "a full part takes under 3 bits for each key" {
  // A part's fingerprints share their top bits.
  fingerprints = List.filled_by(4096, i => splitmix.mix(u64(i)) >> 18)
  expect 64 * check_slots(fingerprints) < 3 * 4096
}

test "words that weren't built for the keys never give a slot out of range" (
  words: List<u64>,
  key_count: u8,
  fingerprint: u64,
) {
  if slot_of(words, key_count, fingerprint) is some(slot) { expect slot < key_count }
}

test "parts are chosen by the top bits" {
  expect part_count(each(0, 4095)) == 1 and part_count(4096) == 2 and part_count(8192) == 4
  expect part_of(u64.max_value(), 1) == 0 and part_of(u64.max_value(), 4) == 3
  expect part_of(1 << 62, 4) == 1 and part_of((1 << 62) - 1, 4) == 0
}
