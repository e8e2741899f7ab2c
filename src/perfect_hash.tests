import ./plain

// Returns the number of words that the hash took.
fn check_slots(fingerprints: [u64]) -> Size {
  keys = fingerprints.map(fingerprint => Key { fingerprint, value: 0 })
  var arranger = Arranger.new(), out = List<u8>()

  // The lists that an earlier part left mustn't matter.
  arranger.arrange(keys[keys.size / 2..], edit out)
  out.clear()
  arranger.arrange(keys, edit out)
  words = out.load_le64s(word => word)
  for i, fingerprint in fingerprints {
    expect slot_of(words, keys.size, fingerprint) is some(slot) and arranger.order[slot] == u32(i)
  }

  var plain_words = List<u64>()
  expect arranger.order[..keys.size].map(i => Int(i))
    == plain.slot_order(fingerprints, edit plain_words)
  expect words == plain_words
  words.size
}

test "each key gets its own slot" (fingerprints: List<u64>) {
  _ = check_slots(Set.of(fingerprints).keys())
}

test "a full part takes under 3 bits for each key" {
  // A part's fingerprints share their top bits.
  fingerprints = List.filled_by(4096, i => splitmix.mix(u64(i)) >> 18)
  expect 64 * check_slots(fingerprints) < 3 * 4096
}

test "words that weren't built for the keys never give a slot out of range" (
  words: List<u64>,
  key_count: u8,
  fingerprint: u64,
) {
  if slot_of(words, key_count, fingerprint) is some(slot) { expect slot < key_count }
}

test "parts are chosen by the top bits" {
  expect part_count(each(0, 4095)) == 1 and part_count(4096) == 2 and part_count(8192) == 4
  expect part_of(u64.max_value(), 1) == 0 and part_of(u64.max_value(), 4) == 3
  expect part_of(1 << 62, 4) == 1 and part_of((1 << 62) - 1, 4) == 0
}
