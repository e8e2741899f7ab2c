// There are few fingerprints, so that they repeat. The high ones all start at the last slot.
test "it keeps the first value of each fingerprint, as a Map can" (
  batches: List<List<(u8, Bool)>>,
) {
  var table = FingerprintTable.new(), model = Map<u64, u64>(), value: u64 = 0
  for batch in batches {
    table.reserve(batch.size)
    for (byte, is_high) in batch {
      fingerprint = if is_high { ~u64(byte) } else { (u64(byte) << 50) | 1 }
      value += 1
      expect table.add(Key { fingerprint, value }) == model.get(fingerprint)
      if not model.has(fingerprint) { model[fingerprint] = value }
    }
  }

  expect table.count == model.size
}
