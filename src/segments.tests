import ./plain

test "codes are packed from the lowest bit up, across segments" (
  first: List<u64>,
  others: List<List<u64>>,
  code_bits: CodeBits,
) {
  code_count = (1 << code_bits) - 1
  plan = Plan { part_count: 1, code_count, keeps_marks: false }
  var level = List<Segment>(), codes = List<u64>()
  for values in [first] + others {
    var segment = Segment { code_bits }
    for chunk in values.chunks(3) {
      keys = chunk.map(value => Key { fingerprint: 1, value: value % u64(max(2 * code_count, 1)) })
      segment.add_keys(keys, List.filled_by(keys.size, i => u32(i)), plan)
      codes.extend(keys.map(key => key.value % u64(max(code_count, 1))))
    }

    expect List.filled_by(segment.count, slot => u64(segment.code(slot)))
      == codes.last_items(values.size)
    level.push(segment)
  }

  var expected = List<u8>()
  plain.add_codes(edit expected, codes, code_bits)
  close_gaps(edit level)
  expect level.map(segment => segment.codes).flatten() == expected
}
