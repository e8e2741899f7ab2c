type CodeBits = Int where 0 <= it <= 56

test "codes are packed from the lowest bit up" (values: List<u64>, code_bits: CodeBits) {
  keys = values.map(value => Key { fingerprint: 1, value: value % (u64(1) << code_bits) })
  var expected = List.filled((keys.size * code_bits).ceil_div(8), u8(0))
  for i, key in keys {
    for bit in 0..code_bits {
      at = i * code_bits + bit
      expected[at / 8] |= u8((key.value >> bit) & 1) << (at % 8)
    }
  }

  var content: List<u8> = [0xff]
  append_codes(edit content, keys, code_bits)
  expect content[0] == 0xff and content[1..] == expected
}
