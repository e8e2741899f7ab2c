import ./model { Setting }
import ./plain

type CodeBits = Int where 0 <= it <= 56

test "codes are packed from the lowest bit up" (values: List<u64>, code_bits: CodeBits) {
  keys = values.map(value => Key { fingerprint: 1, value: value % (u64(1) << code_bits) })
  var expected = List.filled((keys.size * code_bits).ceil_div(8), u8(0))
  for i, key in keys {
    for bit in 0..code_bits {
      at = i * code_bits + bit
      expected[at / 8] |= u8((key.value >> bit) & 1) << (at % 8)
    }
  }

  var content: List<u8> = [0xff]
  append_codes(edit content, keys, code_bits)
  expect content[0] == 0xff and content[1..] == expected
}

fn check_against_plain(language: Language, size_limit: Size) {
  expect build(language, size_limit, (_, _) => {}) == plain.content(language, size_limit)
}

test "a build writes what the plain version does" (setting: Setting) {
  check_against_plain(setting.language(), 5)
}

test "a lesson's bank is the plain version's" {
  (samples, size_limit) =
    each(("x y\n3 5\n12 4\n7 7\n0 9\n-6 2\n40 3\n21 -8\n1 1", 7), ("x\n1\n2\n3\n4\n5", 8))

  check_against_plain(model.full_language(samples), size_limit)
}
