part of segments

spec fn field_at(codes: [u8], bit: Int, width: CodeBits) -> Int {
  if bit < 0 or bit / 8 + 8 > codes.size { return 0 }
  Int((codes.load_le64(bit / 8) >> (bit % 8)) & ((u64(1) << width) - 1))
}

spec fn Segment.is_padded(self) -> Bool { @count * @code_bits / 8 + padding <= @codes.size }

// These are the bits before `bit` in its byte.
spec fn is_pending(pending: u64, codes: [u8], bit: Int) -> Bool {
  bit >= 0
    and codes.get(bit / 8) is some(byte)
    and pending == u64(byte) & ((u64(1) << (bit % 8)) - 1)
}

// A field only depends on the bits before its end.
proof fn storing_keeps_fields(before: [u8], after: [u8], end: Int, bit: Int, width: CodeBits) {
  require 0 <= bit <= end - width, before.size == after.size, end / 8 + 8 <= after.size
  require every i in 0..end / 8 { after[i] == before[i] }

  spec mask = (u64(1) << (end % 8)) - 1

  require u64(after[end / 8]) & mask == u64(before[end / 8]) & mask

  claim field_at(after, bit, width) == field_at(before, bit, width)

  (at, whole) = (bit / 8, min(end / 8 - bit / 8, 8))
  (old_word, new_word) = (before.load_le64(at), after.load_le64(at))
  same_bits = min(8 * whole + end % 8, 63)
  prove (old_word ^ new_word) & ((u64(1) << same_bits) - 1) == 0 by {
    like_bytes_make_like_words(before, after, at, whole, end % 8)
  }

  fields_of_like_words(old_word, new_word, same_bits, bit % 8, width)
}

proof fn fields_of_like_words(a: u64, b: u64, same_bits: Int, start: Int, width: CodeBits) {
  require 0 <= start < 8,
    start + width <= same_bits < 64,
    (a ^ b) & ((u64(1) << same_bits) - 1) == 0
  claim (a >> start) & ((u64(1) << width) - 1) == (b >> start) & ((u64(1) << width) - 1) by bits
}

proof fn like_bytes_make_like_words(a: [u8], b: [u8], at: Int, whole: Int, bits: Int) {
  require 0 <= at, at + 8 <= a.size, at + 8 <= b.size, 0 <= whole <= 8, 0 <= bits < 8
  require every i in at..at + whole { a[i] == b[i] }

  spec mask = (u64(1) << bits) - 1

  require whole == 8 or u64(a[at + whole]) & mask == u64(b[at + whole]) & mask

  claim (a.load_le64(at) ^ b.load_le64(at)) & ((u64(1) << min(8 * whole + bits, 63)) - 1) == 0

  (x, y) = (a.load_le64(at), b.load_le64(at))
  like_words(x, y, whole, bits)
}

spec fn byte_of(word: u64, i: Int) -> u64 {
  if 0 <= i < 8 { (word >> (8 * i)) & 255 } else { 0 }
}

proof fn like_words(x: u64, y: u64, whole: Int, bits: Int) {
  require 0 <= whole <= 8,
    0 <= bits < 8,
    every i in 0..8 { i >= whole or byte_of(x, i) == byte_of(y, i) }

  spec mask = (u64(1) << bits) - 1

  require byte_of(x, whole) & mask == byte_of(y, whole) & mask

  claim (x ^ y) & ((u64(1) << min(8 * whole + bits, 63)) - 1) == 0 by bits
}

proof fn the_rest_is_pending(codes: [u8], at: Int, word: u64, end: Int) {
  require 0 <= at,
    at + 8 <= codes.size,
    codes.load_le64(at) == word,
    0 <= end < 64,
    word >> end == 0
  claim is_pending(word >> (end & ~7), codes, 8 * at + end)

  prove word >> (end & ~7) == byte_of(word, end / 8) & ((u64(1) << (end % 8)) - 1) by bits
}

pub proof fn codes_are_the_segments(level: [Segment]) {
  claim codes_of(level).size == level.sum(segment => segment.count)
  claim every code in codes_of(level) {
    0 <= code < 1 << 56 and any segment in level { segment.has(code) }
  }

  claim every segment in level {
    every slot in 0..segment.count { codes_of(level).has(segment.code_at(slot)) }
  }

  if level.last() is some(last) {
    earlier = level[..level.size - 1]
    codes_are_the_segments(earlier)
  }
}

pub proof fn code_is_at(level: [Segment], at: Int, slot: Int) {
  require 0 <= at < level.size, slot >= 0

  spec position = codes_of(level[..at]).size + slot

  require position < codes_of(level[..at + 1]).size

  claim codes_of(level).get(position) == level[at].code_at(slot)

  earlier = level[..level.size - 1]
  if at < earlier.size { code_is_at(earlier, at, slot) }
}
