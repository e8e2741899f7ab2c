// A level's perfect hash and codes are made in segments, which each have some consecutive parts.
import ./candidate_numbers
import ./parcels { Prefix }
import ./perfect_hash { Arranger, Key }

part proofs/segments

pub type CodeBits = Int where 0 <= it <= 56

// How much one part of the perfect hash holds.
pub data PartSize { key_count: Size, word_count: Size }

// What the next levels need to know of an entry, apart from its code.
pub type Mark { bits: u16 }

pub inline fn Mark.prefix(self) -> Prefix { @bits >> 1 }

pub inline fn Mark.is_arithmetic(self) -> Bool { @bits & 1 == 1 }

pub type Segment {
  pub readonly code_bits: CodeBits,
  pub readonly count: Size = 0,
  pub readonly part_sizes: List<PartSize> = [],
  // The perfect hash's words, as they're saved.
  pub words: List<u8> = [],
  // The codes in the order of their slots, from the lowest bit up, and then `padding` zeros.
  pub codes: List<u8> = List.filled(padding, u8(0)),
  pub readonly marks: List<Mark> = [],
}

// Any code can be read or written by one access of 8 bytes.
const padding = 8

pub inline fn Segment.code(self, slot: Size) -> Int {
  claim result == @code_at(slot)

  bit = slot * @code_bits
  Int((@codes.load_le64(bit >> 3) >> (bit & 7)) & ((u64(1) << @code_bits) - 1))
}

pub spec fn Segment.code_at(self, slot: Int) -> Int {
  field_at(@codes, slot * @code_bits, @code_bits)
}

pub spec fn Segment.has(self, code: Int) -> Bool {
  any slot in 0..@count { @code_at(slot) == code }
}

// A level's codes, in the order of their slots.
pub spec fn codes_of(level: [Segment]) -> [Int] {
  last = level.last() else return []
  codes_of(level[..level.size - 1]) + range_list(0, last.count).map(slot => last.code_at(slot))
}

// How a level's keys are saved. A key's value is its candidate's number.
pub data Plan { part_count: Size, code_count: Size, keeps_marks: Bool }

pub spec fn Plan.code_in(self, key: Key) -> Int {
  candidate_numbers.code_in(key.value, @code_count)
}

pub spec fn Plan.is_among(self, code: Int, keys: [Key]) -> Bool {
  any key in keys { @code_in(key) == code }
}

// Takes keys in about the order of their parts.
pub type Writer {
  pub readonly plan: Plan,
  segment: Segment,
  // The keys of the parts that are being filled. Their number is a power of two.
  open_parts: List<List<Key>>,
  arranger: Arranger = Arranger.new(),
}
  claim @segment.is_padded()

// It has been given a key with this code.
pub spec fn Writer.has(self, code: Int) -> Bool {
  @segment.has(code) or any keys in @open_parts { @plan.is_among(code, keys) }
}

pub fn Writer.new(plan: Plan, parts_at_once: Size, expected_keys: Size) -> Writer {
  require parts_at_once.is_power_of_two()
  claim result.plan == plan and every code: Int { not result.has(code) }

  var segment = Segment { code_bits: plan.code_count.bit_width() }
  segment.codes.reserve_exact(expected_keys * segment.code_bits / 8)
  segment.words.reserve_exact(expected_keys * 3 / 8)
  if plan.keeps_marks { segment.marks.reserve_exact(expected_keys) }
  Writer { plan, segment, open_parts: List.filled_by(parts_at_once, _ => List<Key>()) }
}

// The keys have to belong to the next `parts_at_once` parts.
pub simd fn Writer.add(edit self, keys: [Key]) {
  claim @plan == old @plan
  claim every code: Int {
    @has(code) == ((old self).has(code) or @plan.is_among(code, keys))
  }

  (part_count, mask) = (@plan.part_count, @open_parts.size - 1)
  for key in keys {
    @open_parts[perfect_hash.part_of(key.fingerprint, part_count) & mask].push(key)
  }
}

pub fn Writer.close_parts(edit self) {
  claim @plan == old @plan and every code: Int { @has(code) == (old self).has(code) }

  for edit keys in @open_parts {
    invariant @segment.is_padded() and every code: Int { @has(code) == (old self).has(code) }

    words_before = @segment.words.size
    @arranger.arrange(keys, edit @segment.words)
    @segment.part_sizes.push(PartSize {
      key_count: keys.size,
      word_count: (@segment.words.size - words_before) / 8,
    })

    @segment.add_keys(keys, @arranger.order[..keys.size], @plan)
    keys.clear()
  }
}

pub fn Writer.finish(take self) -> Segment {
  claim every code: Int { result.has(code) == @has(code) }

  if @open_parts.any(keys => not keys.is_empty()) { panic("the last parts were closed") }
  take @segment
}

simd fn Segment.add_keys(edit self, keys: [Key], order: [u32], plan: Plan) {
  proved require @is_padded()
  require order.size == keys.size
  claim @is_padded() and @count == old @count + keys.size
  claim every slot in 0..old @count { @code_at(slot) == (old self).code_at(slot) }
  claim every j, i in order {
    i < keys.size and @code_at(old @count + j) == plan.code_in(keys[i])
  }

  (code_bits, code_count) = (@code_bits, u64(plan.code_count))
  first_slot = @count
  @count += keys.size
  @codes.grow_to((@count * code_bits).ceil_div(8) + padding, 0)

  edit codes = @codes[..]
  var bit = first_slot * code_bits, pending = u64(codes[bit >> 3] & low_bits(bit & 7))
  for j, i in order {
    invariant bit == (first_slot + j) * code_bits and is_pending(pending, codes, bit)
    invariant every slot in 0..first_slot {
      field_at(codes, slot * code_bits, code_bits) == (old self).code_at(slot)
    }

    invariant every k in 0..j {
      order[k] < keys.size
        and field_at(codes, (first_slot + k) * code_bits, code_bits) == plan.code_in(keys[order[k]])
    }

    code = candidate_numbers.without_offset(keys[i].value, code_count)
    put_field(edit codes, bit, code_bits, code, edit pending)
    bit += code_bits
  }

  if not plan.keeps_marks { return }
  for i in order {
    key = keys[i]
    is_arithmetic = candidate_numbers.is_arithmetic(key.value, code_count)
    @marks.push(Mark { bits: (parcels.prefix_of(key.fingerprint) << 1) | u16(is_arithmetic) })
  }
}

// The field is stored by one 8-byte write, along with the bits before it in its first byte. Those
// are kept in `pending`, since reading them back would wait for the last write.
inline fn put_field(edit codes: [u8], bit: Size, width: CodeBits, value: u64, edit pending: u64) {
  require value >> width == 0
  proved require is_pending(pending, codes, bit)
  claim field_at(codes, bit, width) == value and is_pending(pending, codes, bit + width)
  claim every earlier in 0..bit + 1 - width {
    field_at(codes, earlier, width) == field_at(old codes, earlier, width)
  }

  word = pending | (value << (bit & 7))
  codes.store_le64(bit >> 3, word)
  prove every earlier in 0..bit + 1 - width {
    field_at(codes, earlier, width) == field_at(old codes, earlier, width)
  } by {
    storing_keeps_fields(old codes, codes, bit, earlier, width)
  }

  end = (bit & 7) + width
  proof the_rest_is_pending(codes, bit >> 3, word, end)
  pending = word >> (end & ~7)
}

inline fn low_bits(count: Int) -> u8 { u8((1 << count) - 1) }

// Shifts and trims the segments' codes, so that one after another they have no bits to spare.
pub fn close_gaps(edit segments: [Segment]) {
  var first_bits: List<Int> = [0]
  for i, segment in segments {
    first_bits.push(first_bits[i] + segment.count * segment.code_bits)
  }

  segments.parallel_each((i, edit segment) => shift_up(edit segment.codes, first_bits[i] & 7))

  // A byte that's shared goes to the last segment that has bits in it.
  var shared: u8 = 0
  for i, edit segment in segments {
    segment.codes[0] |= shared
    end = if i + 1 < segments.size { first_bits[i + 1] / 8 } else { first_bits[i + 1].ceil_div(8) }
    size = end - first_bits[i] / 8
    shared = segment.codes[size]
    segment.codes.truncate(size)
  }
}

// Moves the bits toward the end, where the padding has room for them.
simd fn shift_up(edit codes: [u8], bits: Int) {
  require 0 <= bits < 8

  if bits == 0 { return }
  var carry: u64 = 0
  for at in 0..codes.size - 7 by 8 {
    word = codes.load_le64(at)
    codes.store_le64(at, (word <<% bits) | carry)
    carry = word >> (64 - bits)
  }
}
