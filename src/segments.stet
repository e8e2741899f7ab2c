// A level's perfect hash and codes are made in segments, which each have some consecutive parts.
import ./parcels { Prefix }
import ./perfect_hash { Arranger, Key }

pub type CodeBits = Int where 0 <= it <= 56

pub data Part { key_count: Size, word_count: Size }

// What the next levels need to know of an entry, apart from its code.
pub type Mark { bits: u16 }

pub inline fn Mark.prefix(self) -> Prefix { @bits >> 1 }

pub inline fn Mark.is_arithmetic(self) -> Bool { @bits & 1 == 1 }

pub type Segment {
  pub readonly code_bits: CodeBits,
  pub readonly count: Size = 0,
  pub readonly parts: List<Part> = [],
  // The perfect hash's words, as they're saved.
  pub words: List<u8> = [],
  // The codes in the order of their slots, from the lowest bit up, and then `padding` zeros.
  pub codes: List<u8> = List.filled(padding, u8(0)),
  pub readonly marks: List<Mark> = [],
}

// Any code can be read or written by one access of 8 bytes.
const padding = 8

pub inline fn Segment.code(self, slot: Size) -> Int {
  bit = slot * @code_bits
  Int((@codes.load_le64(bit >> 3) >> (bit & 7)) & ((u64(1) << @code_bits) - 1))
}

// How a level's keys are saved. A key's value is its code if its expression is all arithmetic, and
// otherwise its code plus `code_count`.
pub data Plan { part_count: Size, code_count: Size, keeps_marks: Bool }

// Takes keys in about the order of their parts.
pub type Writer {
  plan: Plan,
  segment: Segment,
  // The keys of the parts that are being filled. Their number is a power of two.
  open_parts: List<List<Key>>,
  arranger: Arranger = Arranger.new(),
}

pub fn Writer.new(plan: Plan, parts_at_once: Size, expected_keys: Size) -> Writer {
  require parts_at_once.is_power_of_two()

  var segment = Segment { code_bits: plan.code_count.bit_width() }
  segment.codes.reserve_exact(expected_keys * segment.code_bits / 8)
  segment.words.reserve_exact(expected_keys * 3 / 8)
  if plan.keeps_marks { segment.marks.reserve_exact(expected_keys) }
  Writer { plan, segment, open_parts: List.filled_by(parts_at_once, _ => List<Key>()) }
}

// The keys have to belong to the next `parts_at_once` parts.
pub simd fn Writer.add(edit self, keys: [Key]) {
  (part_count, mask) = (@plan.part_count, @open_parts.size - 1)
  for key in keys {
    @open_parts[perfect_hash.part_of(key.fingerprint, part_count) & mask].push(key)
  }
}

pub fn Writer.close_parts(edit self) {
  for edit keys in @open_parts {
    words_before = @segment.words.size
    @arranger.arrange(keys, edit @segment.words)
    @segment.parts.push(Part {
      key_count: keys.size,
      word_count: (@segment.words.size - words_before) / 8,
    })

    @segment.add_keys(keys, @arranger.order[..keys.size], @plan)
    keys.clear()
  }
}

pub fn Writer.finish(take self) -> Segment { take @segment }

simd fn Segment.add_keys(edit self, keys: [Key], order: [u32], plan: Plan) {
  (code_bits, code_count) = (@code_bits, u64(plan.code_count))
  first_bit = @count * code_bits
  @count += keys.size
  @codes.grow_to((@count * code_bits).ceil_div(8) + padding, 0)

  // Each code is stored by one 8-byte write, along with the bits before it in its first byte.
  edit codes = @codes[..]
  var at = first_bit >> 3, pending = u64(codes[at]), pending_bits = first_bit & 7
  for i in order {
    value = keys[i].value
    pending |= (value - code_count * u64(value >= code_count)) << pending_bits
    codes.store_le64(at, pending)
    whole_bytes = (pending_bits + code_bits) >> 3
    at += whole_bytes
    pending >>= (8 * whole_bytes)
    pending_bits = (pending_bits + code_bits) & 7
  }

  if not plan.keeps_marks { return }
  for i in order {
    key = keys[i]
    @marks.push(Mark {
      bits: (parcels.prefix_of(key.fingerprint) << 1) | u16(key.value < code_count),
    })
  }
}

// Shifts and trims the segments' codes, so that one after another they have no bits to spare.
pub fn close_gaps(edit segments: [Segment]) {
  var first_bits: List<Int> = [0]
  for i, segment in segments {
    first_bits.push(first_bits[i] + segment.count * segment.code_bits)
  }

  segments.parallel_each((i, edit segment) => shift_up(edit segment.codes, first_bits[i] & 7))

  // A byte that's shared goes to the last segment that has bits in it.
  var shared: u8 = 0
  for i, edit segment in segments {
    segment.codes[0] |= shared
    end = if i + 1 < segments.size { first_bits[i + 1] / 8 } else { first_bits[i + 1].ceil_div(8) }
    size = end - first_bits[i] / 8
    shared = segment.codes[size]
    segment.codes.truncate(size)
  }
}

// Moves the bits toward the end, where the padding has room for them.
simd fn shift_up(edit codes: [u8], bits: Int) {
  require 0 <= bits < 8

  if bits == 0 { return }
  var carry: u64 = 0
  for at in 0..codes.size - 7 by 8 {
    word = codes.load_le64(at)
    codes.store_le64(at, (word <<% bits) | carry)
    carry = word >> (64 - bits)
  }
}
