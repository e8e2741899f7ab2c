// Behaviors as vectors: the search applies an operator to eight samples at once.
import splitmix
import ./operators { Operator }

const lanes = 8

pub type Row = [i32; lanes]

pub const zeros: Row = [0; lanes]

// The number of rows in one behavior.
pub fn width(sample_count: Size) -> Size { sample_count.ceil_div(lanes) }

// Spare lanes repeat the first result, so they never divide by zero unless a real sample does.
pub fn pack(results: [i32]) -> List<Row> {
  require results.size > 0

  var rows = List.filled(width(results.size), [results[0]; lanes])
  for i, value in results { rows[i / lanes][i % lanes] = value }
  rows
}

// Whether the operator has a result in every lane.
pub inline fn is_defined(operator: Operator, right: Row) -> Bool {
  var faults: i32 = 0
  match operator {
    :divide | :remainder => for k in 0..lanes {
      faults |= if right[k] == 0 { 1 } else { 0 }
    }
    :shift_left | :shift_right => for k in 0..lanes { faults |= right[k] & ~31 }
    else => {}
  }

  faults == 0
}

// Does what Operator.apply does in each lane, provided that `is_defined`.
pub inline fn apply(operator: Operator, left: Row, right: Row) -> Row {
  var row = zeros
  match operator {
    :add => for k in 0..lanes { row[k] = left[k] +% right[k] }
    :subtract => for k in 0..lanes { row[k] = left[k] -% right[k] }
    :multiply => for k in 0..lanes { row[k] = left[k] *% right[k] }
    :negate => for k in 0..lanes { row[k] = 0 -% left[k] }
    :divide => for k in 0..lanes { row[k] = quotient(left[k], right[k]) }
    :remainder => for k in 0..lanes { row[k] = left[k] -% quotient(left[k], right[k]) *% right[k] }
    :bit_and => for k in 0..lanes { row[k] = left[k] & right[k] }
    :bit_or => for k in 0..lanes { row[k] = left[k] | right[k] }
    :bit_xor => for k in 0..lanes { row[k] = left[k] ^ right[k] }
    :bit_not => for k in 0..lanes { row[k] = ~left[k] }
    :shift_left => for k in 0..lanes { row[k] = left[k] <<% Int(right[k] & 31) }
    :shift_right => for k in 0..lanes { row[k] = left[k] >> Int(right[k] & 31) }
  }

  row
}

// A unary operator or none, in a form that's applied with no branch.
pub type Unary { flips: Row, addends: Row }

pub inline fn Unary.new(operator: Operator?) -> Unary {
  Unary {
    flips: [-i32(operator is not none); lanes],
    addends: [i32(operator is some(:negate)); lanes],
  }
}

pub inline fn Unary.apply(self, operand: Row) -> Row {
  apply(:add, apply(:bit_xor, operand, @flips), @addends)
}

// These two call `run` with a literal, so that the compiler makes a copy of its loops for each.
pub inline fn with_operator(operator: Operator, run: fn(Operator)) {
  match operator {
    :add => run(:add)
    :subtract => run(:subtract)
    :multiply => run(:multiply)
    :divide => run(:divide)
    :remainder => run(:remainder)
    :negate => run(:negate)
    :bit_and => run(:bit_and)
    :bit_or => run(:bit_or)
    :bit_xor => run(:bit_xor)
    :shift_left => run(:shift_left)
    :shift_right => run(:shift_right)
    :bit_not => run(:bit_not)
  }
}

pub inline fn with_width(any_width: Size, run: fn(Size)) {
  match any_width {
    1 => run(1)
    2 => run(2)
    3 => run(3)
    else => run(any_width)
  }
}

// Asks for the start of one of the behaviors. The processor foresees the rest of a long one.
pub inline fn prefetch(behaviors: [Row], position: Size, any_width: Size) {
  behaviors.prefetch(position * any_width)
  if any_width > 2 { behaviors.prefetch(position * any_width + 2) }
}

// Vectors can only divide floats. An F64 has enough spare bits that rounding never carries a
// quotient of 32-bit integers past a whole number. Adding 1.5 * 2^52 then leaves that whole number
// in the float's low bits.
inline fn quotient(left: i32, right: i32) -> i32 {
  i32.wrap(((F64(left) / F64(right)).trunc() + 6_755_399_441_055_744.0).bits())
}

// Hashes behaviors to 64 bits. Two that collide under one seed are unlikely to under the next.
pub type Hasher { keys: [u64; 3] }

pub fn Hasher.new(seed: u64) -> Hasher {
  var state = seed
  Hasher { keys: [splitmix.next(edit state), splitmix.next(edit state), splitmix.next(edit state)] }
}

// A row as the fingerprint reads it, with two lanes in each word.
pub type Words = [u64; lanes / 2]

pub const no_words: Words = [0; lanes / 2]

pub inline fn words_of(row: Row) -> Words {
  var words = no_words
  for k in 0..lanes / 2 { words[k] = join(row[2 * k], row[2 * k + 1]) }
  words
}

pub inline fn row_of(words: Words) -> Row {
  var row = zeros
  for k in 0..lanes / 2 {
    (row[2 * k], row[2 * k + 1]) = (i32.wrap(words[k]), i32.wrap(words[k] >> 32))
  }

  row
}

pub inline fn add_differences(edit differences: Words, a: Words, b: Words) {
  for k in 0..lanes / 2 { differences[k] |= a[k] ^ b[k] }
}

pub inline fn is_zero(words: Words) -> Bool {
  var all: u64 = 0
  for k in 0..lanes / 2 { all |= words[k] }
  all == 0
}

// It's never 0.
pub fn Hasher.fingerprint(self, behavior: [Row]) -> u64 {
  claim result != 0

  @of_words(behavior.map(row => words_of(row)))
}

pub inline fn Hasher.of_words(self, behavior: [Words]) -> u64 {
  claim result != 0

  var state = @keys[2]
  for row in 0..behavior.size {
    state = fold_product(behavior[row][0] ^ @keys[0], behavior[row][1] ^ state)
    state = fold_product(behavior[row][2] ^ @keys[1], behavior[row][3] ^ state)
  }

  state | 1
}

pub simd fn Hasher.fingerprint_each(self, behaviors: [Words], any_width: Size, edit out: [u64]) {
  hasher = self
  with_width(any_width, each_width => {
    for i, edit one in out { one = hasher.of_words(behaviors.chunk(i, each_width)) }
  })
}

inline fn join(low: i32, high: i32) -> u64 { u64(u32.wrap(low)) | (u64(u32.wrap(high)) << 32) }

inline fn fold_product(a: u64, b: u64) -> u64 { (a *% b) ^ a.mul_high(b) }
