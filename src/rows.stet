// Behaviors as vectors: the search applies an operator to eight samples at once.
import splitmix
import ./operators { Operator }

pub const lanes = 8

pub type Row = [i32; lanes]

pub const zeros: Row = [0; lanes]

// The number of rows in one behavior.
pub fn width(sample_count: Size) -> Size { sample_count.ceil_div(lanes) }

// One of the behaviors in a list of them, or nothing if the list doesn't have that many.
pub spec fn behavior_at<T: Exact>(behaviors: [T], position: Int, any_width: Int) -> [T] {
  start = position * any_width
  if 0 <= start <= start + any_width <= behaviors.size {
    behaviors[start..start + any_width]
  } else {
    []
  }
}

pub proof fn behavior_in_suffix(behaviors: [Row], start: Int, i: Int, any_width: Int) {
  require 0 <= start <= i, any_width >= 0, start * any_width <= behaviors.size
  claim behavior_at(behaviors, i, any_width)
    == behavior_at(behaviors[start * any_width..], i - start, any_width)
}

pub proof fn rows_are_read_back(
  words: [Words],
  out: [Row],
  i: Int,
  any_width: Int,
  behavior: [Row],
) {
  require out.size == words.size, every j, row in out { row == row_of(words[j]) }
  require behavior_at(words, i, any_width) == all_words(behavior)
  claim behavior_at(out, i, any_width) == behavior

  prove every j, row in behavior { behavior_at(out, i, any_width)[j] == row }
}

// Spare lanes repeat the first result, so they never divide by zero unless a real sample does.
pub fn pack(results: [i32]) -> List<Row> {
  require results.size > 0
  claim result.size == width(results.size)
  claim every i in 0..lanes * result.size {
    result[i / lanes][i % lanes] == results[if i < results.size { i } else { 0 }]
  }

  var rows = List.filled(width(results.size), [results[0]; lanes])
  for i, value in results { rows[i / lanes][i % lanes] = value }
  rows
}

// Whether the operator has a result in every lane.
pub inline fn is_defined(operator: Operator, right: Row) -> Bool {
  claim result == every k in 0..lanes { operator.apply(0, right[k]) is not none }

  var faults: i32 = 0
  match operator {
    :divide | :remainder => for k in 0..lanes {
      faults |= if right[k] == 0 { 1 } else { 0 }
    }
    :shift_left | :shift_right => for k in 0..lanes { faults |= right[k] & ~31 }
    else => {}
  }

  faults == 0
}

pub spec fn is_defined_on(operator: Operator, behavior: [Row]) -> Bool {
  every row in behavior {
    every k in 0..lanes { operator.apply(0, row[k]) is not none }
  }
}

// Does what Operator.apply does, in each lane where that has a result.
pub inline fn apply(operator: Operator, left: Row, right: Row) -> Row {
  claim never panics
  claim terminates
  claim every k in 0..lanes {
    if operator.apply(left[k], right[k]) is some(value) { result[k] == value }
  }

  var row = zeros
  match operator {
    :add => for k in 0..lanes { row[k] = left[k] +% right[k] }
    :subtract => for k in 0..lanes { row[k] = left[k] -% right[k] }
    :multiply => for k in 0..lanes { row[k] = left[k] *% right[k] }
    :negate => for k in 0..lanes { row[k] = 0 -% left[k] }
    :divide => for k in 0..lanes { row[k] = quotient(left[k], right[k]) }
    :remainder => for k in 0..lanes { row[k] = left[k] -% quotient(left[k], right[k]) *% right[k] }
    :bit_and => for k in 0..lanes { row[k] = left[k] & right[k] }
    :bit_or => for k in 0..lanes { row[k] = left[k] | right[k] }
    :bit_xor => for k in 0..lanes { row[k] = left[k] ^ right[k] }
    :bit_not => for k in 0..lanes { row[k] = ~left[k] }
    :shift_left => for k in 0..lanes { row[k] = left[k] <<% Int(right[k] & 31) }
    :shift_right => for k in 0..lanes { row[k] = left[k] >> Int(right[k] & 31) }
  }

  row
}

// The operator, applied to whole behaviors. A unary one needs no `rights`.
pub spec fn applied(operator: Operator, lefts: [Row], rights: [Row]) -> [Row] {
  claim result.size == lefts.size

  range_list(0, lefts.size).map(
    i => apply(operator, lefts[i], if operator.is_unary { zeros } else { rights.get(i) else zeros })
  )
}

pub spec fn all_words(behavior: [Row]) -> [Words] { behavior.map(row => words_of(row)) }

// Makes one of the behaviors in a list the result of the operator, and then of `finish`.
pub inline fn put_result(
  edit behaviors: [Words],
  position: Size,
  operator: Operator,
  lefts: [Row],
  rights: [Row],
  finish: Unary,
) {
  require rights.size == lefts.size
  claim behavior_at(behaviors, position, lefts.size)
    == all_words(finish.applied_to(applied(operator, lefts, rights)))
  claim every i in 0..position {
    behavior_at(behaviors, i, lefts.size) == behavior_at(old behaviors, i, lefts.size)
  }

  edit behavior = behaviors.chunk(position, lefts.size)
  for row in 0..lefts.size {
    invariant every i in 0..row {
      behavior[i] == words_of(finish.apply(apply(operator, lefts[i], rights[i])))
    }

    behavior[row] = words_of(finish.apply(apply(operator, lefts[row], rights[row])))
  }

  prove every i in 0..position { i * lefts.size + lefts.size <= position * lefts.size }
  prove every i in 0..lefts.size {
    applied(operator, lefts, rights)[i] == apply(operator, lefts[i], rights[i])
  } by {
    unary_ignores_right(operator, lefts[i], rights[i])
  }
}

proof fn unary_ignores_right(operator: Operator, left: Row, right: Row) {
  claim if operator.is_unary { apply(operator, left, right) == apply(operator, left, zeros) }
}

// A unary operator or none, in a form that's applied with no branch.
pub type Unary { flips: Row, addends: Row }

pub inline fn Unary.new(operator: Operator?) -> Unary {
  Unary {
    flips: [-i32(operator is not none); lanes],
    addends: [i32(operator is some(:negate)); lanes],
  }
}

pub inline fn Unary.apply(self, operand: Row) -> Row {
  claim never panics
  claim terminates

  apply(:add, apply(:bit_xor, operand, @flips), @addends)
}

pub spec fn Unary.applied_to(self, behavior: [Row]) -> [Row] { behavior.map(row => @apply(row)) }

pub proof fn unary_is_applied(then: Operator?, behavior: [Row]) {
  require then?.is_unary != false
  claim Unary.new(then).applied_to(behavior)
    == if then is some(operator) { applied(operator, behavior, []) } else { behavior }

  prove every row in behavior {
    Unary.new(then).apply(row)
      == if then is some(operator) { apply(operator, row, zeros) } else { row }
  }
}

// With no branch, it still gives what Operator.apply does.
pub proof fn unary_is_plain(operator: Operator, operand: Row, k: Size) {
  require k < lanes
  claim Unary.new(none).apply(operand)[k] == operand[k]
  claim if operator.is_unary {
    operator.apply(operand[k], 0) == Unary.new(operator).apply(operand)[k]
  }
}

// These two call `run` with a literal, so that the compiler makes a copy of its loops for each.
pub inline fn with_operator(operator: Operator, run: fn(Operator)) {
  match operator {
    :add => run(:add)
    :subtract => run(:subtract)
    :multiply => run(:multiply)
    :divide => run(:divide)
    :remainder => run(:remainder)
    :negate => run(:negate)
    :bit_and => run(:bit_and)
    :bit_or => run(:bit_or)
    :bit_xor => run(:bit_xor)
    :shift_left => run(:shift_left)
    :shift_right => run(:shift_right)
    :bit_not => run(:bit_not)
  }
}

pub inline fn with_width(any_width: Size, run: fn(Size)) {
  match any_width {
    1 => run(1)
    2 => run(2)
    3 => run(3)
    else => run(any_width)
  }
}

// Asks for the start of one of the behaviors. The processor foresees the rest of a long one.
pub inline fn prefetch(behaviors: [Row], position: Size, any_width: Size) {
  behaviors.prefetch(position * any_width)
  if any_width > 2 { behaviors.prefetch(position * any_width + 2) }
}

// Vectors can only divide floats. A quotient that isn't whole is at least one part in 2^31 short of
// the next whole number. So stretching it by far less than that, but by far more than an F64
// rounds, leaves its whole part as it is, however the steps are rounded.
inline fn quotient(left: i32, right: i32) -> i32 {
  claim if right != 0 { result == i32.wrap(Int(left) / Int(right)) }

  whole = (F64(left) * stretch / F64(right)).to_int_clamped(-2_147_483_648, 2_147_483_647)
  proof stretching_keeps_whole_part(left, right, whole)

  // Only this divisor can give a quotient that wraps.
  if right == -1 { 0 -% left } else { i32(whole) }
}

const stretch = 1.000_000_000_001

proof fn stretching_keeps_whole_part(left: i32, right: i32, whole: Int) {
  require whole == (F64(left) * stretch / F64(right)).to_int_clamped(-2_147_483_648, 2_147_483_647)
  claim if left >= 0 and right > 0 { whole * right <= left < (whole + 1) * right }
  claim if left >= 0 and right < 0 { whole * right <= left < (whole - 1) * right }
  claim if left < 0 and right > 0 { left <= whole * right }
  claim if left < 0 and right > 0 { left > (whole - 1) * right }
  claim if left < 0 and right < -1 { left <= whole * right }
  claim if left < 0 and right < -1 { left > (whole + 1) * right }
}

// Hashes behaviors to 64 bits. Two that collide under one seed are unlikely to under the next.
pub type Hasher { keys: [u64; 3] }

pub fn Hasher.new(seed: u64) -> Hasher {
  var state = seed
  Hasher { keys: [splitmix.next(edit state), splitmix.next(edit state), splitmix.next(edit state)] }
}

// A row as the fingerprint reads it, with two lanes in each word.
pub type Words = [u64; lanes / 2]

pub const no_words: Words = [0; lanes / 2]

pub inline fn words_of(row: Row) -> Words {
  var words = no_words
  for k in 0..lanes / 2 { words[k] = join(row[2 * k], row[2 * k + 1]) }
  words
}

pub inline fn row_of(words: Words) -> Row {
  var row = zeros
  for k in 0..lanes / 2 {
    (row[2 * k], row[2 * k + 1]) = (i32.wrap(words[k]), i32.wrap(words[k] >> 32))
  }

  row
}

// So rows that differ never have the same words.
pub proof fn words_hold_a_row(row: Row) { claim row_of(words_of(row)) == row }

pub inline fn add_differences(edit differences: Words, a: [Words], b: [Words]) {
  require a.size == b.size
  claim if differences == no_words { old differences == no_words and a == b }

  for row in 0..a.size {
    invariant if differences == no_words { old differences == no_words and a[..row] == b[..row] }

    add_row_differences(edit differences, a[row], b[row])
  }
}

inline fn add_row_differences(edit differences: Words, a: Words, b: Words) {
  claim (differences == no_words) == (old differences == no_words and a == b)

  for k in 0..lanes / 2 { differences[k] |= a[k] ^ b[k] }
}

pub inline fn is_zero(words: Words) -> Bool {
  claim result == (words == no_words)

  var all: u64 = 0
  for k in 0..lanes / 2 { all |= words[k] }
  all == 0
}

// It's never 0.
pub fn Hasher.fingerprint(self, behavior: [Row]) -> u64 {
  claim result != 0

  @of_words(behavior.map(row => words_of(row)))
}

pub inline fn Hasher.of_words(self, behavior: [Words]) -> u64 {
  claim result != 0

  var state = @keys[2]
  for row in 0..behavior.size {
    state = fold_product(behavior[row][0] ^ @keys[0], behavior[row][1] ^ state)
    state = fold_product(behavior[row][2] ^ @keys[1], behavior[row][3] ^ state)
  }

  state | 1
}

pub simd fn Hasher.fingerprint_each(self, behaviors: [Words], any_width: Size, edit out: [u64]) {
  hasher = self
  with_width(any_width, each_width => {
    for i, edit one in out { one = hasher.of_words(behaviors.chunk(i, each_width)) }
  })
}

inline fn join(low: i32, high: i32) -> u64 { u64(u32.wrap(low)) | (u64(u32.wrap(high)) << 32) }

inline fn fold_product(a: u64, b: u64) -> u64 { (a *% b) ^ a.mul_high(b) }
