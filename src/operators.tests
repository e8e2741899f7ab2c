test "arithmetic wraps at 32 bits" {
  (lowest, highest) = (i32.min_value(), i32.max_value())
  expect Operator.add.apply(highest, 1) == lowest
  expect Operator.subtract.apply(lowest, 1) == highest
  expect Operator.multiply.apply(65_536, 65_537) == 65_536
  expect Operator.negate.apply(lowest, 0) == lowest
  expect Operator.divide.apply(lowest, -1) == lowest
  expect Operator.remainder.apply(lowest, -1) == 0
  expect Operator.shift_left.apply(3, 31) == lowest
}

test "division rounds toward zero, and a right shift keeps the sign" {
  expect Operator.divide.apply(-7, 2) == -3
  expect Operator.remainder.apply(-7, 2) == -1
  expect Operator.remainder.apply(7, -2) == 1
  expect Operator.shift_right.apply(-7, 1) == -4
}

test "bit operators" {
  expect Operator.bit_and.apply(12, 10) == 8
  expect Operator.bit_or.apply(12, 10) == 14
  expect Operator.bit_xor.apply(12, 10) == 6
  expect Operator.bit_not.apply(12, 0) == -13
}

test "a division by zero or a shift out of range has no result" {
  expect each(Operator.divide, Operator.remainder).apply(1, 0) is none
  expect each(Operator.shift_left, Operator.shift_right).apply(1, each(-1, 32)) is none
}
