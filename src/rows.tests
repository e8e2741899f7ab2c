fn check_lanes(operator: Operator, left: Row, right: Row) {
  expected = List.filled_by(lanes, k => operator.apply(left[k], right[k]))
  expect is_defined(operator, right) == expected.all(value => value is not none)
  if is_defined(operator, right) {
    row = apply(operator, left, right)
    for k in 0..lanes { expect expected[k] == row[k] }
  }
}

test "a row gives what the plain operator does" (operator: Operator, left: Row, right: Row) {
  check_lanes(operator, left, right)
}

test "rows agree with the plain operators at the edges, in each lane" {
  edges: List<i32> = [
    -2_147_483_648, -2_147_483_647, -65_536, -32, -7, -2, -1, 0, 1, 2, 3, 31, 32, 46_341,
    1_073_741_824, 2_147_483_646, 2_147_483_647,
  ]
  for operator in Operator.all {
    for i, left in edges {
      for right in edges {
        var rights = [i32(1); lanes]
        rights[i % lanes] = right
        check_lanes(operator, [left; lanes], rights)
      }
    }
  }
}

test "a quotient just beside a whole number isn't rounded to it" (divisor: i32, factor: i32) {
  if divisor == 0 { return }
  multiple = (Operator.divide.apply(factor, divisor) else panic("not 0")) *% divisor
  var lefts = [multiple; lanes]
  (lefts[0], lefts[1]) = (multiple -% 1, multiple +% 1)
  check_lanes(:divide, lefts, [divisor; lanes])
}

test "spare lanes repeat the first result" {
  expect pack([5, 6, 7]) == [[5, 6, 7, 5, 5, 5, 5, 5]]
  expect pack([1, 2, 3, 4, 5, 6, 7, 8, 9]) == [[1, 2, 3, 4, 5, 6, 7, 8], [9, 1, 1, 1, 1, 1, 1, 1]]
}

test "every sample affects the fingerprint" {
  var fingerprints = Set<u64>()
  for i in 0..20 {
    var results = List.filled(20, i32(0))
    results[i] = 1
    fingerprints.add(Hasher.new(0).fingerprint(pack(results)))
  }

  expect fingerprints.size == 20
}

test "words hold a row exactly" (row: Row) { expect row_of(words_of(row)) == row }

test "a unary operator with no branch gives what the plain one does" (row: Row) {
  expect Unary.new(none).apply(row) == row
  operator = each(Operator.negate, Operator.bit_not)
  expect Unary.new(operator).apply(row) == apply(operator, row, zeros)
}
