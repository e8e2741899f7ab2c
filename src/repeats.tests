test "it finds the first position of each behavior, as a Map can" (lists: List<List<u8>>) {
  var matcher = Matcher.new()
  for values in lists {
    matcher.match_all(
      values.map(value => u64(value) << 20),
      values.map(value => [u64(value); 4]),
      1,
    )
    var model = Map<u8, u32>()
    for i, value in values {
      expect matcher.firsts[i] == model.get_or_insert(value, u32(i))
    }
  }
}

test "a difference in any lane of any row is a collision" {
  width = each(1, 2, 3, 4)
  var behaviors = List.filled(3 * width, rows.no_words), matcher = Matcher.new()
  behaviors[2 * width + each(0..width)][each(0..4)] = each(1, 1 << 32)
  expect matcher.match_all([5, 7, 5], behaviors, width) fails Collision {}
}
