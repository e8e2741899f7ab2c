type Bits = Int where 0 <= it <= prefix_bits

test "each number comes out in its fingerprint's group and bucket, in order" (
  steps: List<(u16, u8, u64)>,
  start: u32,
  bits: Bits,
) {
  sorting = Sorting.new((1 << bits) - 1)
  var packer = Packer.new(sorting, start, 10), number = Int(start) - 1
  var expected = List.filled_by(1 << bits, _ => List<Int>())
  for (gap, skips, fingerprint) in steps {
    // Many gaps are just beside a whole number of skips.
    number += 1
      + if gap % 2 == 0 { Int(gap) } else { max(Int(skips) * max_gap + Int(gap) % 3 - 2, 0) }
    packer.add(number, fingerprint)
    expected[Int(fingerprint.mul_high(u64(1) << bits))].push(number)
  }

  var found = List<List<Int>>()
  for parcel in packer.finish() {
    var buckets = [List<Int>(); max_buckets]
    parcel.unpack(sorting, edit buckets)
    found.extend(buckets[..sorting.buckets_per_group()])
  }

  expect found == expected
}
