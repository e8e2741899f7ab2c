type Bits = Int where 0 <= it <= prefix_bits

test "each number comes out in its fingerprint's group and bucket, in order" (
  steps: List<(u16, u8, u64)>,
  start: u32,
  bits: Bits,
) {
  sorting = Sorting.new((1 << bits) - 1)
  var packer = Packer.new(sorting, start), number = Int(start) - 1
  var expected = List.filled_by(1 << bits, _ => List<Int>())
  for (gap, laps, fingerprint) in steps {
    // Some numbers are just beside the start of a lap, and some come in runs that fill a tray.
    if laps % 4 == 0 {
      next_start = Int(start) + ((number - start) / lap_size + 1 + laps / 64) * lap_size
      number = max(number, next_start - 1 - gap % 3)
    }

    count = if laps % 4 == 1 { tray_limit / word_size - gap % 3 } else { 1 }
    numbers = List.filled_by(count, i => number + 1 + i)
    packer.add(numbers, List.filled(count, fingerprint))
    expected[Int(fingerprint.mul_high(u64(1) << bits))].extend(numbers)
    number += count + if laps % 4 == 2 { Int(gap) } else { 0 }
  }

  var found = List.filled_by(1 << bits, _ => List<Int>())
  for parcel in packer.finish() {
    var buckets = [List<Int>(); max_buckets]
    parcel.unpack(sorting, edit buckets)
    for i, numbers in buckets[..sorting.buckets_per_group()] {
      found[parcel.group * sorting.buckets_per_group() + i].extend(numbers)
    }
  }

  expect found == expected
}
