part of parcels

// The numbers that some words stand for, if the first of them is in the lap from `start`.
spec fn numbers_in(words: [u8], start: Int) -> [Int] {
  if words.size < word_size { return [] }
  earlier = words[..words.size - word_size]
  if last_word(words) == next_lap { return numbers_in(earlier, start) }
  numbers_in(earlier, start) + [last_lap(earlier, start) + (last_word(words) >> max_bucket_bits)]
}

// The start of the lap that another word would be in.
spec fn last_lap(words: [u8], start: Int) -> Int {
  if words.size < word_size { return start }
  last_lap(words[..words.size - word_size], start)
    + if last_word(words) == next_lap { lap_size } else { 0 }
}

spec fn last_word(words: [u8]) -> Int {
  require words.size >= word_size

  at = words.size - word_size
  Int(words[at]) + 256 * Int(words[at + 1]) + 65_536 * Int(words[at + 2])
}

spec fn has_one_more(words: [u8], earlier: [u8], word: Int) -> Bool {
  words.size == earlier.size + word_size
    and words[..earlier.size] == earlier
    and last_word(words) == word
}

spec fn tray(trays: [u8], ends: [u32], group: Int) -> [u8] {
  end = Int(ends.get(group) else 0)
  if 0 <= group * tray_size <= end <= trays.size { trays[group * tray_size..end] } else { [] }
}

spec fn is_tray_end(end: Int, group: Int) -> Bool {
  size = end - group * tray_size
  0 <= size <= tray_limit and size % word_size == 0
}

// Every tray's next word will be in the lap from `lap_start`.
spec fn are_in_lap(
  trays: [u8],
  ends: [u32; max_groups],
  first_laps: [Int; max_groups],
  group_bits: Int,
  lap_start: Int,
) -> Bool {
  0 <= group_bits <= max_group_bits
    and trays.size == tray_size << group_bits
    and (every group in 0..max_groups { is_tray_end(ends[group], group) })
    and every group in 0..1 << group_bits {
      last_lap(tray(trays, ends, group), first_laps[group]) == lap_start
    }
}

spec fn is_in_a_tray(
  trays: [u8],
  ends: [u32; max_groups],
  first_laps: [Int; max_groups],
  group_bits: Int,
  number: Int,
) -> Bool {
  0 <= group_bits <= max_group_bits and any group in 0..1 << group_bits {
    numbers_in(tray(trays, ends, group), first_laps[group]).has(number)
  }
}
