// What students' programs will be run on: every combination of a value from each variable's range.
// The inputs are numbered in ascending order. Each is as large as a sample, so it's only made when
// it's needed.
must only panic explicitly

import ./expressions { Expression }
import ./formulas { Sample }
import ./languages { Invalid }

const max_count = 100_000

// All of a formula's parts have their results kept for this many inputs at a time.
pub const batch_size = 1000

// Both ends are included.
pub data Range { low: i32, high: i32 } where low <= high

fn Range.size(self) -> Int { Int(@high) - Int(@low) + 1 }

// The ranges are in the variables' order.
pub type Inputs { pub readonly ranges: List<Range>, pub readonly count: Size }
  claim @count == combinations(@ranges, @ranges.size)

// Each variable's value is in its range.
pub spec fn Inputs.has(self, sample: [i32]) -> Bool { is_within(@ranges, sample) }

// On every input, both have a value, and it's the same one.
pub spec fn Inputs.agree_on(self, one: Expression, other: Expression) -> Bool {
  every input: Sample {
    if @has(input) {
      one.value(input) is not none and one.value(input) == other.value(input)
    }
  }
}

// The same, of the first `count` inputs.
pub spec fn Inputs.agree_before(self, count: Int, one: Expression, other: Expression) -> Bool {
  every input: Sample {
    if @has(input) and @position_of(input) < count {
      one.value(input) is not none and one.value(input) == other.value(input)
    }
  }
}

// How many inputs come before this one.
pub spec fn Inputs.position_of(self, sample: [i32]) -> Int {
  claim if @has(sample) { 0 <= result < @count }

  position_among(@ranges, sample, @ranges.size)
}

spec fn is_within(ranges: [Range], sample: [i32]) -> Bool {
  sample.size == ranges.size and every i, range in ranges { range.low <= sample[i] <= range.high }
}

// This and the next only look at the first `n` variables.
spec fn combinations(ranges: [Range], n: Int) -> Int {
  if not 0 < n <= ranges.size { return 1 }
  combinations(ranges, n - 1) * ranges[n - 1].size()
}

spec fn position_among(ranges: [Range], sample: [i32], n: Int) -> Int {
  claim if is_within(ranges, sample) { 0 <= result < combinations(ranges, n) }

  if not 0 < n <= ranges.size or sample.size != ranges.size { return 0 }
  range = ranges[n - 1]
  position_among(ranges, sample, n - 1) * range.size() + (Int(sample[n - 1]) - Int(range.low))
}

// Reads ranges such as "y=1..20 x=0..999".
pub fn Inputs.parse(text: Str, names: [Text]) -> Inputs {
  ranges = parse_ranges(text, names) catch problem {
    fail Invalid { message: "--inputs: {problem.message}" }
  }

  var count = 1
  for range in ranges {
    count *= range.size()
    if count > max_count {
      fail Invalid { message: "--inputs: the ranges have over {max_count} combinations" }
    }
  }

  Inputs { ranges, count }
}

// Such as "x=0..999 y=1..20".
pub fn Inputs.text(self, names: [Text]) -> Text {
  require names.size == @ranges.size

  List.filled_by(names.size, i => "{names[i]}={@ranges[i].low}..{@ranges[i].high}").join(" ")
}

// The first variable changes slowest.
pub fn Inputs.at(self, position: Size) -> Sample {
  require position < @count
  claim @has(result)
  claim every other: Sample {
    if @has(other) and @position_of(other) == position { other == result }
  }

  var input = List.filled(@ranges.size, i32(0)), rest = position
  for i, range in reverse @ranges {
    invariant every other: Sample {
      if @has(other) and @position_of(other) == position {
        position_among(@ranges, other, i) == rest
          and every k in i..input.size { other[k] == input[k] }
      }
    }

    input[i] = i32(Int(range.low) + rest % range.size())
    rest /= range.size()
  }

  input
}

// The inputs from `start` on, and at most `limit` of them.
pub fn Inputs.batch(self, start: Size, limit: Size) -> List<Sample> {
  require start < @count
  claim result.size == min(limit, @count - start) and every input in result { @has(input) }
  claim every input: Sample {
    if @has(input) and start <= @position_of(input) < start + result.size {
      result[@position_of(input) - start] == input
    }
  }

  List.filled_by(min(limit, @count - start), i => @at(start + i))
}

fn parse_ranges(text: Str, names: [Text]) -> List<Range> {
  known = Set.of(names)
  var ranges = Map<Text, Range>()
  for word in languages.words(text) {
    (name, range) = parse_range(word)
    if not known.has(name) {
      fail Invalid { message: "{name} isn't one of the variables: {names.join(" ")}" }
    }

    if ranges.has(name) { fail Invalid { message: "{name} has two ranges" } }
    ranges[name] = range
  }

  names.map(name => ranges.get(name) else fail Invalid { message: "{name} has no range" })
}

fn parse_range(word: Str) -> (Str, Range) {
  (name, ends) = word.cut('=')
  (first, rest) = (ends else "").cut_text("..")
  last = rest else ""
  if name.is_empty() or first.is_empty() or last.is_empty() {
    fail Invalid { message: "{word} isn't a range such as x=0..999" }
  }

  (low, high) = (languages.parse_value(first), languages.parse_value(last))
  if low > high { fail Invalid { message: "{word} needs its low end first" } }
  (name, Range { low, high })
}
