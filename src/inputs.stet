// What students' programs will be run on: every combination of a value from each variable's range.
// The inputs are numbered in ascending order. Each is as large as a sample, so it's only made when
// it's needed.
must only panic explicitly

import ./formulas { Sample }
import ./languages { Invalid }

const max_count = 100_000

// Both ends are included.
data Range { low: i32, high: i32 } where low <= high

fn Range.size(self) -> Int { Int(@high) - Int(@low) + 1 }

// The ranges are in the variables' order.
pub type Inputs { ranges: List<Range>, pub readonly count: Size }

// Reads ranges such as "y=1..20 x=0..999".
pub fn Inputs.parse(text: Str, names: [Text]) -> Inputs {
  ranges = parse_ranges(text, names) catch problem {
    fail Invalid { message: "--inputs: {problem.message}" }
  }

  var count = 1
  for range in ranges {
    count *= range.size()
    if count > max_count {
      fail Invalid { message: "--inputs: the ranges have over {max_count} combinations" }
    }
  }

  Inputs { ranges, count }
}

// Such as "x=0..999 y=1..20".
pub fn Inputs.text(self, names: [Text]) -> Text {
  require names.size == @ranges.size

  List.filled_by(names.size, i => "{names[i]}={@ranges[i].low}..{@ranges[i].high}").join(" ")
}

// The first variable changes slowest.
pub fn Inputs.at(self, position: Size) -> Sample {
  require position < @count

  var input = List.filled(@ranges.size, i32(0)), rest = position
  for i, range in reverse @ranges {
    input[i] = i32(Int(range.low) + rest % range.size())
    rest /= range.size()
  }

  input
}

// The inputs from `start` on, and at most `limit` of them.
pub fn Inputs.batch(self, start: Size, limit: Size) -> List<Sample> {
  require start < @count

  List.filled_by(min(limit, @count - start), i => @at(start + i))
}

fn parse_ranges(text: Str, names: [Text]) -> List<Range> {
  known = Set.of(names)
  var ranges = Map<Text, Range>()
  for word in languages.words(text) {
    (name, range) = parse_range(word)
    if not known.has(name) {
      fail Invalid { message: "{name} isn't one of the variables: {names.join(" ")}" }
    }

    if ranges.has(name) { fail Invalid { message: "{name} has two ranges" } }
    ranges[name] = range
  }

  names.map(name => ranges.get(name) else fail Invalid { message: "{name} has no range" })
}

fn parse_range(word: Str) -> (Str, Range) {
  (name, ends) = word.cut('=')
  (first, rest) = (ends else "").cut_text("..")
  last = rest else ""
  if name.is_empty() or first.is_empty() or last.is_empty() {
    fail Invalid { message: "{word} isn't a range such as x=0..999" }
  }

  (low, high) = (languages.parse_value(first), languages.parse_value(last))
  if low > high { fail Invalid { message: "{word} needs its low end first" } }
  (name, Range { low, high })
}
