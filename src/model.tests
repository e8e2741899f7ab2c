// The plain version, written from SPEC.md. It shares no code with the search or the operators.
import ./languages { Language }
import ./operators { Operator }

pub type Behavior = List<i32>

// The size of the smallest expression for each behavior. It lists the behaviors of all expressions
// of each size, and not only of the smallest ones, so it doesn't lean on the search's argument.
pub fn smallest_sizes(language: Language, size_limit: Size) -> Map<Behavior, Size> {
  var by_size = List.filled_by(size_limit + 1, _ => Set<Behavior>())
  for i in 0..language.names.size { by_size[1].add(language.samples.map(sample => sample[i])) }
  for constant in language.constants { by_size[1].add(language.samples.map(_ => i32(constant))) }
  for size in 2..=size_limit {
    var found = Set<Behavior>()
    for operator in language.operators {
      if operator is :negate | :bit_not {
        for operand in by_size[size - 1] { add(edit found, operator, operand, operand) }
        continue
      }

      for left_size in 1..size - 1 {
        for left in by_size[left_size] {
          for right in by_size[size - 1 - left_size] { add(edit found, operator, left, right) }
        }
      }
    }

    by_size[size] = found
  }

  var smallest = Map<Behavior, Size>()
  for size, behaviors in reverse by_size {
    for behavior in behaviors { smallest[behavior] = size }
  }

  smallest
}

fn add(edit found: Set<Behavior>, operator: Operator, lefts: [i32], rights: [i32]) {
  var behavior = List<i32>()
  for i, left in lefts {
    behavior.push(i32.wrap(exact(operator, left, rights[i]) else return))
  }

  found.add(behavior)
}

fn exact(operator: Operator, a: Int, b: Int) -> Int? {
  match operator {
    :add => a + b
    :subtract => a - b
    :multiply => a * b
    :negate => -a
    :divide => a.checked_div(b)
    :remainder => a - b * (try a.checked_div(b))
    :bit_and => a & b
    :bit_or => a | b
    :bit_xor => a ^ b
    :bit_not => -a - 1
    :shift_left => if 0 <= b <= 31 { a * Int(2).pow(b) } else { none }
    :shift_right => if 0 <= b <= 31 { a.floor_div(Int(2).pow(b)) } else { none }
  }
}

// A language for tests to generate. It may have more samples than fit in one row.
pub data Setting {
  first: (i32, i32),
  others: List<(i8, i8)> where it.size <= 10,
  constant: u8?,
  operators: List<Operator>,
}

pub fn Setting.language(self) -> Language {
  var samples: List<List<i32>> = @others.map(((x, y)) => [i32(x), i32(y)].list())
  samples.push([@first.0, @first.1])
  Language {
    names: ["x", "y"],
    samples,
    constants: if @constant is some(constant) { [constant] } else { [] },
    operators: Set.of(@operators).keys(),
  }
}

pub fn full_language(samples: Str) -> Language {
  Language.parse(samples, "1 2", languages.list_of(Operator.all))
}
