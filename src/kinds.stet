// Sorts a formula's parts into kinds. Those of one kind give the same results, however they're
// written.
import ./expressions { Expression }
import ./formulas { Formula, Part, Sample }
import ./inputs { Inputs, batch_size }

// It only has a meaning beside the other kinds from the same formula.
pub type Kind = Size

// Both have a value on every sample and on any of a puzzle's inputs, and it's the same one.
pub spec fn are_alike(
  one: Expression,
  other: Expression,
  samples: [Sample],
  inputs: Inputs?,
) -> Bool {
  match_on(one, other, samples) and if inputs is some(all) { all.agree_on(one, other) }
}

spec fn match_on(one: Expression, other: Expression, samples: [Sample]) -> Bool {
  one.has_behavior(samples) and one.agrees_with(other, samples)
}

// Returns the kind of the part that ends at each step. A variable or a constant is never a piece,
// so two of those may not be told apart.
pub fn of_parts(formula: Formula, samples: [Sample], inputs: Inputs?) -> List<Kind> {
  claim result.size == formula.size()
  claim every i, one in formula.expression.parts() {
    every j, other in formula.expression.parts() {
      if i != j and one.size() > 1 {
        (result[i] == result[j]) == are_alike(one, other, samples, inputs)
      }
    }
  }

  var kinds = divided(List.filled(formula.size(), 0), formula, samples), done = 0
  all = inputs else return kinds
  while done < all.count and is_in_doubt(kinds, formula) {
    invariant every i, one in formula.expression.parts() {
      every j, other in formula.expression.parts() {
        if i != j and kinds[i] == kinds[j] {
          match_on(one, other, samples) and all.agree_before(done, one, other)
        } else if i != j {
          not are_alike(one, other, samples, inputs)
        }
      }
    }

    batch = all.batch(done, batch_size)
    kinds = divided(kinds, formula, batch)
    done += batch.size
  }

  kinds
}

// Whether a part with an operator still shares its kind, so that more inputs could matter.
fn is_in_doubt(kinds: [Kind], formula: Formula) -> Bool {
  require kinds.size == formula.size()
  claim result or every i, part in formula.expression.parts() {
    every j in 0..kinds.size { i == j or part.size() == 1 or kinds[i] != kinds[j] }
  }

  formula.parts_without_results()
    .any(part => part.size() > 1 and kinds.count(kind => kind == kinds[part.end - 1]) > 1)
}

// Two parts stay in one kind if they match on these samples too.
fn divided(kinds: [Kind], formula: Formula, samples: [Sample]) -> List<Kind> {
  require kinds.size == formula.size()
  claim result.size == kinds.size
  claim every i, one in formula.expression.parts() {
    every j, other in formula.expression.parts() {
      if i != j {
        (result[i] == result[j]) == (kinds[i] == kinds[j] and match_on(one, other, samples))
      }
    }
  }

  first_matches(kinds, formula.parts(samples))
}

// For each part, the position of the first one with the same kind and results, or else its own.
fn first_matches(kinds: [Kind], parts: [Part]) -> List<Kind> {
  require kinds.size == parts.size
  claim result.size == kinds.size
  claim every i, one in parts {
    every j, other in parts {
      if i != j {
        (result[i] == result[j])
          == (kinds[i] == kinds[j] and one.results is not none and one.results == other.results)
      }
    }
  }

  var firsts = Map<(Kind, List<i32>), Size>(), found = List<Kind>()
  for i, part in parts {
    invariant found.size == i
    invariant every (kind, results), first in firsts {
      first < i and kinds[first] == kind and parts[first].results == results
    }

    invariant every j, first in found {
      if parts[j].results is some(results) {
        firsts.get((kinds[j], results)) == first
      } else {
        first == j
      }
    }

    found.push(
      if part.results is some(results) { firsts.get_or_insert((kinds[i], results), i) } else { i }
    )
  }

  found
}
