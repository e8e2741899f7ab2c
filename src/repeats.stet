// Finds the first of each behavior in a list.
//
// A table with probing would have a branch that can't be predicted, and loads that wait for earlier
// stores. So this works in rounds, whose loops have neither. Each fingerprint that's waiting writes
// its position to a slot, last to first, and then reads who was first there. Those that find
// another fingerprint wait for the next round, which has another hash function.
import splitmix
import ./rows { Words }

// Two different behaviors have one fingerprint, so the search has to start over with another seed.
pub data Collision {}

// Keeps its lists from one use to the next.
pub type Matcher {
  // For each position, the first one that has the same behavior.
  pub readonly firsts: List<u32> = [],
  slots: List<u32> = [],
  waiting: List<u32> = [],
}

pub fn Matcher.new() -> Matcher { Matcher {} }

// Sets as many of `firsts` as there are fingerprints. Each behavior has `width` rows.
pub fn Matcher.match_all(edit self, fingerprints: [u64], behaviors: [Words], width: Size) {
  // Each behavior is at some position that's its own first.
  claim if succeeds {
    @firsts.size >= fingerprints.size and every i in 0..fingerprints.size {
      has_first(behaviors, width, @firsts[..fingerprints.size], i)
    }
  }

  size = fingerprints.size
  @firsts.grow_to(size, 0)
  @waiting.grow_to(size, 0)
  @slots.grow_to(slots_per_key * size, 0)
  edit firsts = @firsts[..size]
  edit waiting = @waiting[..size]
  for i, edit position in waiting { position = u32(i) }

  // The first of those that are waiting is always matched, so this ends.
  var count = size, state: u64 = 0
  while count > 0 {
    factor = splitmix.next(edit state) | 1
    count = match_round(
      fingerprints,
      factor,
      edit @slots[..slots_per_key * count],
      edit waiting[..count],
      edit firsts,
    )
  }

  // Equal fingerprints aren't trusted, since dropping a new behavior would let a longer expression
  // pass for the shortest.
  if not all_equal(behaviors, width, firsts) { fail Collision {} }
  prove every i in 0..size { has_first(behaviors, width, firsts, i) } by {
    first_is_reached(behaviors, width, firsts, i)
  }
}

pub spec fn has_first(behaviors: [Words], width: Int, firsts: [u32], i: Int) -> Bool {
  any j, first in firsts {
    first == j and rows.behavior_at(behaviors, j, width) == rows.behavior_at(behaviors, i, width)
  }
}

spec fn is_matched(behaviors: [Words], width: Int, i: Int, first: Int) -> Bool {
  first <= i and rows.behavior_at(behaviors, first, width) == rows.behavior_at(behaviors, i, width)
}

proof fn first_is_reached(behaviors: [Words], width: Int, firsts: [u32], i: Int) {
  require 0 <= i < firsts.size, every j, first in firsts { is_matched(behaviors, width, j, first) }
  decreases i
  claim has_first(behaviors, width, firsts, i)

  if firsts[i] < i { first_is_reached(behaviors, width, firsts, firsts[i]) }
}

const slots_per_key = 4

// Moves those that still wait to the front, and returns their number.
simd fn match_round(
  fingerprints: [u64],
  factor: u64,
  edit slots: [u32],
  edit waiting: [u32],
  edit firsts: [u32],
) -> Size {
  require firsts.size == fingerprints.size

  slot_count = u64(slots.size)
  for position in reverse waiting {
    slots[Int((fingerprints[position] *% factor).mul_high(slot_count))] = position
  }

  var kept = 0
  for i in 0..waiting.size {
    position = waiting[i]
    fingerprint = fingerprints[position]
    first = slots[Int((fingerprint *% factor).mul_high(slot_count))]
    firsts[position] = first
    waiting[kept] = position
    kept += Int(fingerprints[first] != fingerprint)
  }

  kept
}

// The rounds aren't proved, since this checks all that the search needs of them.
simd fn all_equal(behaviors: [Words], any_width: Size, firsts: [u32]) -> Bool {
  claim if result {
    every i, first in firsts { is_matched(behaviors, any_width, i, first) }
  }

  var differences = rows.no_words
  rows.with_width(any_width, width => {
    for i, first in firsts {
      invariant if differences == rows.no_words {
        every j in 0..i { is_matched(behaviors, width, j, firsts[j]) }
      }

      if Int(first) > i { panic("the first of a behavior comes before its repeats") }
      rows.add_differences(
        edit differences,
        behaviors.chunk(first, width),
        behaviors.chunk(i, width),
      )
    }
  })

  rows.is_zero(differences)
}
