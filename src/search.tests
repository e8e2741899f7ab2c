import splitmix
import ./model { Setting }

fn levels_of(
  language: Language,
  size_limit: Size,
  tuning: Tuning = Tuning {},
) -> List<List<Segment>> {
  find_levels(language, size_limit, 0, tuning, (_, _) => {})
}

fn check_against_model(language: Language, size_limit: Size, candidates_per_job: Size) {
  var expected = List.filled_by(size_limit, _ => Set<List<i32>>())
  for behavior, size in model.smallest_sizes(language, size_limit) {
    expected[size - 1].add(behavior)
  }

  var behaviors = List<List<i32>>(), spans = List<Span>()
  for i, level in levels_of(language, size_limit, Tuning { candidates_per_job }) {
    start = behaviors.size
    codes = if i == 0 { none } else { Numbering.new(language.operators, spans) }
    for segment in level {
      for slot in 0..segment.count {
        behaviors.push(behavior_of(segment.code(slot), codes, language, behaviors))
      }
    }

    expect behaviors.size - start == expected[i].size and Set.of(behaviors[start..]) == expected[i]
    spans.push(Span { start, end: behaviors.size })
  }
}

fn behavior_of(
  code: Int,
  codes: Numbering?,
  language: Language,
  earlier: [List<i32>],
) -> List<i32> {
  recipe = codes?.recipe(code) else {
    return language.leaf(code).results(language.samples) else panic("a leaf has results")
  }

  (lefts, rights) = (earlier[recipe.left], earlier[recipe.right])
  List.filled_by(
    lefts.size,
    i => recipe.operator.apply(lefts[i], rights[i]) else panic("an entry has results"),
  )
}

test "each level has the behaviors that the model gives that size" (setting: Setting) {
  check_against_model(setting.language(), 5, candidates_per_job: 100)
}

test "every operator, with jobs that end inside blocks and many batches" {
  check_against_model(
    model.full_language("x y\n3 5\n-7 2\n12 0\n100 31"),
    6,
    candidates_per_job: 37,
  )
}

test "small jobs give the same levels as large ones" {
  language = model.full_language("x y\n3 5\n-7 2")
  expect levels_of(language, 5, Tuning { candidates_per_job: 7 }) == levels_of(language, 5)
}

test "levels are empty once every behavior has been found" {
  levels = levels_of(Language.parse("x y\n12 10", "", "& |"), 9)
  expect levels.map(level => level.sum(segment => segment.count)) == [2, 0, 2, 0, 0, 0, 0, 0, 0]
}

test "different behaviors with one fingerprint are noticed" {
  // Under seed 0, a behavior that starts with these two results ignores its next two.
  var state: u64 = 0
  key = splitmix.next(edit state)
  (a, b) = (i32.wrap(key), i32.wrap(key >> 32))
  samples = each(
    "x y\n{a} {a}\n{b} {b}\n1 2\n3 4",  // x collides with y.
    "x y\n{a} 0\n{b} 0\n1 2\n3 4",      // x collides with x + y.
  )

  expect levels_of(Language.parse(samples, "", "+"), 3) fails Collision {}
}

test "a collision is noticed while a group is compacted, and while it's written" {
  var state: u64 = 0
  key = splitmix.next(edit state)
  language = Language.parse("x y\n{i32.wrap(key)} 0\n{i32.wrap(key >> 32)} 0\n1 2\n3 4", "", "+")
  var known = find_leaves(language, Hasher.new(0)).1
  known.add_level(Numbering.new([], known.spans), [], Span { start: 2, end: 2 }, Hasher.new(0))
  numbering = Numbering.new(language.operators, known.spans)
  search = Search {
    known,
    numbering,
    pruning: Pruning.of_nothing(3),
    hasher: Hasher.new(0),
    tuning: Tuning {},
  }

  var found = search.sort_candidates()
  expect search.sift(found, 3, keeps_marks: false) fails Collision {}
  expect search.compact(edit found) fails Collision {}
}

test "a level is sifted again if its estimate gives the wrong number of parts" {
  // This level is just under 4,096 behaviors, or just over, and a sample of one group misleads.
  var misled = 0
  for count in [4090, 4095, 4096, 4100] {
    constants = List.filled_by(count - 1, i => "{i + 1}").join(" ")
    language = Language.parse("x\n-100000", constants, "neg")
    (_, known) = find_leaves(language, Hasher.new(0))
    numbering = Numbering.new(language.operators, known.spans)
    tuning = Tuning { candidates_per_bucket: 100, sampled_groups: 1, fewest_tasks: 0 }
    search = Search {
      known,
      numbering,
      pruning: Pruning.of_nothing(2),
      hasher: Hasher.new(0),
      tuning,
    }

    var found = search.sort_candidates()
    parts = perfect_hash.part_count(count)
    misled += Int(perfect_hash.part_count(search.estimate_count(edit found)) != parts)

    level = search.find_level(keeps_marks: false)
    expect level.sum(segment => segment.count) == count
    expect level.sum(segment => segment.part_sizes.size) == parts
  }

  expect misled > 0
}
