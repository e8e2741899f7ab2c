import splitmix
import ./model { Setting }

fn levels_of(language: Language, size_limit: Size, codes_per_job: Size = 32_768) -> List<Level> {
  var levels = List<Level>()
  each_level(language, size_limit, 0, level => levels.push(level), codes_per_job)
  levels
}

fn check_against_model(language: Language, size_limit: Size, codes_per_job: Size) {
  var expected = List.filled_by(size_limit, _ => List<u64>())
  for behavior, size in model.smallest_sizes(language, size_limit) {
    expected[size - 1].push(Hasher.new(0).fingerprint(rows.pack(behavior)))
  }

  for i, level in levels_of(language, size_limit, codes_per_job) {
    expect level.keys.map(key => key.fingerprint).sorted() == expected[i].sorted()
  }
}

test "each level has the behaviors that the model gives that size" (setting: Setting) {
  check_against_model(setting.language(), 5, codes_per_job: 100)
}

test "every operator, with jobs that end inside blocks and many batches" {
  check_against_model(model.full_language("x y\n3 5\n-7 2\n12 0\n100 31"), 6, codes_per_job: 37)
}

test "the same expressions are kept however the work is divided" {
  language = model.full_language("x y\n3 5\n-7 2")
  expect levels_of(language, 5, codes_per_job: 7) == levels_of(language, 5)
}

test "levels are empty once every behavior has been found" {
  levels = levels_of(Language.parse("x y\n12 10", "", "& |"), 9)
  expect levels.map(level => level.keys.size) == [2, 0, 2, 0, 0, 0, 0, 0, 0]
}

test "different behaviors with one fingerprint are noticed" {
  // Under seed 0, a behavior that starts with these two results ignores its next two.
  var state: u64 = 0
  key = splitmix.next(edit state)
  (a, b) = (i32.wrap(key), i32.wrap(key >> 32))
  samples = each(
    "x y\n{a} {a}\n{b} {b}\n1 2\n3 4",  // x collides with y.
    "x y\n{a} 0\n{b} 0\n1 2\n3 4",      // x collides with x + y.
  )

  expect levels_of(Language.parse(samples, "", "+"), 3) fails Collision {}
}
