import random
import ./operators { Operator }
import ./model { Setting }
import ./plain

const always_pruning = Tuning { pruning_cost: 0 }

fn check_against_plain(language: Language, size_limit: Size, tuning: Tuning = always_pruning) {
  expect build(language, size_limit, (_, _) => {}, tuning).flatten()
    == plain.content(language, size_limit)
}

test "a build writes what the plain version does" (setting: Setting) {
  check_against_plain(setting.language(), 5)
}

test "a lesson's bank is the plain version's" {
  (samples, size_limit) =
    each(("x y\n3 5\n12 4\n7 7\n0 9\n-6 2\n40 3\n21 -8\n1 1", 7), ("x\n1\n2\n3\n4\n5", 8))

  check_against_plain(model.full_language(samples), size_limit)
}

type Few = Int where 1 <= it <= 100

test "a build writes what the plain version does, however the work is divided" (
  setting: Setting,
  job: Few,
  bucket: Few,
  wave: Few,
) {
  tuning = Tuning {
    candidates_per_job: 20 * job,
    candidates_per_bucket: bucket,
    jobs_per_wave: wave % 5 + 1,
    pruning_cost: wave % 2 * 10_000,
    fewest_tasks: job % 3,
    spare_words: 0,
    words_per_entry: wave % 3,
  }

  check_against_plain(setting.language(), 5, tuning)
}

test "every group, with several buckets in each, and several parts" {
  tuning = Tuning {
    candidates_per_job: 5000,
    candidates_per_bucket: each(1, 100, 100_000),
    fewest_tasks: 0,
  }

  check_against_plain(model.full_language("x y\n3 5\n-7 2\n12 0\n100 31"), 7, tuning)
}

test "behaviors of any width" {
  var samples = "x y"
  for i in 0..each(8, 9, 16, 17, 24, 25, 2100) { samples.add("\n{i * i % 23 - 9} {i % 7 + 1}") }
  check_against_plain(model.full_language(samples), 4)
}

test "leaves whose perfect hash has several parts" {
  constants = List.filled_by(4100, i => "{i}").join(" ")
  check_against_plain(Language.parse("x\n3\n4", constants, "neg ~"), 3)
}

test "pruning drops no winner, whichever operators there are and in whatever order" (seed: u64) {
  var rng = random.new(seed), operators = Operator.all.filter(_ => rng.below(3) > 0)
  rng.shuffle(edit operators)
  constants = rng.choice(["", "1", "2", "2 1"]) else ""
  language =
    Language.parse("x y\n3 5\n-2147483648 2\n12 1\n7 31", constants, languages.list_of(operators))
  check_against_plain(language, if constants == "" { 7 } else { 6 })
}
