part of search

spec fn have(found: [Group], number: Int) -> Bool {
  any group in found { group.has(number) }
}

spec fn has_job(jobs: [Job], code: Int, wants_arithmetic: Bool) -> Bool {
  any job in jobs {
    job.start <= code < job.end and job.wants_arithmetic == wants_arithmetic
  }
}

spec fn Search.outcome_of(self, number: Int) -> [Words] { @known.outcome_of(@numbering, number) }

spec fn Search.is_due(self, recipe: Recipe, block: numbering.Block) -> Bool {
  candidates.is_due(recipe, block, @known, candidates.losers_of(block, @known, @pruning))
}

// Each of the groups' candidates has results.
spec fn Search.are_allowed(self, found: [Group]) -> Bool {
  every number: Int {
    if have(found, number) { @known.allows_number(@numbering, number) }
  }
}

// An entry or one of the groups' candidates has the behavior.
spec fn Search.cover(self, found: [Group], behavior: [Words]) -> Bool {
  @known.has(behavior)
    or any number: Int { have(found, number) and @outcome_of(number) == behavior }
}

spec fn Search.keep_all_of(self, found: [Group], earlier: [Group]) -> Bool {
  every number: Int {
    if have(earlier, number) { @cover(found, @outcome_of(number)) }
  }
}

spec fn Search.stand_for(self, found: [Group], earlier: [Group]) -> Bool {
  found.size == earlier.size
    and every i, group in found { group.stands_for(earlier[i], @known, @numbering) }
}

spec fn Search.have_done(self, found: [Group], jobs: [Job]) -> Bool {
  every job in jobs {
    every block in @numbering.blocks {
      every recipe: Recipe {
        if @is_due(recipe, block) and job.has(recipe, block, @known) {
          @cover(found, @known.outcome(recipe))
        }
      }
    }
  }
}

spec fn Search.have_all_due(self, found: [Group]) -> Bool {
  every block in @numbering.blocks {
    every recipe: Recipe {
      if @is_due(recipe, block) { @cover(found, @known.outcome(recipe)) }
    }
  }
}

proof fn standing_for_keeps_all(search: Search, found: [Group], earlier: [Group]) {
  require search.stand_for(found, earlier), search.are_allowed(earlier)
  claim search.keep_all_of(found, earlier) and search.are_allowed(found)

  prove every i, group in earlier {
    every number: Int {
      if group.has(number) { search.cover(found, search.outcome_of(number)) }
    }
  } by {
    prove found[i].covers(search.outcome_of(number), search.known, search.numbering)
  }
}

proof fn jobs_are_done(search: Search, found: [Group], jobs: [Job], by_job: [List<Parcel>]) {
  require by_job.size == jobs.size
  require every i, job in jobs {
    job.is_done_by(by_job[i], search.known, search.numbering, search.pruning)
  }

  require every parcels in by_job {
    every number: Int {
      if any_has(parcels, number) { have(found, number) }
    }
  }

  claim search.have_done(found, jobs)
}

proof fn jobs_are_enough(search: Search, found: [Group], jobs: [Job]) {
  require search.have_done(found, jobs)
  require every code in 0..search.numbering.count {
    has_job(jobs, code, true) and has_job(jobs, code, false)
  }

  claim search.have_all_due(found)

  prove every block in search.numbering.blocks {
    every recipe: Recipe {
      if search.is_due(recipe, block) { search.cover(found, search.known.outcome(recipe)) }
    }
  } by {
    prove has_job(jobs, block.code(recipe), candidates.is_all_arithmetic(recipe, search.known))
  }
}

spec fn Search.is_code_of(self, code: Int, found: [Group]) -> Bool {
  any number: Int { have(found, number) and @numbering.code_in(number) == code }
}

spec fn Search.only_has_codes_of(self, writer: Writer, found: [Group]) -> Bool {
  every code: Int {
    if writer.has(code) { @is_code_of(code, found) }
  }
}

spec fn Search.is_given(self, writer: Writer, number: Int) -> Bool {
  @known.has(@outcome_of(number)) or any winner: Int {
    writer.has(@numbering.code_in(winner)) and @outcome_of(winner) == @outcome_of(number)
  }
}

// The segment has only the groups' candidates, and one for each of their new behaviors.
spec fn Search.is_written_to(self, found: [Group], segment: Segment) -> Bool {
  (every code: Int {
    if segment.has(code) { @is_code_of(code, found) }
  })
    and every number: Int {
      if have(found, number) {
        @known.has(@outcome_of(number)) or any winner: Int {
          segment.has(@numbering.code_in(winner)) and @outcome_of(winner) == @outcome_of(number)
        }
      }
    }
}

// The level's codes have results, and have the behavior of each candidate that's due and new.
spec fn Search.is_finished_by(self, level: [Segment]) -> Bool {
  @are_all_that_is_due(segments.codes_of(level))
}

spec fn Search.are_all_that_is_due(self, codes: [Int]) -> Bool {
  (every code in codes {
    code < @numbering.count and @known.allows_number(@numbering, code)
  })
    and every block in @numbering.blocks {
      every recipe: Recipe {
        if @is_due(recipe, block) { @are_covering(codes, @known.outcome(recipe)) }
      }
    }
}

spec fn Search.are_covering(self, codes: [Int], behavior: [Words]) -> Bool {
  @known.has(behavior) or any code in codes { @outcome_of(code) == behavior }
}

proof fn segments_finish(search: Search, found: [Group], bounds: [Int], level: [Segment]) {
  require search.are_allowed(found), search.have_all_due(found)
  require bounds.size == level.size + 1, bounds[0] == 0, bounds[level.size] == found.size
  require every i, segment in level {
    0 <= bounds[i] <= bounds[i + 1] <= found.size
      and search.is_written_to(found[bounds[i]..bounds[i + 1]], segment)
  }

  claim search.is_finished_by(level)

  codes = segments.codes_of(level)
  segments.codes_are_the_segments(level)
  numbering.codes_give_the_same_recipes(search.numbering)
  prove every code in codes { search.is_code_of(code, found) }
  prove every code in codes {
    code < search.numbering.count and search.known.allows_number(search.numbering, code)
  }

  prove every at, group in found {
    every number: Int {
      if group.has(number) { search.are_covering(codes, search.outcome_of(number)) }
    }
  } by {
    i = (bounds.find_where(bound => at < bound) else 1) - 1
    prove 0 <= i < level.size and bounds[i] <= at < bounds[i + 1]
    prove found[bounds[i]..bounds[i + 1]][at - bounds[i]] == group
    prove have(found[bounds[i]..bounds[i + 1]], number)
    prove every winner: Int {
      if level[i].has(search.numbering.code_in(winner)) {
        search.are_covering(codes, search.outcome_of(winner))
      }
    }
  }
}
