// The search's first phase, which fingerprints candidates and packs their numbers into parcels.
//
// It may leave out any candidate whose behavior an earlier one has, or an entry.
import masks
import ./candidate_numbers
import ./entries { Entries, Label }
import ./identities { Losers, Pruning }
import ./numbering { Block, Code, Entry, Numbering, Recipe, Span }
import ./operators { Operator }
import ./parcels { Packer, Parcel, Sorting }
import ./rows { Hasher, Row, Unary, Words }

part proofs/candidates

// The results of this many rows fit in a core's first cache, and of this many in its second.
const rows_per_batch = 256
const recent_rows = 8192

// Operands come in ascending order, so the loops ask for the entry that's this far ahead.
const prefetch_distance = 96

// The candidates of one kind among some codes.
pub data Job { start: Code, end: Code, wants_arithmetic: Bool }

// The block's recipe has a result on every sample, and neither the identities nor the order of its
// operands rule it out.
pub spec fn is_due(recipe: Recipe, block: Block, known: Entries, losers: Losers) -> Bool {
  block.has(recipe)
    and known.allows(recipe)
    and losers.lefts.get(known.shape(recipe.left)) != true
    and (recipe.operator.is_unary or losers.rights.get(known.shape(recipe.right)) != true)
    and not (recipe.operator.commutes
      and block.lefts == block.rights
      and recipe.right < recipe.left)
}

pub spec fn losers_of(block: Block, known: Entries, pruning: Pruning) -> Losers {
  pruning.losers_in(known.shape_with(block.operator, block.lefts.start))
}

pub spec fn Job.has(self, recipe: Recipe, block: Block, known: Entries) -> Bool {
  @start <= block.code(recipe) < @end and @wants_arithmetic == is_all_arithmetic(recipe, known)
}

pub spec fn is_all_arithmetic(recipe: Recipe, known: Entries) -> Bool {
  recipe.operator.is_arithmetic()
    and known.traits(recipe.left) & entries.arithmetic != 0
    and (recipe.operator.is_unary or known.traits(recipe.right) & entries.arithmetic != 0)
}

// An entry or one of the parcels' candidates has the behavior.
pub spec fn are_covering(
  found: [Parcel],
  behavior: [Words],
  known: Entries,
  numbering: Numbering,
) -> Bool {
  known.has(behavior) or any number: Int {
    parcels.any_has(found, number) and known.outcome_of(numbering, number) == behavior
  }
}

// The parcels' candidates have results, and cover each of the job's that's due.
pub spec fn Job.is_done_by(
  self,
  found: [Parcel],
  known: Entries,
  numbering: Numbering,
  pruning: Pruning,
) -> Bool {
  (every number: Int {
    if parcels.any_has(found, number) { known.allows_number(numbering, number) }
  })
    and every block in numbering.blocks {
      every recipe: Recipe {
        if is_due(recipe, block, known, losers_of(block, known, pruning))
            and @has(recipe, block, known) {
          are_covering(found, known.outcome(recipe), known, numbering)
        }
      }
    }
}

pub fn Job.run(
  self,
  known: Entries,
  numbering: Numbering,
  pruning: Pruning,
  hasher: Hasher,
  sorting: Sorting,
) -> List<Parcel> {
  proved require every block in numbering.blocks { block.is_over(known.spans) }
  claim @is_done_by(result, known, numbering, pruning)

  first_number = candidate_numbers.offset(@wants_arithmetic, numbering.count) + @start
  var batch = Batch.new(known.width, hasher, Packer.new(sorting, first_number))
  for i, block in numbering.blocks {
    invariant batch.is_sound(known, numbering)
    invariant every done in numbering.blocks[..i] {
      batch.has_done(self, done, losers_of(done, known, pruning), known, numbering)
    }

    if block.end() <= @start
        or block.first >= @end
        or (@wants_arithmetic and not block.operator.is_arithmetic()) {
      prove every recipe: Recipe {
        if block.has(recipe) { not @has(recipe, block, known) }
      }

      continue
    }

    batch.add_block(self, block, pruning.losers(known.shape_of(block)), known, numbering)
  }

  batch.packer.finish()
}

fn Batch.add_block(
  edit self,
  job: Job,
  block: Block,
  losers: Losers,
  known: Entries,
  numbering: Numbering,
) {
  proved require @is_sound(known, numbering)
    and numbering.blocks.has(block)
    and block.is_over(known.spans)
  claim @follows(old self, known, numbering) and @has_done(job, block, losers, known, numbering)

  var at = max(job.start, block.first)
  end = min(job.end, block.end())
  if often_repeats(block.operator) {
    @make_room_for_recent(known, proof_only(numbering), end - at)
  }

  proof recipes_are_in_block(block)
  while at < end {
    invariant every recipe: Recipe {
      if is_due(recipe, block, known, losers)
          and job.has(recipe, block, known)
          and block.code(recipe) < at {
        @covers(known.outcome(recipe), known, numbering)
      }
    }

    (lefts, rights) = rectangle(block, at, end)
    sweep = Sweep {
      numbering: proof_only(numbering),
      block,
      losers,
      lefts,
      rights,
      offset: candidate_numbers.offset(job.wants_arithmetic, numbering.count),
      wants_arithmetic: job.wants_arithmetic,
    }

    if block.operator.is_unary { @add_unary(known, sweep) } else { @add_binary(known, sweep) }
    at += lefts.count() * rights.count()
  }
}

// These lose information, so a few behaviors are most of their results.
fn often_repeats(operator: Operator) -> Bool {
  operator is :divide | :remainder | :bit_and | :bit_or | :shift_right
}

// Returns the operands of the codes from `start` on: whole rows of the block, or else part of one.
fn rectangle(block: Block, start: Code, end: Code) -> (Span, Span) {
  require start < end <= block.end()
  claim is_within(result.0, block.lefts) and is_within(result.1, block.rights)
  claim every recipe: Recipe {
    if block.has(recipe)
        and start <= block.code(recipe) < start + result.0.count() * result.1.count() {
      result.0.has(recipe.left) and result.1.has(recipe.right)
    }
  }

  first = block.recipe(start)
  whole_rows = (end - start) / block.rights.count()
  if first.right == block.rights.start and whole_rows > 0 {
    return (Span { start: first.left, end: first.left + whole_rows }, block.rights)
  }

  (
    Span { start: first.left, end: first.left + 1 },
    Span { start: first.right, end: min(block.rights.end, first.right + end - start) },
  )
}

// The candidates of one kind that have these operands.
type Sweep {
  numbering: ProofOnly<Numbering>,
  block: Block,
  losers: read Losers,
  lefts: Span,
  rights: Span,
  offset: Int,
  wants_arithmetic: Bool,
}
  claim @numbering.blocks.has(@block) and (@offset == 0 or @offset == @numbering.count)
  claim is_within(@lefts, @block.lefts) and is_within(@rights, @block.rights)
  claim if @block.operator.is_unary { @block.rights == Span { start: 0, end: 1 } }

// A candidate's number is this plus its right operand.
inline fn Sweep.number_base(self, left: Int) -> Int {
  @offset + @block.first + (left - @block.lefts.start) * @block.rights.count() - @block.rights.start
}

// An operand's entry number, and below it a bit that says whether it's all arithmetic.
type Operand = u32

inline fn entry_of(operand: Operand) -> Size { Int(operand >> 1) }

inline fn is_arithmetic(operand: Operand) -> Bool { operand & 1 == 1 }

// Returns the entries in the span whose flags under `mask` are `wanted`, apart from the losers.
simd fn select(
  known: Entries,
  span: Span,
  losers: [Bool],
  mask: u16,
  wanted: u16,
) -> List<Operand> {
  claim are_ascending(result)
  claim every operand in result { is_operand(operand, known, span, mask, wanted) }
  claim every entry in span.start..span.end {
    if is_wanted(entry, known, losers, mask, wanted) { has_entry(result, entry) }
  }

  labels = known.labels_of(span)
  var selected = List<Operand>(), count: Size = 0
  for start in 0..labels.size by 64 {
    invariant count <= selected.size and are_ascending(selected[..count])
    invariant every operand in selected[..count] {
      is_operand(operand, known, span, mask, wanted) and entry_of(operand) < span.start + start
    }

    invariant every entry in span.start..min(span.start + start, span.end) {
      if is_wanted(entry, known, losers, mask, wanted) { has_entry(selected[..count], entry) }
    }

    some_labels = labels[start..].first_items(64)
    var matches = find_matches(some_labels, mask, wanted)
    selected.grow_to(count + 64, 0)
    spec var done = 0
    while matches != 0 {
      invariant count <= selected.size and are_ascending(selected[..count]) and 0 <= done <= 64
      invariant every k in 0..64 {
        has_bit(matches, k)
          == (done <= k < some_labels.size and some_labels[k].traits & mask == wanted)
      }

      invariant every operand in selected[..count] {
        is_operand(operand, known, span, mask, wanted)
          and entry_of(operand) < span.start + start + done
      }

      invariant every entry in span.start..min(span.start + start + done, span.end) {
        if is_wanted(entry, known, losers, mask, wanted) { has_entry(selected[..count], entry) }
      }

      i = masks.first_set_bit(matches)
      selected[count] = operand_of(span.start + start + i, some_labels[i])
      count += Int(not losers[some_labels[i].shape()])
      matches = masks.clear_first_set_bit(matches)
      spec done = i + 1
    }
  }

  selected.truncate(count)
  selected
}

inline fn operand_of(entry: Entry, label: Label) -> Operand {
  claim entry_of(result) == entry
    and is_arithmetic(result) == (label.traits & entries.arithmetic != 0)

  u32(2 * entry) | u32(label.traits & entries.arithmetic)
}

// Returns a bit for each label.
inline fn find_matches(labels: [Label], mask: u16, wanted: u16) -> u64 {
  require labels.size <= 64
  claim every k in 0..64 {
    has_bit(result, k) == (k < labels.size and labels[k].traits & mask == wanted)
  }

  if labels.size == 64 {
    return masks.bitmask_x64(i => labels[i].traits & mask == wanted)
  }

  var matches: u64 = 0
  for i, label in labels { matches |= u64(label.traits & mask == wanted) << i }

  matches
}

// Room for some candidates between their evaluation and their packing.
type Batch {
  width: Size,
  hasher: Hasher,
  packer: Packer,
  behaviors: List<Words>,
  numbers: List<Int>,
  fingerprints: List<u64>,
  are_fresh: List<Bool>,
  // Behaviors that this job has seen, each in a place that its fingerprint chooses.
  recent: List<Words> = [],
}

fn Batch.new(width: Size, hasher: Hasher, take packer: Packer) -> Batch {
  claim result.width == width and result.recent.is_empty() and result.packer == packer

  capacity = rows_per_batch.ceil_div(width)
  Batch {
    width,
    hasher,
    packer,
    behaviors: List.filled(capacity * width, rows.no_words),
    numbers: List.filled(capacity, 0),
    fingerprints: List.filled(capacity, u64(0)),
    are_fresh: List.filled(capacity, false),
  }
}

fn Batch.make_room_for_recent(
  edit self,
  known: Entries,
  numbering: ProofOnly<Numbering>,
  code_count: Size,
) {
  proved require @is_sound(known, numbering)
  claim @follows(old self, known, numbering)

  places = min(recent_rows.ceil_div(@width), code_count)

  // An empty place has the first leaf's behavior, which no candidate can win.
  if @recent.size < places * @width {
    first = known.first_behavior()
    @recent = first.repeat(places)
    proof repeats_are_all_alike(first, places)
  }
}

fn Batch.add_unary(edit self, known: Entries, sweep: Sweep) {
  proved require @is_sound(known, sweep.numbering) and sweep.block.operator.is_unary
  claim @follows(old self, known, sweep.numbering) and @has_swept(sweep, known)

  operator = sweep.block.operator
  mask = if operator.is_arithmetic() { entries.arithmetic } else { 0 }
  wanted = if sweep.wants_arithmetic { mask } else { 0 }
  operands = select(known, sweep.lefts, sweep.losers.lefts, mask, wanted)
  prove every operand in operands { sweep.is_numbered(entry_of(operand), 0, known) } by {
    pair_is_numbered(sweep, entry_of(operand), 0, known)
  }

  newest_start = known.newest_start()
  packed = operands.map(operand => known.newest[entry_of(operand) - newest_start])
  var start: Size = 0
  while start < operands.size {
    invariant every operand in operands[..start] { @packer.has(sweep.number(entry_of(operand), 0)) }

    count = min(@numbers.size, operands.size - start)
    known.evaluate(packed[start..], operator, @hasher, edit @behaviors, edit @fingerprints[..count])
    for i in 0..count {
      invariant every j in 0..i {
        @numbers.get(j) == sweep.number(entry_of(operands[start + j]), 0)
      }

      @numbers[i] = sweep.number_base(entry_of(operands[start + i]))
    }

    @packer.add(@numbers[..count], @fingerprints[..count])
    start += count
  }
}

fn Batch.add_binary(edit self, known: Entries, sweep: Sweep) {
  proved require @is_sound(known, sweep.numbering) and not sweep.block.operator.is_unary
  claim @follows(old self, known, sweep.numbering) and @has_swept(sweep, known)

  operator = sweep.block.operator
  kind = if sweep.wants_arithmetic { entries.arithmetic } else { 0 }
  lefts = select(known, sweep.lefts, sweep.losers.lefts, kind, kind)
  needed = entries.needed_on_right(operator) | kind
  prove every recipe: Recipe {
    if sweep.has(recipe, known) {
      has_entry(lefts, recipe.left)
        and is_wanted(recipe.right, known, sweep.losers.rights, needed, needed)
    }
  }

  if lefts.is_empty() { return }
  rights = select(known, sweep.rights, sweep.losers.rights, needed, needed)
  if rights.is_empty() { return }

  // An arithmetic left operand has already been tried with the arithmetic right ones.
  if operator.is_arithmetic()
      and not sweep.wants_arithmetic
      and lefts.any(left => is_arithmetic(left)) {
    @add_pairs(known, sweep, Pairs {
      lefts,
      rights,
      fewer_rights: rights.filter(right => not is_arithmetic(right)),
    })
  } else {
    @add_pairs(known, sweep, Pairs { lefts, rights, fewer_rights: rights })
  }
}

// Each left operand goes with `rights`, or with `fewer_rights` if it's arithmetic.
type Pairs { lefts: [Operand], rights: [Operand], fewer_rights: [Operand] }

inline fn Pairs.partners(self, left: Operand) -> [Operand] {
  if is_arithmetic(left) { @fewer_rights } else { @rights }
}

fn Batch.add_pairs(edit self, known: Entries, sweep: Sweep, pairs: Pairs) {
  proved require @is_sound(known, sweep.numbering) and pairs.are_in(sweep, known)
  proved require are_ascending(pairs.rights) and are_ascending(pairs.fewer_rights)
  claim @follows(old self, known, sweep.numbering)
  claim every left in pairs.lefts { @has_paired(left, pairs, sweep, known) }

  capacity = @numbers.size
  is_symmetric = sweep.block.operator.commutes and sweep.block.lefts == sweep.block.rights
  if pairs.rights.size <= capacity and not is_symmetric {
    var done: Size = 0
    while done < pairs.lefts.size {
      invariant every left in pairs.lefts[..done] { @has_paired(left, pairs, sweep, known) }

      lefts = pairs.lefts[done..].first_items(capacity / pairs.rights.size)
      @add_batch(known, sweep, Pairs { ..pairs, lefts })
      done += lefts.size
    }

    return
  }

  for left in pairs.lefts {
    invariant @follows(old self, known, sweep.numbering)

    partners = pairs.partners(left)
    first = if is_symmetric {
      partners.partition_point(right => entry_of(right) < entry_of(left))
    } else {
      0
    }

    @add_row(known, sweep, left, partners[first..])
  }
}

fn Batch.add_row(edit self, known: Entries, sweep: Sweep, left: Operand, partners: [Operand]) {
  proved require @is_sound(known, sweep.numbering) and not sweep.block.operator.is_unary
  proved require sweep.lefts.has(entry_of(left)) and sweep.can_take(partners, known)
  claim @follows(old self, known, sweep.numbering)
  claim every right in partners { @has_pair(left, right, sweep, known) }

  var done: Size = 0
  while done < partners.size {
    invariant every right in partners[..done] { @has_pair(left, right, sweep, known) }

    rights = partners[done..].first_items(@numbers.size)
    @add_batch(known, sweep, Pairs { lefts: [left], rights, fewer_rights: rights })
    done += rights.size
  }
}

fn Batch.add_batch(edit self, known: Entries, sweep: Sweep, pairs: Pairs) {
  proved require @is_sound(known, sweep.numbering) and pairs.are_in(sweep, known)
  claim @follows(old self, known, sweep.numbering)
  claim every left in pairs.lefts {
    every right in pairs.partners(left) { @has_pair(left, right, sweep, known) }
  }

  count = evaluate(known, sweep, pairs, edit @numbers, edit @behaviors)
  spec all = @numbers[..count]
  @hasher.fingerprint_each(@behaviors, @width, edit @fingerprints[..count])
  if often_repeats(sweep.block.operator) {
    @pack_fresh(count, known, sweep.numbering)
  } else {
    @packer.add(@numbers[..count], @fingerprints[..count])
  }

  prove every number in all {
    @covers(known.outcome_of(sweep.numbering, number), known, sweep.numbering)
  }

  prove every left in pairs.lefts {
    every right in pairs.partners(left) { @has_pair(left, right, sweep, known) }
  } by {
    pair_is_numbered(sweep, entry_of(left), entry_of(right), known)
  }
}

// Packs those of the first `count` candidates that don't repeat a recent behavior.
fn Batch.pack_fresh(edit self, count: Size, known: Entries, numbering: ProofOnly<Numbering>) {
  proved require @is_sound(known, numbering) and count <= @numbers.size
  proved require are_outcomes(@behaviors, @numbers[..count], known, numbering)
  claim @follows(old self, known, numbering)
  claim every number in old @numbers[..count] {
    @covers(known.outcome_of(numbering, number), known, numbering)
  }

  mark_fresh(@behaviors, @fingerprints[..count], @width, edit @recent, edit @are_fresh[..count])
  kept = keep_fresh(@are_fresh[..count], edit @numbers[..count], edit @fingerprints[..count])
  @packer.add(@numbers[..kept], @fingerprints[..kept])

  prove every behavior: List<Words> {
    if was_seen(behavior, @behaviors, @are_fresh[..count], old @recent, @width) {
      @covers(behavior, known, numbering)
    }
  }
}

// Returns the number of pairs.
simd fn evaluate(
  known: Entries,
  sweep: Sweep,
  pairs: Pairs,
  edit numbers: [Int],
  edit behaviors: [Words],
) -> Size {
  proved require pairs.are_in(sweep, known)
  claim result <= numbers.size
    and are_outcomes(behaviors, numbers[..result], known, sweep.numbering)
  claim pairs.are_among(numbers[..result], pairs.lefts.size, sweep)

  var count: Size = 0
  rows.with_width(known.width, width => rows.with_operator(sweep.block.operator, operator => {
    count = evaluate_with(width, operator, known, sweep, pairs, edit numbers, edit behaviors)
  }))

  count
}

inline fn evaluate_with(
  width: Size,
  operator: Operator,
  known: Entries,
  sweep: Sweep,
  pairs: Pairs,
  edit numbers: [Int],
  edit behaviors: [Words],
) -> Size {
  proved require width == known.width
    and operator == sweep.block.operator
    and pairs.are_in(sweep, known)
  claim result <= numbers.size
    and are_outcomes(behaviors, numbers[..result], known, sweep.numbering)
  claim pairs.are_among(numbers[..result], pairs.lefts.size, sweep)

  stored = known.rows[..]
  (base, columns) = (sweep.number_base(0), sweep.block.rights.count())
  var count: Size = 0
  for i, left in pairs.lefts {
    invariant count <= numbers.size
      and are_outcomes(behaviors, numbers[..count], known, sweep.numbering)
    invariant pairs.are_among(numbers[..count], i, sweep)

    left_rows = stored.chunk(entry_of(left), width)
    rows.prefetch(stored, entry_of(left) + prefetch_distance, width)
    left_base = base + entry_of(left) * columns
    partners = pairs.partners(left)
    for j, right in partners {
      invariant count <= numbers.size
        and are_outcomes(behaviors, numbers[..count], known, sweep.numbering)
      invariant pairs.are_among(numbers[..count], i, sweep)
      invariant every done in partners[..j] {
        numbers[..count].has(sweep.number(entry_of(left), entry_of(done)))
      }

      right_rows = stored.chunk(entry_of(right), width)
      rows.prefetch(stored, entry_of(right) + prefetch_distance, width)
      rows.put_result(edit behaviors, count, operator, left_rows, right_rows, Unary.new(none))
      numbers[count] = left_base + entry_of(right)
      prove numbers[count] == sweep.number(entry_of(left), entry_of(right))
      proof rows.unary_is_applied(none, rows.applied(operator, left_rows, right_rows))
      proof pair_is_numbered(sweep, entry_of(left), entry_of(right), known)
      prove rows.behavior_at(behaviors, count, width)
        == known.outcome_of(sweep.numbering, numbers[count])
      count += 1
    }
  }

  count
}

// Finds which behaviors differ from the recent one in their place, and makes each the recent one.
simd fn mark_fresh(
  behaviors: [Words],
  fingerprints: [u64],
  any_width: Size,
  edit recent: [Words],
  edit are_fresh: [Bool],
) {
  require are_fresh.size == fingerprints.size
  claim are_marked(behaviors, are_fresh, recent, old recent, any_width)

  places = u64(recent.size / any_width)
  rows.with_width(any_width, width => {
    for i, fingerprint in fingerprints {
      invariant are_marked(behaviors, are_fresh[..i], recent, old recent, width)

      are_fresh[i] =
        replace_behavior(edit recent, Int(fingerprint.mul_high(places)), behaviors.chunk(i, width))
    }
  })
}

// Returns whether it differed.
inline fn replace_behavior(edit recent: [Words], place: Size, behavior: [Words]) -> Bool {
  require behavior.size > 0
  claim result or is_listed(behavior, old recent, behavior.size)
  claim every other in 0..recent.size {
    rows.behavior_at(recent, other, behavior.size)
      == if other == place { behavior } else { rows.behavior_at(old recent, other, behavior.size) }
  }

  edit seen = recent.chunk(place, behavior.size)
  var differences = rows.no_words
  rows.add_differences(edit differences, seen, behavior)
  for row in 0..behavior.size { seen[row] = behavior[row] }
  prove recent[place * behavior.size..(place + 1) * behavior.size] == behavior
  prove every other in 0..recent.size {
    other == place
      or (other + 1) * behavior.size <= place * behavior.size
      or other * behavior.size >= (place + 1) * behavior.size
  }

  not rows.is_zero(differences)
}

// Moves the fresh candidates to the front, and returns their number.
simd fn keep_fresh(are_fresh: [Bool], edit numbers: [Int], edit fingerprints: [u64]) -> Size {
  require numbers.size == are_fresh.size, fingerprints.size == are_fresh.size
  claim result <= numbers.size and every number in numbers[..result] { (old numbers).has(number) }
  claim every i, is_fresh in are_fresh {
    if is_fresh { numbers[..result].has((old numbers)[i]) }
  }

  // Whether a candidate repeats can't be predicted, so each is kept and then counted or not.
  var kept: Size = 0
  for i, is_fresh in are_fresh {
    (numbers[kept], fingerprints[kept]) = (numbers[i], fingerprints[i])
    kept += Int(is_fresh)
  }

  kept
}
