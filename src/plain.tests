// The plain version of a build, on one core and with a Set of whole behaviors. It settles which of
// several shortest expressions is kept, and every byte of a bank's content.
import bytes
import splitmix
import ./languages { Language }
import ./layout { Header, Section }
import ./numbering { Numbering, Span }
import ./rows { Hasher }

type Found { behavior: List<i32>, code: Int, is_arithmetic: Bool }

pub fn content(language: Language, size_limit: Size, seed: u64 = 0) -> List<u8> {
  var out = List<u8>(), sections = List<Section>()
  var entries = List<Found>(), spans = List<Span>(), known = Set<List<i32>>()
  for size in 1..=size_limit {
    var code_bits = language.leaf_count().bit_width(), found = List<Found>()
    var candidates = leaves(language)
    if size > 1 {
      codes = Numbering.new(language.operators, spans)
      (candidates, code_bits) = (candidates_of(codes, entries), codes.code_bits())
    }

    for candidate in candidates.sorted_by(other => not other.is_arithmetic) {
      if known.has(candidate.behavior) { continue }
      known.add(candidate.behavior)
      found.push(candidate)
    }

    first = entries.size
    sections.push(add_section(edit out, edit entries, found, Hasher.new(seed)))
    add_codes(edit out, entries[first..].map(entry => u64(entry.code)), code_bits)
    spans.push(Span { start: first, end: entries.size })
  }

  header_start = out.size
  bytes.encode_to(Header { language, seed, sections }, edit out)
  out.put_le64(u64(header_start))
  out
}

fn leaves(language: Language) -> List<Found> {
  List.filled_by(language.leaf_count(), code => {
    behavior = language.leaf(code).results(language.samples) else panic("a leaf has results")
    Found { behavior, code, is_arithmetic: true }
  })
}

fn candidates_of(codes: Numbering, entries: [Found]) -> List<Found> {
  var candidates = List<Found>()
  for code in 0..codes.count {
    recipe = codes.recipe(code) else panic("every code has a recipe")
    (operator, left, right) = (recipe.operator, entries[recipe.left], entries[recipe.right])
    var behavior = List<i32>()
    for i, value in left.behavior {
      behavior.push(operator.apply(value, right.behavior[i]) else break)
    }

    if behavior.size < left.behavior.size { continue }
    is_arithmetic = operator.is_arithmetic() and left.is_arithmetic and right.is_arithmetic
    candidates.push(Found { behavior, code, is_arithmetic })
  }

  candidates
}

// Writes the directory and the perfect hash, and adds the entries in the order of their slots.
fn add_section(
  edit out: List<u8>,
  edit entries: List<Found>,
  found: [Found],
  hasher: Hasher,
) -> Section {
  (start, first) = (out.size, entries.size)
  part_count = 1 << (found.size / 4096).bit_width()
  fingerprints = found.map(entry => hasher.fingerprint(rows.pack(entry.behavior)))
  var words = List<u64>()
  out.put_le64(0)
  for part in 0..part_count {
    members = List
      .filled_by(found.size, i => i)
      .filter(i => fingerprints[i].mul_high(u64(part_count)) == u64(part))
    for i in slot_order(members.map(member => fingerprints[member]), edit words) {
      entries.push(found[members[i]])
    }

    out.put_le32(u32(entries.size - first))
    out.put_le32(u32(words.size))
  }

  out.put_le64s(words, word => word)
  Section { start, entry_count: found.size, word_count: u32(words.size) }
}

// Adds one part's words, and returns the position of the fingerprint that has each slot.
pub fn slot_order(fingerprints: [u64], edit words: List<u64>) -> List<Int> {
  var order = List<Int>(), waiting = List.filled_by(fingerprints.size, i => i), round: u64 = 0
  while not waiting.is_empty() {
    round += 1
    var hits = List.filled_by(waiting.size.round_up(64), _ => List<Int>())
    for i in waiting.take() {
      hits[Int((fingerprints[i] *% (splitmix.mix(round) | 1)).mul_high(u64(hits.size)))].push(i)
    }

    for position, hitters in hits {
      if position % 64 == 0 { words.push(0) }
      if hitters.size == 1 {
        words[words.size - 1] |= u64(1) << (position % 64)
        order.push(hitters[0])
      } else {
        waiting.extend(hitters)
      }
    }
  }

  order
}

// Packs the codes from the lowest bit up.
pub fn add_codes(edit out: List<u8>, codes: [u64], code_bits: Int) {
  start = out.size
  out.grow_by((codes.size * code_bits).ceil_div(8), 0)
  for i, code in codes {
    for bit in 0..code_bits {
      at = i * code_bits + bit
      out[start + at / 8] |= u8((code >> bit) & 1) << (at % 8)
    }
  }
}
