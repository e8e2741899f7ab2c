// Turns the search's levels into the content of a bank's file.
import bytes
import ./repeats { Collision }
import ./languages { Language }
import ./layout { Header, SavedPuzzle, Section, SizeLimit }
import ./puzzles { Puzzle }
import ./search { Tuning }
import ./segments { Segment }

// A search of 100 million behaviors has a collision about once in 2,000 runs.
const seed_count = 64

// Returns the content in pieces, which saves copying it. Calls `on_level` with each size and its
// number of behaviors, as they're found.
pub fn build(
  language: Language,
  size_limit: SizeLimit,
  on_level: fn(Size, Size),
  tuning: Tuning = Tuning {},
  puzzle: Puzzle? = none,
) -> List<List<u8>> {
  for seed in 0..seed_count {
    levels = search.find_levels(
      language,
      size_limit,
      u64(seed),
      tuning,
      on_level,
    ) catch Collision(_) {
      continue
    }

    var content = List<List<u8>>(), sections = List<Section>()
    for level in take levels { sections.push(append_section(edit content, level)) }

    var ending = bytes.encode(Header { language, seed: u64(seed), sections })
    if puzzle is some(Puzzle { answer, inputs }) {
      names = language.names
      ending.extend(bytes.encode(SavedPuzzle {
        answer: answer.text(names),
        inputs: inputs.text(names),
      }))
    }

    ending.put_le64(u64(size_of(content)))
    content.push(ending)
    return content
  }

  fail Collision {}
}

fn append_section(edit content: List<List<u8>>, take level: List<Segment>) -> Section {
  start = size_of(content)
  var directory = List<u8>(), entry_count = 0, word_count: u32 = 0
  directory.put_le64(0)
  for segment in level {
    for part in segment.part_sizes {
      entry_count += part.key_count
      word_count += u32(part.word_count)
      directory.put_le32(u32(entry_count))
      directory.put_le32(word_count)
    }
  }

  content.push(directory)
  segments.close_gaps(edit level)
  for edit segment in level { content.push(segment.words.take()) }
  for edit segment in level { content.push(segment.codes.take()) }
  Section { start, entry_count, word_count }
}

fn size_of(content: [List<u8>]) -> Size { content.sum(piece => piece.size) }
