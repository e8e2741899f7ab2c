// Turns the search's levels into the content of a bank's file.
import bytes
import ./languages { Language }
import ./layout { Header, Section, SizeLimit }
import ./perfect_hash { Key }
import ./search { Collision, Level }

// A search of 100 million behaviors has a collision about once in 2,000 runs.
const seed_count = 64

// Calls `on_level` with each size and its number of behaviors, as they're found.
pub fn build(language: Language, size_limit: SizeLimit, on_level: fn(Size, Size)) -> List<u8> {
  for seed in 0..seed_count {
    var content = List<u8>(), sections = List<Section>()
    search.each_level(language, size_limit, u64(seed), level => {
      sections.push(append_section(edit content, level))
      on_level(sections.size, level.keys.size)
    }) catch Collision(_) {
      continue
    }

    header_start = content.size
    bytes.encode_to(Header { language, seed: u64(seed), sections }, edit content)
    content.put_le64(u64(header_start))
    return content
  }

  fail Collision {}
}

fn append_section(edit content: List<u8>, level: Level) -> Section {
  start = content.size
  var entry_count = 0, word_count: u32 = 0
  content.put_le64(0)
  for part in level.parts {
    entry_count += part.key_count
    word_count += u32(part.words.size)
    content.put_le32(u32(entry_count))
    content.put_le32(word_count)
  }

  for part in level.parts { content.put_le64s(part.words, word => word) }
  append_codes(edit content, level.keys, level.code_bits)
  Section { start, entry_count, word_count }
}

fn append_codes(edit content: List<u8>, keys: [Key], code_bits: Int) {
  require 0 <= code_bits <= 56

  start = content.size
  size = (keys.size * code_bits).ceil_div(8)

  // Each code is stored by one 8-byte write, along with the bits before it in its first byte.
  content.grow_by(size + 8, 0)
  var at = start, pending: u64 = 0, pending_bits = 0
  for key in keys {
    pending |= key.value << pending_bits
    content.store_le64(at, pending)
    whole_bytes = (pending_bits + code_bits) / 8
    at += whole_bytes
    pending >>= (8 * whole_bytes)
    pending_bits = (pending_bits + code_bits) % 8
  }

  content.truncate(start + size)
}
