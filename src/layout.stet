// How a bank lies in its file's content: a section for each size, then the header, then its puzzle
// if it has one, and last the header's position. Numbers are little-endian. A section has:
// - the directory, with the first slot and the first word of each part of the perfect hash, and one
//   more such pair for the end, as u32s;
// - the perfect hash's words, as u64s;
// - each slot's code, in just as many bits as that size's codes need.
import bytes { Bytes }
import ./languages { Language }
import ./numbering { EntryCount }
import ./perfect_hash

// A lookup rebuilds an expression of each size, so its time grows with the square of this.
pub const max_size = 255

pub const directory_pair_size = 8
pub const word_size = 8
pub const trailer_size = 8

pub type SizeLimit = Int where 1 <= it <= max_size

pub data Header {
  language: Language,
  seed: u64,
  sections: List<Section> where 1 <= it.size <= max_size,
}

pub Header is Bytes { is_saved = true }

// These are read back as the teacher's options are. It isn't a field of Header, since that would
// change the bytes of every other bank.
pub data SavedPuzzle { answer: Text, inputs: Text }

pub SavedPuzzle is Bytes { is_saved = true }

pub data Section { start: Size, entry_count: EntryCount, word_count: u32 }

pub fn Section.part_count(self) -> Size { perfect_hash.part_count(@entry_count) }

pub fn Section.words_start(self) -> Int { @start + directory_pair_size * (@part_count() + 1) }

pub fn Section.codes_start(self) -> Int { @words_start() + word_size * Int(@word_count) }
