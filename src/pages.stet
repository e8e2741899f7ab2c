// A file with a checksum on each page, so that a lookup can trust the few pages that it reads
// without reading the rest.
//
// It starts with the magic bytes, the size of the content, and a checksum of all the content. Each
// page's checksum starts from that one and the page's number, so a page that's out of place, or
// left over from another bank, counts as damaged too.
must only panic explicitly

import crc
import io

const magic = "ANSWERS1"
const prefix_size = 20
const page_size = 4096
const checksum_size = 4

pub table BadFile | message: LogLine {
  not_a_bank      | "this isn't a bank"
  damaged         | "the bank is damaged, so build it again"
}

// Fails as `save` would, if that can be known before there's anything to save.
pub fn check_place(path: Path) {
  claim never uses files except [files.read, io.save_with]
  claim io.save_with never returned _

  refuse_other_file(path)

  // The bank's folder is outside the program's limits, so only a save can tell if it's there.
  io.save_with(path, _ => { fail CalledOff {} }) catch CalledOff(_) {}
}

type CalledOff {}

// An empty file has nothing to lose, and a damaged bank is mended by building it again.
fn refuse_other_file(path: Path) {
  claim if succeeds {
    last io.stat(path) returned found
      and if found is some(file) and file.kind == :file {
        file.size <= 0 or open(path) returned _ or open(path) failed BadFile.damaged
      }
  }

  if io.stat(path) is some(found) and found.kind == :file and found.size > 0 {
    _ = open(path) catch BadFile.damaged { return }
  }
}

// Pages are written about this many bytes at a time.
const write_size = 1 << 18

// The content is the pieces, one after another.
pub fn save(path: Path, pieces: [List<u8>]) {
  claim never uses files except [files.read, io.save_with]
  claim before io.save_with(saved, _, _) { refuse_other_file(saved) returned _ }

  var identity: u32 = 0, size: Size = 0
  for piece in pieces {
    identity = crc.crc32(identity, piece)
    size = Size.of(size + piece.size) else panic("the pieces fit in memory together")
  }

  // A search can take minutes, so the file may not be the one that `check_place` saw.
  refuse_other_file(path)
  io.save_with(path, add => {
    var out = concat([magic, u64(size).le_bytes(), identity.le_bytes()]), done: Size = 0
    for piece in pieces {
      var rest = piece[..]
      while not rest.is_empty() {
        (number, filled) = (done / page_size, done % page_size)
        taken = rest.first_items(page_size - filled)
        out.extend(taken)
        rest = rest[taken.size..]
        done = Size.of(done + taken.size) else panic("no more is written than was counted")
        if done % page_size != 0 and done < size { continue }
        out.put_le32(checksum(identity, number, out.last_items(filled + taken.size)))
        if out.size >= write_size {
          add(out)
          out.clear()
        }
      }
    }

    add(out)
  })
}

// What a file with these bytes has on one page, or none unless that passes its checksum.
spec fn checked_page(stored: [u8], number: Int) -> [u8]? {
  if stored.size < prefix_size or number < 0 { return none }
  size = min(page_size, Int(stored.load_le64(8)) - number * page_size)
  at = prefix_size + number * (page_size + checksum_size)
  if size <= 0 or at + size + checksum_size > stored.size { return none }
  page = stored[at..at + size]
  expected = crc.crc32_of(stored.load_le32(16) ^ u32.wrap(number), page)
  if stored.load_le32(at + size) == expected { page } else { none }
}

// Each of these bytes is what the content has from `start` on, in a page that passes its checksum.
spec fn are_checked(stored: [u8], start: Int, content: [u8]) -> Bool {
  every at in start..start + content.size {
    checked_page(stored, at / page_size) is some(page)
      and page.get(at % page_size) == content[at - start]
  }
}

pub type Reader {
  file: io.File,
  identity: u32,
  pub readonly size: Size,
  // Most reads are of the smallest entries, so their page is kept. This is empty if it's damaged.
  first_page: List<u8> = [],
}

// What the reader remembers is true of a file with these bytes.
spec fn Reader.is_for(self, stored: [u8]) -> Bool {
  stored.size >= prefix_size
    and @size == stored.load_le64(8)
    and @identity == stored.load_le32(16)
    and are_checked(stored, 0, @first_page)
}

pub fn open(path: Path) -> Reader {
  claim never uses files except [files.read]
  claim every stored: List<u8> {
    if succeeds and io.holds(result.file.name, stored) { result.is_for(stored) }
  }

  file = io.open(path)
  prefix = file.read_exact(0, prefix_size) else fail BadFile.not_a_bank
  if not prefix.starts_with(magic) { fail BadFile.not_a_bank }
  size = Size.of(prefix.load_le64(8)) else fail BadFile.damaged
  var reader = Reader { file, identity: prefix.load_le32(16), size }
  if reader.file.size() != stored_size(size) { fail BadFile.damaged }
  reader.first_page = reader.read(0, min(size, page_size)) catch BadFile(_) { [] }
  reader
}

// The size of the whole file, with its checksums, for content of this size.
pub fn stored_size(size: Size) -> Int {
  prefix_size + size + checksum_size * size.ceil_div(page_size)
}

// Returns the content from `start` up to `end`. Positions come from the file itself, so one that's
// out of range means damage.
pub fn Reader.read(self, start: Int, end: Int) -> List<u8> {
  claim never uses files except [files.read]
  claim if succeeds { result.size == end - start }
  claim every stored: List<u8> {
    if succeeds and @is_for(stored) and io.holds(@file.name, stored) {
      are_checked(stored, start, result)
    }
  }

  if not 0 <= start <= end <= @size { fail BadFile.damaged }
  if end <= @first_page.size { return @first_page[start..end] }
  var content = List<u8>(), page = [u8(0); page_size + checksum_size]
  content.reserve_exact(end - start)
  while content.size < end - start {
    at = start + content.size
    @read_page(at / page_size, edit page)
    content.extend(page[at % page_size..page_size].first_items(end - at))
  }

  content
}

// The last page may only fill the start of `out`.
fn Reader.read_page(self, number: Size, edit out: [u8; page_size + checksum_size]) {
  require number * page_size < @size
  claim every stored: List<u8> {
    if succeeds and @is_for(stored) and io.holds(@file.name, stored) {
      checked_page(stored, number) == out[..min(page_size, @size - number * page_size)]
    }
  }

  size = min(page_size, @size - number * page_size)
  at = prefix_size + number * (page_size + checksum_size)
  if @file.read_at(at, edit out[..size + checksum_size]) < size + checksum_size
      or out.load_le32(size) != checksum(@identity, number, out[..size]) {
    fail BadFile.damaged
  }
}

fn checksum(identity: u32, number: Size, page: [u8]) -> u32 {
  crc.crc32(identity ^ u32.wrap(number), page)
}
