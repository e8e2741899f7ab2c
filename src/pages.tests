import system { FakeDisk }

with Fs, Disk, FileInfo, FileControl = FakeDisk.new()

const stored_page_size = page_size + checksum_size

fn pattern(size: Size) -> List<u8> { List.filled_by(size, i => u8(i % 251)) }

fn read_whole() -> List<u8> {
  reader = open("bank")
  reader.read(0, reader.size)
}

test "any range reads back as it was saved" {
  size = each(0, 1, 4095, 4096, 4097, 8192, 10_000)
  content = pattern(size)
  save("bank", [content])
  reader = open("bank")
  edges = [0, 1, 4095, 4096, 4097, 8192, size].filter(edge => edge <= size)
  for start in edges {
    for end in edges {
      if start <= end { expect reader.read(start, end) == content[start..end] }
    }
  }

  expect reader.read(0, size + 1) fails BadFile.damaged
  expect reader.read(-1, 0) fails BadFile.damaged
}

test "a changed byte is noticed" {
  save("bank", [pattern(5000)])
  var file = io.read("bank")
  at = each(0, 7, 8, 15, 16, 19, 20, 4115, 4116, 4119, 4120, file.size - 5, file.size - 1)
  file[at] ^= each(1, 0x80)
  Fs.files["bank"] = file
  expected = if at < magic.size { BadFile.not_a_bank } else { BadFile.damaged }
  _ = read_whole() catch BadFile(problem) {
    expect problem == expected
    return
  }

  panic("the damage was missed")
}

test "a file that's cut short is refused as it's opened" {
  save("bank", [pattern(5000)])
  file = io.read("bank")
  Fs.files["bank"] = file[..each(prefix_size, prefix_size + stored_page_size, file.size - 1)]
  expect open("bank") fails BadFile.damaged
}

test "a page that's cut short after the file is opened isn't made up from the last one" {
  save("bank", [List.filled(3 * page_size, u8(7))])
  reader = open("bank")
  io.open_to_write("bank").resize(prefix_size + 2 * stored_page_size + each(0, 1, page_size))
  expect reader.read(page_size, 3 * page_size) fails BadFile.damaged
}

test "a page that's out of place, or from another bank, is noticed" {
  save("other", [List.filled(2 * page_size, u8(7))])
  save("bank", [pattern(2 * page_size)])
  var file = io.read("bank")
  second = prefix_size + stored_page_size
  page = each(copy file[prefix_size..second], copy io.read("other")[second..])
  file[second..].copy_from(page)
  Fs.files["bank"] = file
  expect read_whole() fails BadFile.damaged
}

test "a file is the same however its content is cut into pieces" (cuts: List<u16>) {
  content = pattern(write_size + 10_000)
  var pieces = List<List<u8>>(), at = 0
  for cut in cuts {
    pieces.push(content[at..].first_items(cut).list())
    at = min(at + cut, content.size)
  }

  pieces.push(content[at..].list())
  save("bank", pieces)

  identity = crc.crc32(0, content)
  var expected = concat([magic, u64(content.size).le_bytes(), identity.le_bytes()])
  for number, page in content.chunks(page_size).list() {
    expected.extend(page)
    expected.put_le32(checksum(identity, number, page))
  }

  expect io.read("bank") == expected
}

test "a file that appears after its place was checked isn't replaced" {
  check_place("bank")
  expect Fs.files.is_empty()
  io.save("bank", "x y\n3 5\n")
  expect save("bank", [pattern(9)]) fails BadFile.not_a_bank
  expect io.read_text("bank") == "x y\n3 5\n"
}

test "an empty file or a damaged bank is replaced" {
  save("bank", [pattern(5000)])
  Fs.files["bank"] = io.read("bank")[..each(0, prefix_size, 3000)]
  check_place("bank")
  save("bank", [pattern(9)])
  expect read_whole() == pattern(9)
}
