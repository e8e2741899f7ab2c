// A bank is replaced whole or not at all, no other file is lost, and a bad bank is refused.
import io
import system { FakeDisk }
import server/scenarios { CommandResult, check_all_or_nothing, check_concurrent, run_command }
import ../fixtures
import ../languages { Language }
import ../pages
import ../puzzles { Puzzle }
import ./scenes { build_bank, build_puzzle, four_samples, lesson, refused, tens, with_samples }

with scenarios

// This builds two banks, and only the second is strong enough.
const small_puzzle = "puzzle samples b --answer x%100 --inputs x=99..100,y=0..0 --size 3"

test "a slip in the bank's name is refused before the search, and changes nothing" {
  with_samples(four_samples, () => {
    scenarios.write_file("other", "n\n1\n2\n3\n")
    scenarios.write_file("folder/notes", "kept")
    for (name, message) in [
      ("other", "this isn't a bank"),
      ("missing/b", "\"missing/b\": no such file or folder"),
      ("other/b", "\"other/b\": it isn't a folder"),
      ("folder", "\"folder\": it's a folder"),
    ] {
      // A search would have shown its counts on standard error.
      expect run_command("build samples {name} --size=5") == refused(message)
      expect run_command("puzzle samples {name} {tens} --size=5") == refused(message)
    }

    expect scenarios.read_file("other") == "n\n1\n2\n3\n"
    expect scenarios.read_file("folder/notes") == "kept"
  })
}

// The file has some of a bank's first bytes, and then any others.
test "a file is only replaced if it's empty, or info takes it for a bank" (
  kept: u8,
  rest: List<u8>,
  is_puzzle: Bool,
) {
  with_samples(four_samples, () => {
    build_bank()
    file = concat([(scenarios.read_file_bytes("b") else []).first_items(kept), rest])
    scenarios.write_file("c", file)
    is_other = not file.is_empty() and run_command("info c") == refused("this isn't a bank")
    done = run_command(
      if is_puzzle {
        "puzzle samples c --size=1 --answer=x --inputs=x=0..1,y=0..1"
      } else {
        "build samples c --size=1"
      }
    )

    if is_other {
      expect scenarios.read_file_bytes("c") == file and done == refused("this isn't a bank")
    } else {
      expect done.exit_code == 0 and run_command("info c").exit_code == 0
    }
  })
}

test "whatever fails during a build, the bank is the old one or the new one" {
  with_samples(four_samples, () => {
    build_bank()
    check_all_or_nothing("build samples b --size 2", reads: ["info b"])
  })
}

test "a lookup during a build sees the old bank or the new one" {
  with_samples(four_samples, () => {
    build_bank()
    check_concurrent("solve b --outputs 14,148,56,9", "build samples b --size 2")
  })
}

test "whatever fails while a puzzle is set, the bank is the old one or the final one" {
  with_samples(lesson, () => {
    build_puzzle("{tens} --size 5")
    check_all_or_nothing(small_puzzle, reads: ["info b"])
  })
}

test "a lookup while a puzzle is set sees the old bank or the final one" {
  with_samples(lesson, () => {
    build_puzzle("{tens} --size 5")
    check_concurrent("info b", small_puzzle)
  })
}

test "a damaged bank is refused" {
  with_samples(four_samples, () => {
    build_bank()
    var file = scenarios.read_file_bytes("b") else []
    file[100] ^= 1
    scenarios.write_file("b", file)
    expect run_command("solve b --outputs 14,148,56,9")
      == refused("the bank is damaged, so build it again")
  })
}

test "a bank whose offer is wrong on an input is refused, whatever its checksums say" {
  with_samples(lesson, () => {
    language = Language.parse(lesson, "10", "/")
    puzzle = Puzzle.parse("x / 10 % 10", "x=0..999 y=1..20", language.names)
    with Fs, Disk, FileInfo, FileControl = FakeDisk.new() {
      pages.save("weak", [fixtures.content_of(language, 3, puzzle)])
      scenarios.write_file("b", io.read("weak"))
    }

    damaged = refused("the bank is damaged, so build it again")
    expect run_command("solve b") == damaged and run_command("hint b") == damaged
    expect run_command("hint b --attempt x/10%10")
      == CommandResult { ..damaged, stdout: "Your attempt gives the outputs on the 8 samples.\n" }
  })
}
