// The tests in this folder run the real main on a simulated machine. This is what they share.
import server/scenarios { CommandResult, run_command }
import ../main

// These are the samples of examples/samples.txt.
pub const lesson = "x y\n3 5\n12 4\n7 7\n0 9\n-6 2\n40 3\n21 -8\n1 1\n"

// These are the first four of the lesson's.
pub const four_samples = "x y\n3 5\n12 4\n7 7\n0 9\n"

pub const ranges = "'--inputs=x=0..999 y=1..20'"

// The puzzle of the tens digit, which needs a ninth sample.
pub const tens = "'--answer=x / 10 % 10' '--inputs=y=1..20 x=0..999'"

// This puzzle is out of its bank's reach.
pub const beyond = "'--answer=x / 10 % 10 * y + 1' --inputs=x=0..999,y=1..20 --size=5"

// The sum of the squares up to x, which is out of reach even at size 9.
pub const squares = "x * (x + 1) * (2 * x + 1) / 6"

// Its last two quotients are 0 on all of the lesson's samples.
pub const look_alikes = "'--answer={squares} + (x / 100 - x / 400)' {ranges}"

pub const caveat = "Other inputs weren't tried, and may give other results."
pub const puzzle_caveat = "Other inputs may give other results."

// The machine starts with just the file `samples`.
pub fn with_samples(samples: Str, scene: fn()) {
  scenarios.run(main.main, autostart: false, files: [("samples", samples)], scene)
}

// Writes a bank of size 5 to the file b.
pub fn build_bank() {
  expect run_command("build samples b --size 5").exit_code == 0
}

// Writes a puzzle's bank to the file b. The exit code is 1 if the puzzle is out of reach.
pub fn build_puzzle(options: Str, exit_code: u8 = 0) {
  expect run_command("puzzle samples b {options}").exit_code == exit_code
}

// Runs a command that searches, and leaves out the counts that it shows as it goes.
pub fn run_search(command: Str) -> CommandResult {
  done = run_command(command)
  others = done.stderr.lines().filter(line => not line.starts_with("size "))
  CommandResult { ..done, stderr: text_of(others) }
}

pub fn text_of(lines: [Str]) -> Text { lines.map(line => "{line}\n").join("") }

pub fn printed(lines: [Str], exit_code: u8 = 0) -> CommandResult {
  CommandResult { exit_code, stdout: text_of(lines) }
}

pub fn refused(message: Str) -> CommandResult {
  CommandResult { exit_code: 2, stderr: "bank: {message}\n" }
}

// What `puzzle` prints: a line for each output, with its sample from the lesson, and then the rest.
pub fn printed_after_lesson(outputs: [Int], rest: [Str], exit_code: u8 = 0) -> CommandResult {
  samples = List.filled_by(outputs.size, i => {
    "x = {lesson.lines()[i + 1].replace(" ", ", y = ")} gives {outputs[i]}\n"
  })

  CommandResult { exit_code, stdout: samples.join("") + text_of(rest) }
}
