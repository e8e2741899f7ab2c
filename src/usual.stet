// Reads a lookup's command line in its usual form, which takes std/cli a tenth of the whole run.
// Anything else, and so every mistake, is left to std/cli.
import system { Setting }

pub type Lookup = hint(bank: Path, attempt: Str?, outputs: Str?) | solve(bank: Path, outputs: Str)

// The form is `hint` or `solve`, then the bank, and then each option at most once.
pub fn lookup(words: [Setting]) -> Lookup? {
  [command, bank, ..] = words else return none
  if bank.is_empty() or bank.starts_with("-") { return none }
  Options { attempt, outputs } = try read_options(words[2..])
  if command == "hint" { return :hint("{bank}", attempt, outputs) }
  if command == "solve" and attempt is none { return :solve("{bank}", try outputs) }
  none
}

type Options { attempt: Str? = none, outputs: Str? = none }

fn read_options(words: [Setting]) -> Options? {
  var found = Options {}, at = 0
  while at < words.size {
    (name, joined) = words[at].cut('=')
    value = joined else (try words.get(at + 1))[..]
    at += if joined is none { 2 } else { 1 }
    if name == "--outputs" and found.outputs is none and starts_with_number(value) {
      found.outputs = value
    } else if name == "--attempt" and found.attempt is none {
      found.attempt = value
    } else {
      return none
    }
  }

  found
}

fn starts_with_number(text: Str) -> Bool {
  text.trim_prefix("-").get(0) is some(first) and first.is_digit()
}
