// Reads a lookup's command line in its usual form, which takes std/cli a tenth of the whole run.
// Anything else, and so every mistake, is left to std/cli.

pub data Lookup { is_solve: Bool, attempt: Str? = none, outputs: Str? = none }

// The form is `hint` or `solve`, then the bank, and then each option at most once.
pub fn lookup(words: [Str]) -> Lookup? {
  [command, bank, ..] = words else return none
  if command != "hint" and command != "solve" { return none }
  if bank.is_empty() or bank.starts_with("-") { return none }
  var found = Lookup { is_solve: command == "solve" }, at = 2
  while at < words.size {
    (name, joined) = words[at].cut('=')
    value = joined else try words.get(at + 1)
    at += if joined is none { 2 } else { 1 }
    if name == "--outputs" and found.outputs is none and starts_with_number(value) {
      found.outputs = value
    } else if name == "--attempt" and found.attempt is none and not found.is_solve {
      found.attempt = value
    } else {
      return none
    }
  }

  if found.is_solve and found.outputs is none { none } else { found }
}

fn starts_with_number(text: Str) -> Bool {
  text.trim_prefix("-").get(0) is some(first) and first.is_digit()
}
