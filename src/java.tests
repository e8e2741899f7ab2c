// How a student's own program reads an attempt, written from Java's specification. It shares no
// code with the parser. It gives none for what Java refuses, and for what the lessons leave out of
// Java.
import ./formulas { Formula }

// Java's decimal numerals are 0, and the digits that start with another. The rest are in other
// bases.
pub fn leaf(word: Str, names: [Text]) -> Formula? {
  if names.find_where(name => name == word) is some(position) { return Formula.variable(position) }
  if word == "0" { return Formula.constant(0) }
  if word.get(0) is not some('1'..='9') { return none }
  Formula.constant(try i32.of(try word.to_int()))
}
