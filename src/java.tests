// How a student's own program reads an attempt, written from Java's specification. It shares no
// code with the parser. It gives none for what Java refuses, and for what the lessons leave out of
// Java.
import ./formulas { Formula }
import ./operators { Operator }

// Java's decimal numerals are 0, and the digits that start with another. The rest are in other
// bases.
fn leaf(word: Str, names: [Text]) -> Formula? {
  if names.find_where(name => name == word) is some(position) { return Formula.variable(position) }
  if word == "0" { return Formula.constant(0) }
  if word.get(0) is not some('1'..='9') { return none }
  Formula.constant(try i32.of(try word.to_int()))
}

// Java's operators and comments of more than one character, longest first.
const long_symbols =
  ">>>= >>> <<= >>= << >> ++ -- && || -> == != <= >= += -= *= /= %= &= |= ^= // /*"

const word_bytes = ascii_set_where(c => c is 'a'..='z' | 'A'..='Z' | '0'..='9' | '_' | '$' | '.')

// Each token is as long as it can be, even if a shorter one would have made sense.
fn tokens_of(text: Str) -> List<Text> {
  var tokens = List<Text>(), at = 0
  while at < text.size {
    symbol = long_symbols.words().first_where(long => text[at..].starts_with(long))
    end = max(text.skip(at, word_bytes), at + (symbol?.size else 1))
    if not " \t\r\n\u{c}".contains(text[at..end]) { tokens.push(text[at..end]) }
    at = end
  }

  tokens
}

// From the loosest to the tightest.
const binary_levels: List<List<(Text, Operator)>> = [
  [("|", :bit_or)],
  [("^", :bit_xor)],
  [("&", :bit_and)],
  [("<<", :shift_left), (">>", :shift_right)],
  [("+", :add), ("-", :subtract)],
  [("*", :multiply), ("/", :divide), ("%", :remainder)],
]

type Reader { tokens: List<Text>, names: List<Text>, at: Size = 0 }

// The text has to be ASCII.
pub fn expression(text: Str, names: [Text]) -> Formula? {
  var reader = Reader { tokens: tokens_of(text), names }
  formula = try reader.binary(0)
  if reader.at == reader.tokens.size { formula } else { none }
}

fn Reader.binary(edit self, level: Size) -> Formula? {
  symbols = binary_levels.get(level) else return @unary()
  var formula = try @binary(level + 1)
  while symbols.first_where(((symbol, _)) => @tokens.get(@at) == symbol) is some((_, operator)) {
    @at += 1
    formula = Formula.binary(operator, formula, try @binary(level + 1))
  }

  formula
}

fn Reader.unary(edit self) -> Formula? {
  if @eat("-") { return Formula.unary(:negate, try @unary()) }
  if @eat("~") { return Formula.unary(:bit_not, try @unary()) }
  if @eat("(") {
    inner = try @binary(0)
    return if @eat(")") { inner } else { none }
  }

  @at += 1
  leaf(try @tokens.get(@at - 1), @names)
}

fn Reader.eat(edit self, token: Str) -> Bool {
  if @tokens.get(@at) != token { return false }
  @at += 1
  true
}
