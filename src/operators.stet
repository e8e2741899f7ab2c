// The operators, and what they mean. Values are 32-bit integers that wrap, as Java's int does.

// `word` is how an operator is listed in a language, where negation and subtraction have to differ.
// A higher precedence binds tighter, as in Java.
pub table Operator | word: Str | symbol: Str | precedence: Int | is_unary: Bool | commutes: Bool {
  add              | "+"       | "+"         | 5               | false          | true
  subtract         | "-"       | "-"         | 5               | false          | false
  multiply         | "*"       | "*"         | 6               | false          | true
  divide           | "/"       | "/"         | 6               | false          | false
  remainder        | "%"       | "%"         | 6               | false          | false
  negate           | "neg"     | "-"         | 7               | true           | false
  bit_and          | "&"       | "&"         | 3               | false          | true
  bit_or           | "|"       | "|"         | 1               | false          | true
  bit_xor          | "^"       | "^"         | 2               | false          | true
  shift_left       | "<<"      | "<<"        | 4               | false          | false
  shift_right      | ">>"      | ">>"        | 4               | false          | false
  bit_not          | "~"       | "~"         | 7               | true           | false
}

// The others work on bits, and a beginner may not know them.
pub fn Operator.is_arithmetic(self) -> Bool {
  self is :add | :subtract | :multiply | :divide | :remainder | :negate
}

// What an operator gives on whole numbers of any size, where it has a result.
spec fn Operator.exact_result(self, a: Int, b: Int) -> Int {
  match self {
    :add => a + b
    :subtract => a - b
    :multiply => a * b
    :negate => -a
    :divide => if b == 0 { 0 } else { a / b }
    :remainder => if b == 0 { 0 } else { a - a / b * b }
    :bit_and => a & b
    :bit_or => a | b
    :bit_xor => a ^ b
    :bit_not => -a - 1
    :shift_left => a << b.clamp(0, 31)
    :shift_right => a >> b.clamp(0, 31)
  }
}

// Returns none for a division by zero, or a shift by a count outside 0 to 31. A unary operator
// ignores `right`.
pub fn Operator.apply(self, left: i32, right: i32) -> i32? {
  claim (result is none)
    == ((self is :divide | :remainder and right == 0)
      or (self is :shift_left | :shift_right and not 0 <= right <= 31))
  claim if result is some(value) { value == i32.wrap(@exact_result(left, right)) }

  match self {
    :add => left +% right
    :subtract => left -% right
    :multiply => left *% right
    :negate => 0 -% left
    :divide | :remainder if right == 0 => none
    :divide => i32.wrap(Int(left) / Int(right))
    :remainder => i32(Int(left) % Int(right))
    :bit_and => left & right
    :bit_or => left | right
    :bit_xor => left ^ right
    :bit_not => ~left
    :shift_left | :shift_right if not 0 <= right < 32 => none
    :shift_left => left <<% Int(right)
    :shift_right => left >> Int(right)
  }
}

// The search tries only one order of a commuting operator's operands, so this is what keeps it from
// missing a behavior.
pub proof fn order_is_irrelevant(operator: Operator, left: i32, right: i32) {
  claim if operator.commutes { operator.apply(left, right) == operator.apply(right, left) }
}
