// How Java's rules read an expression's text. It's for claims, and none of it runs.
import ./expressions { Expression }
import ./operators { Operator }

// The text means the expression, and can stand where operators have to bind at least this tightly.
pub spec fn spells(text: [u8], expression: Expression, names: [Text], least: Int) -> Bool {
  decreases (text.size, 1)

  is_in_parentheses = text.size >= 2 and text[0] == '(' and text[text.size - 1] == ')'
  (is_in_parentheses and spells(text[1..text.size - 1], expression, names, 0))
    or spells_bare(text, expression, names, least)
}

spec fn spells_bare(text: [u8], expression: Expression, names: [Text], least: Int) -> Bool {
  decreases (text.size, 0)

  match expression {
    :variable(position) => position < names.size and text == names[position].bytes
    :constant(number) => text == signed_decimal(number)
    // Java would read two minus signs as a decrement, so the operand has to bind tighter still.
    :unary(operator, operand) => tightness(operator) >= least
      and text.size >= 1
      and text[..1] == operator.symbol.bytes
      and spells(text[1..], operand, names, tightness(operator) + 1)
    // Operators that bind equally are applied from left to right.
    :binary(operator, left, right) => tightness(operator) >= least and any at in 0..text.size {
      has_operator_at(text, operator, at)
        and spells(text[..at], left, names, tightness(operator))
        and spells(text[at + operator.symbol.size + 2..], right, names, tightness(operator) + 1)
    }
  }
}

spec fn has_operator_at(text: [u8], operator: Operator, at: Int) -> Bool {
  appears_at(text, " ".bytes + operator.symbol.bytes + " ".bytes, at)
}

// These two are from Java's specification, and not from the operators' own table.
spec fn java_symbol(operator: Operator) -> Str {
  match operator {
    :add => "+"
    :subtract | :negate => "-"
    :multiply => "*"
    :divide => "/"
    :remainder => "%"
    :bit_and => "&"
    :bit_or => "|"
    :bit_xor => "^"
    :bit_not => "~"
    :shift_left => "<<"
    :shift_right => ">>"
  }
}

pub spec fn tightness(operator: Operator) -> Int {
  match operator {
    :negate | :bit_not => 7
    :multiply | :divide | :remainder => 6
    :add | :subtract => 5
    :shift_left | :shift_right => 4
    :bit_and => 3
    :bit_xor => 2
    :bit_or => 1
  }
}

pub proof fn the_table_follows_java(operator: Operator) {
  claim operator.symbol == java_symbol(operator)
  claim operator.precedence == tightness(operator)
  claim operator.is_unary == (operator is :negate | :bit_not)
}
