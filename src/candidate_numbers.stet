// A candidate's number is its place in the order of its level.
//
// The first candidate for a behavior is kept, and plain arithmetic makes the better hint. So a
// candidate's number is its code if it's all arithmetic, and otherwise that plus the count of
// codes.
import ./numbering { Code, max_codes }

pub type Number = Int where 0 <= it <= 2 * max_codes

pub spec fn code_in(number: Int, code_count: Int) -> Int {
  if number >= code_count { number - code_count } else { number }
}

// What's added to a code to make its candidate's number.
pub inline fn offset(is_arithmetic: Bool, code_count: Code) -> Code {
  if is_arithmetic { 0 } else { code_count }
}

pub inline fn is_arithmetic(number: u64, code_count: u64) -> Bool { number < code_count }

// It has no branch, since the two kinds of candidate come in no order.
pub inline fn without_offset(number: u64, code_count: u64) -> u64 {
  claim result == code_in(number, code_count)

  number - code_count * u64(not is_arithmetic(number, code_count))
}
