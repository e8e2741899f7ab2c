// Rules out candidates by algebra, before they're evaluated.
//
// Suppose that an identity turns a candidate into an expression that's smaller, or that has the
// same size and belongs to an earlier block. Then an entry or an earlier candidate has its
// behavior, so it can't win. That's decided from shapes and sizes alone, for all the entries of a
// shape at once.
import ./expressions { Expression }
import ./formulas { Formula, Step }
import ./languages { Language, is_usable, operands_are_usable }
import ./operators { Operator }
import ./parser

part proofs/identities, proofs/pruning

// The forms on each line give the same results for all 32-bit values, and have no result for the
// same values. Beware of division, where -(a / b) and -a / b differ for the least integer.
const identities_text = """
  (a + b) + c = (a + c) + b = a + (b + c)
  (a - b) + c = (c - b) + a = (a + c) - b = a - (b - c) = c - (b - a)
  (a - b) - c = (a - c) - b = a - (b + c)
  -a + b = b - a = -(a - b)
  a - -b = a + b
  -(a + b) = -a - b = -b - a
  ~(a + b) = ~a - b = ~b - a
  ~(a - b) = ~a + b
  a - ~b = b - ~a
  -(-a) = ~(~a) = a * 1 = a / 1 = a
  -(~a) = a + 1
  ~(-a) = a - 1
  (a * b) * c = (a * c) * b = a * (b * c)
  -(a * b) = -a * b = -b * a
  (a * b) << c = (a << c) * b = (b << c) * a
  -(a << b) = -a << b
  (a << b) << c = (a << c) << b
  a << 1 = a * 2
  a % 1 = 1 - 1
  a % -b = a % b
  (a >> b) >> c = (a >> c) >> b
  ~(a >> b) = ~a >> b
  (a & b) & c = (a & c) & b = a & (b & c)
  (a | b) | c = (a | c) | b = a | (b | c)
  (a ^ b) ^ c = (a ^ c) ^ b = a ^ (b ^ c)
  ~(a ^ b) = ~a ^ b = ~b ^ a
  """

// One of a, b and c.
type Letter = Int where 0 <= it < 3

// An expression whose letters stand for any expressions.
type Form = letter(Letter) | constant(i32) | unary(Operator, Form) | binary(Operator, Form, Form)

const identities: List<List<Form>> = identities_text.lines()
  .map(line => line.split('=').map(text => {
    form_of(parser.parse(text, ["a", "b", "c"]) catch _ { panic("an identity is well formed") })
  }))

fn form_of(formula: Formula) -> Form {
  match (formula.split(), formula.steps[0]) {
    (some((operator, [operand])), _) => :unary(operator, form_of(operand))
    (some((operator, operands)), _) => :binary(operator, form_of(operands[0]), form_of(operands[1]))
    (none, :variable(position)) => :letter(position)
    (none, :constant(value)) => :constant(value)
    (none, :apply(_)) => panic("an operator comes after its operands")
  }
}

// An expression's last operator and the size of its left operand, which together name its block. A
// leaf's shape is 0, unless it's one of the constants that the identities use.
pub type Shape = u16 where it < 1 << 12

// The 12 operators' numbers fit in a shape's lowest bits, and the size goes above them.
const operator_bits = 4

// The shape of what ends in this operator. Each size has 16 shapes, as `operator_bits` allows, and
// no operand has size 0, which leaves the first 16 for the leaves.
pub spec fn block_shape(operator: Operator, left_size: Int) -> Int {
  16 * left_size + Int(operator)
}

pub spec fn shape(expression: Expression) -> Int {
  match expression {
    :variable(_) => 0
    :constant(value) => if 1 <= value <= 2 { Int(value) } else { 0 }
    :unary(operator, left) | :binary(operator, left, _) => block_shape(operator, left.size())
  }
}

pub fn shape_of(operator: Operator, left_size: Size) -> Shape {
  claim result == block_shape(operator, left_size)

  u16(left_size << operator_bits) | u16(Int(operator))
}

pub fn shape_of_leaf(leaf: Step) -> Shape {
  claim if leaf is :constant(value) { result == shape(:constant(value)) } else { result == 0 }

  if leaf is :constant(value) and 1 <= value <= 2 { u16(value) } else { 0 }
}

// Every shape of an expression that's smaller than `size` is less than this.
fn shape_count(size: Size) -> Size { size << operator_bits }

// For each shape, whether a candidate with such a left or right operand can't win.
pub data Losers { lefts: List<Bool>, rights: List<Bool> }

// The candidates of one size that can't win.
pub type Pruning { nothing: Losers, by_block: Map<Shape, Losers> = Map() }

pub spec fn Pruning.losers_in(self, block: Int) -> Losers { @by_block.get(block) else @nothing }

pub spec fn Pruning.rules_out(self, candidate: Expression) -> Bool {
  losers = @losers_in(shape(candidate))
  match candidate {
    :unary(_, operand) => losers.lefts.get(shape(operand)) == true
    :binary(_, left, right) =>
      losers.lefts.get(shape(left)) == true or losers.rights.get(shape(right)) == true
    :variable(_) | :constant(_) => false
  }
}

// Whatever it rules out could be written in a way that the search reaches sooner.
pub spec fn Pruning.is_safe(self, language: Language, size: Int) -> Bool {
  every candidate: Expression {
    if language.has(candidate)
        and candidate.size() == size
        and candidate.has_behavior(language.samples)
        and @rules_out(candidate) {
      is_beaten(candidate, language)
    }
  }
}

pub spec fn is_beaten(candidate: Expression, language: Language) -> Bool {
  any other: Expression {
    language.has(other)
      and other.agrees_with(candidate, language.samples)
      and comes_before(other, candidate, language.operators)
  }
}

// It's smaller, or has the same size and an earlier block.
pub spec fn comes_before(expression: Expression, other: Expression, operators: [Operator]) -> Bool {
  if expression.size() != other.size() { return expression.size() < other.size() }
  place(expression, operators) is some(first)
    and place(other, operators) is some(second)
    and first < second
}

pub spec fn place(expression: Expression, operators: [Operator]) -> (Int, Int)? {
  match expression {
    :unary(operator, operand) => (try operators.find(operator), operand.size())
    :binary(operator, left, right) => (
      try operators.find(operator),
      if operator.commutes { max(left.size(), right.size()) } else { left.size() },
    )
    :variable(_) | :constant(_) => none
  }
}

pub fn Pruning.of_nothing(size: Size) -> Pruning {
  claim every candidate: Expression { not result.rules_out(candidate) }

  flags = List.filled(shape_count(size), false)
  Pruning { nothing: Losers { lefts: flags, rights: flags } }
}

pub fn Pruning.new(language: Language, size: Size) -> Pruning {
  claim result.is_safe(language, size)

  var pruning = Pruning.of_nothing(size)
  for line, identity in identities {
    invariant pruning.is_safe(language, size)

    forms = identity.filter(form => form.is_in(language))
    for form in forms {
      for sizes in sizes_for(form, size) {
        pattern = form.pattern(sizes) else continue
        other = forms.first_where(earlier => comes_first(earlier, form, sizes, language.operators))
          else continue
        prove every candidate: Expression {
          if is_usable(candidate, size, language) and pattern.matches(candidate) {
            is_beaten(candidate, language)
          }
        } by {
          candidate_is_beaten(candidate, line, form, other, sizes, pattern, language)
        }

        pruning.add(pattern)
      }
    }
  }

  pruning
}

pub fn Pruning.losers(self, block: Shape) -> read Losers { @by_block.get(block) else @nothing }

// The candidates in a block that have an operand of one shape, on either side or on both.
type Pattern { block: Shape, operand: Shape, on_left: Bool, on_right: Bool }

fn Pruning.add(edit self, pattern: Pattern) {
  claim every candidate: Expression {
    if @rules_out(candidate) {
      (old self).rules_out(candidate) or pattern.matches(candidate)
    }
  }

  edit losers = @by_block.get_or_insert(pattern.block, @nothing)
  if pattern.on_left { losers.lefts[pattern.operand] = true }
  if pattern.on_right { losers.rights[pattern.operand] = true }
}

// The sizes of what a, b and c stand for.
type Sizes = [OperandSize; 3]
type OperandSize = Size where it > 0

// Returns each way to give the form this size. The letters that it lacks have size 1.
fn sizes_for(form: Form, size: Size) -> List<Sizes> {
  claim every sizes in result { form.exact_size(sizes) == size and form.takes(sizes) }

  spare = size - form.size([1, 1, 1])
  (has_a, has_b, has_c) = (form.has(0), form.has(1), form.has(2))
  var ways = List<Sizes>()
  for a in 0..=if has_a { spare } else { 0 } {
    for b in 0..=if has_b { spare - a } else { 0 } {
      sizes: Sizes = [a + 1, b + 1, if has_c { spare - a - b + 1 } else { 1 }]
      if form.size(sizes) == size { ways.push(sizes) }
    }
  }

  ways
}

// Whether the search has seen the behavior of `other` by the time that it reaches `form`.
fn comes_first(other: Form, form: Form, sizes: Sizes, operators: [Operator]) -> Bool {
  claim if result { other.precedes(form, sizes, operators) }

  if other.size(sizes) != form.size(sizes) { return other.size(sizes) < form.size(sizes) }

  // All the arithmetic candidates come before the rest.
  if form.is_arithmetic() and not other.is_arithmetic() { return false }
  other.place(sizes, operators) is some(first)
    and form.place(sizes, operators) is some(second)
    and first < second
}

// A form stands for all the candidates of some shapes only if one operand is a bare letter, or if
// it's unary, and the other operand has nothing that its shape doesn't tell.
fn Form.pattern(self, sizes: Sizes) -> Pattern? {
  proved require @is_well_formed()
  claim if result is some(pattern) { @has_pattern(pattern, sizes) }

  match @in_block_order(sizes) {
    :unary(operator, operand) => Pattern {
      block: shape_of(operator, operand.size(sizes)),
      operand: try operand.shape(sizes),
      on_left: true,
      on_right: false,
    }
    :binary(operator, left, right) => {
      on_left = right is :letter(letter) and not left.has(letter)
      on_right = left is :letter(letter) and not right.has(letter)
      if on_left == on_right { return none }
      is_symmetric = operator.commutes and left.size(sizes) == right.size(sizes)
      Pattern {
        block: shape_of(operator, left.size(sizes)),
        operand: try if on_left { left.shape(sizes) } else { right.shape(sizes) },
        on_left: on_left or is_symmetric,
        on_right: on_right or is_symmetric,
      }
    }
    :letter(_) | :constant(_) => none
  }
}

// Returns the form's shape, if the form stands for everything of its size that has that shape.
fn Form.shape(self, sizes: Sizes) -> Shape? {
  proved require @is_well_formed()
  claim if result is some(shape) { @has_shape(shape, sizes) }

  match @in_block_order(sizes) {
    :constant(value) if shape_of_leaf(:constant(value)) != 0 => shape_of_leaf(:constant(value))
    :unary(operator, :letter(a)) => shape_of(operator, sizes[a])
    :binary(operator, :letter(a), :letter(b)) if a != b => shape_of(operator, sizes[a])
    else => none
  }
}

// Blocks go by their operators, and then by the sizes of their left operands.
fn Form.place(self, sizes: Sizes, operators: [Operator]) -> (Int, Int)? {
  claim result == @exact_place(sizes, operators)

  match @in_block_order(sizes) {
    :unary(operator, left) | :binary(operator, left, _) =>
      (try operators.find(operator), left.size(sizes))
    :letter(_) | :constant(_) => none
  }
}

// A commuting operator's blocks have the larger operand on the left.
fn Form.in_block_order(self, sizes: Sizes) -> Form {
  claim result == @ordered(sizes)

  if self is :binary(operator, left, right)
      and operator.commutes
      and left.size(sizes) < right.size(sizes) {
    return :binary(operator, right, left)
  }

  self
}

fn Form.size(self, sizes: Sizes) -> Size {
  claim result == @exact_size(sizes)

  match self {
    :letter(letter) => sizes[letter]
    :constant(_) => 1
    :unary(_, operand) => operand.size(sizes) + 1
    :binary(_, left, right) => left.size(sizes) + right.size(sizes) + 1
  }
}

fn Form.has(self, letter: Letter) -> Bool {
  match self {
    :letter(own) => own == letter
    :constant(_) => false
    :unary(_, operand) => operand.has(letter)
    :binary(_, left, right) => left.has(letter) or right.has(letter)
  }
}

fn Form.is_in(self, language: Language) -> Bool {
  claim if result { @is_well_formed() }

  match self {
    :letter(_) => true
    :constant(value) => language.constants.any(constant => constant == value)
    :unary(operator, operand) =>
      operator.is_unary and language.operators.has(operator) and operand.is_in(language)
    :binary(operator, left, right) => not operator.is_unary
      and language.operators.has(operator)
      and left.is_in(language)
      and right.is_in(language)
  }
}

fn Form.is_arithmetic(self) -> Bool {
  match self {
    :letter(_) | :constant(_) => true
    :unary(operator, operand) => operator.is_arithmetic() and operand.is_arithmetic()
    :binary(operator, left, right) =>
      operator.is_arithmetic() and left.is_arithmetic() and right.is_arithmetic()
  }
}
