// Rules out candidates by algebra, before they're evaluated.
//
// Suppose that an identity turns a candidate into an expression that's smaller, or that has the
// same size and belongs to an earlier block. Then an entry or an earlier candidate has its
// behavior, so it can't win. That's decided from shapes and sizes alone, for all the entries of a
// shape at once.
import ./formulas { Formula, Step }
import ./languages { Language }
import ./operators { Operator }
import ./parser

part proofs/identities

// The forms on each line give the same results for all 32-bit values, and have no result for the
// same values. Beware of division, where -(a / b) and -a / b differ for the least integer.
const identities_text = """
  (a + b) + c = (a + c) + b = a + (b + c)
  (a - b) + c = (c - b) + a = (a + c) - b = a - (b - c) = c - (b - a)
  (a - b) - c = (a - c) - b = a - (b + c)
  -a + b = b - a = -(a - b)
  a - -b = a + b
  -(a + b) = -a - b = -b - a
  ~(a + b) = ~a - b = ~b - a
  ~(a - b) = ~a + b
  a - ~b = b - ~a
  -(-a) = ~(~a) = a * 1 = a / 1 = a
  -(~a) = a + 1
  ~(-a) = a - 1
  (a * b) * c = (a * c) * b = a * (b * c)
  -(a * b) = -a * b = -b * a
  (a * b) << c = (a << c) * b = (b << c) * a
  -(a << b) = -a << b
  (a << b) << c = (a << c) << b
  a << 1 = a * 2
  a % 1 = 1 - 1
  a % -b = a % b
  (a >> b) >> c = (a >> c) >> b
  ~(a >> b) = ~a >> b
  (a & b) & c = (a & c) & b = a & (b & c)
  (a | b) | c = (a | c) | b = a | (b | c)
  (a ^ b) ^ c = (a ^ c) ^ b = a ^ (b ^ c)
  ~(a ^ b) = ~a ^ b = ~b ^ a
  """

// One of a, b and c.
type Letter = Int where 0 <= it < 3

// An expression whose letters stand for any expressions.
type Form = letter(Letter) | constant(i32) | unary(Operator, Form) | binary(Operator, Form, Form)

const identities: List<List<Form>> = identities_text.lines()
  .map(line => line.split('=').map(text => {
    form_of(parser.parse(text, ["a", "b", "c"]) catch _ { panic("an identity is well formed") })
  }))

fn form_of(formula: Formula) -> Form {
  match (formula.split(), formula.steps[0]) {
    (some((operator, [operand])), _) => :unary(operator, form_of(operand))
    (some((operator, operands)), _) => :binary(operator, form_of(operands[0]), form_of(operands[1]))
    (none, :variable(position)) => :letter(position)
    (none, :constant(value)) => :constant(value)
    (none, :apply(_)) => panic("an operator comes after its operands")
  }
}

// An expression's last operator and the size of its left operand, which together name its block. A
// leaf's shape is 0, unless it's one of the constants that the identities use.
pub type Shape = u16 where it < 1 << 12

pub fn shape_of(operator: Operator, left_size: Size) -> Shape {
  u16(left_size << 4) | u16(Int(operator))
}

pub fn shape_of_leaf(leaf: Step) -> Shape {
  if leaf is :constant(value) and 1 <= value <= 2 { u16(value) } else { 0 }
}

// Every shape of an expression that's smaller than `size` is less than this.
fn shape_count(size: Size) -> Size { size << 4 }

// For each shape, whether a candidate with such a left or right operand can't win.
pub data Losers { lefts: List<Bool>, rights: List<Bool> }

// The candidates of one size that can't win.
pub type Pruning { nothing: Losers, by_block: Map<Shape, Losers> = Map() }

pub fn Pruning.of_nothing(size: Size) -> Pruning {
  flags = List.filled(shape_count(size), false)
  Pruning { nothing: Losers { lefts: flags, rights: flags } }
}

pub fn Pruning.new(language: Language, size: Size) -> Pruning {
  var pruning = Pruning.of_nothing(size)
  for identity in identities {
    forms = identity.filter(form => form.is_in(language))
    for form in forms {
      for sizes in sizes_for(form, size) {
        pattern = form.pattern(sizes) else continue
        if forms.any(other => comes_first(other, form, sizes, language.operators)) {
          pruning.add(pattern)
        }
      }
    }
  }

  pruning
}

pub fn Pruning.losers(self, block: Shape) -> read Losers { @by_block.get(block) else @nothing }

// The candidates in a block that have an operand of one shape, on either side or on both.
type Pattern { block: Shape, operand: Shape, on_left: Bool, on_right: Bool }

fn Pruning.add(edit self, pattern: Pattern) {
  edit losers = @by_block.get_or_insert(pattern.block, @nothing)
  if pattern.on_left { losers.lefts[pattern.operand] = true }
  if pattern.on_right { losers.rights[pattern.operand] = true }
}

// The sizes of what a, b and c stand for.
type Sizes = [Size; 3]

// Returns each way to give the form this size. The letters that it lacks have size 1.
fn sizes_for(form: Form, size: Size) -> List<Sizes> {
  spare = size - form.size([1, 1, 1])
  (has_a, has_b, has_c) = (form.has(0), form.has(1), form.has(2))
  var ways = List<Sizes>()
  for a in 0..=if has_a { spare } else { 0 } {
    for b in 0..=if has_b { spare - a } else { 0 } {
      sizes: Sizes = [a + 1, b + 1, if has_c { spare - a - b + 1 } else { 1 }]
      if form.size(sizes) == size { ways.push(sizes) }
    }
  }

  ways
}

// Whether the search has seen the behavior of `other` by the time that it reaches `form`.
fn comes_first(other: Form, form: Form, sizes: Sizes, operators: [Operator]) -> Bool {
  if other.size(sizes) != form.size(sizes) { return other.size(sizes) < form.size(sizes) }

  // All the arithmetic candidates come before the rest.
  if form.is_arithmetic() and not other.is_arithmetic() { return false }
  other.place(sizes, operators) is some(first)
    and form.place(sizes, operators) is some(second)
    and first < second
}

// A form stands for all the candidates of some shapes only if one operand is a bare letter, or if
// it's unary, and the other operand has nothing that its shape doesn't tell.
fn Form.pattern(self, sizes: Sizes) -> Pattern? {
  match @in_block_order(sizes) {
    :unary(operator, operand) => Pattern {
      block: shape_of(operator, operand.size(sizes)),
      operand: try operand.shape(sizes),
      on_left: true,
      on_right: false,
    }
    :binary(operator, left, right) => {
      on_left = right is :letter(letter) and not left.has(letter)
      on_right = left is :letter(letter) and not right.has(letter)
      if on_left == on_right { return none }
      is_symmetric = operator.commutes and left.size(sizes) == right.size(sizes)
      Pattern {
        block: shape_of(operator, left.size(sizes)),
        operand: try if on_left { left.shape(sizes) } else { right.shape(sizes) },
        on_left: on_left or is_symmetric,
        on_right: on_right or is_symmetric,
      }
    }
    :letter(_) | :constant(_) => none
  }
}

// Returns the form's shape, if the form stands for everything of its size that has that shape.
fn Form.shape(self, sizes: Sizes) -> Shape? {
  match @in_block_order(sizes) {
    :constant(value) if shape_of_leaf(:constant(value)) != 0 => shape_of_leaf(:constant(value))
    :unary(operator, :letter(a)) => shape_of(operator, sizes[a])
    :binary(operator, :letter(a), :letter(b)) if a != b => shape_of(operator, sizes[a])
    else => none
  }
}

// Blocks go by their operators, and then by the sizes of their left operands.
fn Form.place(self, sizes: Sizes, operators: [Operator]) -> (Int, Int)? {
  match @in_block_order(sizes) {
    :unary(operator, left) | :binary(operator, left, _) =>
      (try operators.find(operator), left.size(sizes))
    :letter(_) | :constant(_) => none
  }
}

// A commuting operator's blocks have the larger operand on the left.
fn Form.in_block_order(self, sizes: Sizes) -> Form {
  if self is :binary(operator, left, right)
      and operator.commutes
      and left.size(sizes) < right.size(sizes) {
    return :binary(operator, right, left)
  }

  self
}

fn Form.size(self, sizes: Sizes) -> Size {
  match self {
    :letter(letter) => sizes[letter]
    :constant(_) => 1
    :unary(_, operand) => operand.size(sizes) + 1
    :binary(_, left, right) => left.size(sizes) + right.size(sizes) + 1
  }
}

fn Form.has(self, letter: Letter) -> Bool {
  match self {
    :letter(own) => own == letter
    :constant(_) => false
    :unary(_, operand) => operand.has(letter)
    :binary(_, left, right) => left.has(letter) or right.has(letter)
  }
}

fn Form.is_in(self, language: Language) -> Bool {
  match self {
    :letter(_) => true
    :constant(value) => language.constants.any(constant => constant == value)
    :unary(operator, operand) =>
      operator.is_unary and language.operators.has(operator) and operand.is_in(language)
    :binary(operator, left, right) => not operator.is_unary
      and language.operators.has(operator)
      and left.is_in(language)
      and right.is_in(language)
  }
}

fn Form.is_arithmetic(self) -> Bool {
  match self {
    :letter(_) | :constant(_) => true
    :unary(operator, operand) => operator.is_arithmetic() and operand.is_arithmetic()
    :binary(operator, left, right) =>
      operator.is_arithmetic() and left.is_arithmetic() and right.is_arithmetic()
  }
}
