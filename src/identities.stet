// Rules out candidates by algebra, before they're evaluated.
//
// Suppose that an identity turns a candidate into an expression that's smaller, or that has the
// same size and belongs to an earlier block. Then an entry or an earlier candidate has its
// behavior, so it can't win. That's decided from shapes and sizes alone, for all the entries of a
// shape at once.
import ./formulas { Formula, Step }
import ./languages { Language }
import ./operators { Operator }
import ./parser

// The forms on each line give the same results for all 32-bit values, and have no result for the
// same values. Beware of division, where -(a / b) and -a / b differ for the least integer.
const identities = """
  (a + b) + c = (a + c) + b = a + (b + c)
  (a - b) + c = (c - b) + a = (a + c) - b = a - (b - c) = c - (b - a)
  (a - b) - c = (a - c) - b = a - (b + c)
  -a + b = b - a = -(a - b)
  a - -b = a + b
  -(a + b) = -a - b = -b - a
  ~(a + b) = ~a - b = ~b - a
  ~(a - b) = ~a + b
  a - ~b = b - ~a
  -(-a) = ~(~a) = a * 1 = a / 1 = a
  -(~a) = a + 1
  ~(-a) = a - 1
  (a * b) * c = (a * c) * b = a * (b * c)
  -(a * b) = -a * b = -b * a
  (a * b) << c = (a << c) * b = (b << c) * a
  -(a << b) = -a << b
  (a << b) << c = (a << c) << b
  a << 1 = a * 2
  a % 1 = 1 - 1
  a % -b = a % b
  (a >> b) >> c = (a >> c) >> b
  ~(a >> b) = ~a >> b
  (a & b) & c = (a & c) & b = a & (b & c)
  (a | b) | c = (a | c) | b = a | (b | c)
  (a ^ b) ^ c = (a ^ c) ^ b = a ^ (b ^ c)
  ~(a ^ b) = ~a ^ b = ~b ^ a
  """

fn all_forms() -> List<List<Formula>> {
  identities.lines().map(line => line.split('=').map(text => {
    parser.parse(text, ["a", "b", "c"]) catch _ { panic("an identity is well formed") }
  }))
}

// An expression's last operator and the size of its left operand, which together name its block. A
// leaf's shape is 0, unless it's one of the constants that the identities use.
pub type Shape = u16 where it < 1 << 12

pub fn shape_of(operator: Operator, left_size: Size) -> Shape {
  u16(left_size << 4) | u16(Int(operator))
}

pub fn shape_of_leaf(leaf: Step) -> Shape {
  if leaf is :constant(value) and 1 <= value <= 2 { u16(value) } else { 0 }
}

// Every shape of an expression that's smaller than `size` is less than this.
fn shape_count(size: Size) -> Size { size << 4 }

// For each shape, whether a candidate with such a left or right operand can't win.
pub data Losers { lefts: List<Bool>, rights: List<Bool> }

// The candidates of one size that can't win.
pub type Pruning { nothing: Losers, by_block: Map<Shape, Losers> = Map() }

pub fn Pruning.of_nothing(size: Size) -> Pruning {
  flags = List.filled(shape_count(size), false)
  Pruning { nothing: Losers { lefts: flags, rights: flags } }
}

pub fn Pruning.new(language: Language, size: Size) -> Pruning {
  var pruning = Pruning.of_nothing(size)
  for identity in all_forms() {
    forms = identity.filter(form => is_in(language, form))
    for form in forms {
      for sizes in sizes_for(form, size) {
        if forms.any(other => comes_first(other, form, sizes, language.operators)) {
          pruning.add(outline_of(form, sizes))
        }
      }
    }
  }

  pruning
}

pub fn Pruning.losers(self, block: Shape) -> read Losers { @by_block.get(block) else @nothing }

// A form stands for all the candidates of some shapes only if one operand is a bare variable, or if
// it's unary, and the other operand has nothing that its shape doesn't tell.
fn Pruning.add(edit self, form: Outline) {
  operator = form.operator else return
  on_left = form.left.is_all_of_shape and (operator.is_unary or form.right.is_variable)
  on_right = form.right.is_all_of_shape and form.left.is_variable
  if not on_left and not on_right { return }

  shape = if on_left { form.left.shape } else { form.right.shape }
  is_symmetric = operator.commutes and form.left.size == form.right.size
  edit losers = @by_block.get_or_insert(shape_of(operator, form.left.size), @nothing)
  if on_left or is_symmetric { losers.lefts[shape] = true }
  if on_right or is_symmetric { losers.rights[shape] = true }
}

fn is_in(language: Language, form: Formula) -> Bool {
  form.steps.all(step => match step {
    :variable(_) => true
    :constant(value) => language.constants.any(constant => constant == value)
    :apply(operator) => language.operators.has(operator)
  })
}

// The sizes of what a, b and c stand for.
type Sizes = [Size; 3]

// Returns each way to give the form this size. The variables that it lacks have size 0.
fn sizes_for(form: Formula, size: Size) -> List<Sizes> {
  variable_count = form.steps.count(step => step is :variable(_))
  total = size - (form.size() - variable_count)
  var ways = List<Sizes>()
  for a in 1..=total {
    if variable_count == 1 and a == total { ways.push([a, 0, 0]) }
    if variable_count == 2 and a < total { ways.push([a, total - a, 0]) }
    if variable_count == 3 {
      for b in 1..total - a { ways.push([a, b, total - a - b]) }
    }
  }

  ways
}

// Whether the search has seen the behavior of `other` by the time that it reaches `form`.
fn comes_first(other: Formula, form: Formula, sizes: Sizes, operators: [Operator]) -> Bool {
  (first, second) = (outline_of(other, sizes), outline_of(form, sizes))
  if first.size != second.size { return first.size < second.size }

  // All the arithmetic candidates come before the rest.
  if is_arithmetic(form) and not is_arithmetic(other) { return false }
  first.place(operators) < second.place(operators)
}

fn is_arithmetic(form: Formula) -> Bool {
  not form.steps.any(step => step is :apply(operator) and not operator.is_arithmetic())
}

// A form's top level, with the operands of a commuting operator in the order that blocks have them.
type Outline { size: Size, operator: Operator?, left: Operand, right: Operand }

type Operand {
  size: Size = 0,
  shape: Shape = 0,
  is_variable: Bool = false,
  is_all_of_shape: Bool = false,
}

fn Outline.place(self, operators: [Operator]) -> (Int, Int) {
  (operators.find_where(operator => operator == @operator) else -1, @left.size)
}

fn outline_of(form: Formula, sizes: Sizes) -> Outline {
  var stack = List<Operand>()
  var outline = Outline { size: 0, operator: none, left: Operand {}, right: Operand {} }
  for step in form.steps {
    operand = match step {
      :variable(position) => Operand { size: sizes[position], is_variable: true }
      :constant(_) => Operand { size: 1, shape: shape_of_leaf(step), is_all_of_shape: true }
      :apply(operator) => {
        var right = if operator.is_unary { Operand {} } else { pop_operand(edit stack) }
        var left = pop_operand(edit stack)
        if operator.commutes and left.size < right.size { swap(edit left, edit right) }
        (outline.operator, outline.left, outline.right) = (operator, left, right)
        Operand {
          size: left.size + right.size + 1,
          shape: shape_of(operator, left.size),
          is_all_of_shape: left.is_variable and (operator.is_unary or right.is_variable),
        }
      }
    }

    outline.size = operand.size
    stack.push(operand)
  }

  outline
}

fn pop_operand(edit stack: List<Operand>) -> Operand {
  stack.pop() else panic("an operator comes after its operands")
}
