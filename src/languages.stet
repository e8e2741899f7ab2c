// What a bank is built from: its sample inputs, and the pieces that its expressions may use.
must only panic explicitly

import system
import ./expressions { Expression }
import ./formulas { Formula, Sample, Step }
import ./operators { Operator }
import ./parser

pub type Constant = i32 where it >= 0

pub data Language {
  names: List<Text>,
  samples: List<Sample>,
  constants: List<Constant>,
  operators: List<Operator>,
} where names.size > 0, samples.size > 0, every sample in samples { sample.size == names.size }

// The expression only uses this language's variables, constants and operators.
pub spec fn Language.has(self, expression: Expression) -> Bool {
  match expression {
    :variable(position) => position < @names.size
    :constant(number) => any constant in @constants { constant == number }
    :unary(operator, operand) => operator.is_unary and @operators.has(operator) and @has(operand)
    :binary(operator, left, right) =>
      not operator.is_unary and @operators.has(operator) and @has(left) and @has(right)
  }
}

pub fn Language.can_write(self, formula: Formula) -> Bool {
  claim result == @has(formula.expression)

  proof has_every_step(self, formula.expression)
  formula.steps.all(step => @has_step(step))
}

fn Language.has_step(self, step: Step) -> Bool {
  match step {
    :variable(position) => position < @names.size
    :constant(number) => @constants.any(constant => constant == number)
    :apply(operator) => @operators.has(operator)
  }
}

proof fn has_every_step(language: Language, whole: Expression) {
  require whole.is_well_formed()
  claim language.has(whole) == every step in whole.steps() { language.has_step(step) }
}

pub proof fn has_every_part(language: Language, whole: Expression) {
  require language.has(whole)
  claim every part in whole.parts() { language.has(part) }
}

// The expression is in the language, has this size, and has a result on every sample.
pub spec fn is_usable(expression: Expression, size: Int, language: Language) -> Bool {
  language.has(expression)
    and expression.size() == size
    and expression.has_behavior(language.samples)
}

pub proof fn operands_are_usable(expression: Expression, language: Language) {
  require is_usable(expression, expression.size(), language)
  claim if expression is :unary(_, operand) { is_usable(operand, operand.size(), language) }
  claim if expression is :binary(_, left, right) {
    is_usable(left, left.size(), language) and is_usable(right, right.size(), language)
  }
}

// No expression in this language that's smaller than `size` gives the outputs.
pub spec fn Language.has_nothing_below(self, size: Int, outputs: [i32]) -> Bool {
  every other: Expression {
    if @has(other) and other.size() < size { not other.gives(@samples, outputs) }
  }
}

// Something that the user wrote can't be used.
pub data Invalid { message: Text }

pub Invalid is Shown {
  fn text(self) -> LogLine { system.unquoted_line(@message) }
}

const separators = ascii_set(", \t\r\n")

// `samples_text` has a line of variable names, and then a line of their values for each sample.
pub fn Language.parse(samples_text: Str, constants_text: Str, operators_text: Str) -> Language {
  var names = List<Text>(), samples = List<Sample>()
  for index, line in samples_text.trim_prefix("\u{feff}").lines() {
    content = line.cut('#').0
    if words(content).is_empty() { continue }
    {
      if names.is_empty() {
        names = parse_names(content)
      } else {
        samples.push(parse_values(content, names.size))
      }
    } catch problem {
      fail Invalid { message: "line {index + 1} of the samples: {problem.message}" }
    }
  }

  if samples.is_empty() {
    fail Invalid { message: "the samples need a line of names and at least one line of values" }
  }

  Language {
    names,
    samples,
    constants: parse_constants(constants_text),
    operators: parse_operators(operators_text),
  }
}

// Whether each name in an expression's text would mean one variable, as `parse` makes sure.
pub fn Language.has_clear_names(self) -> Bool {
  @names.all(name => parser.is_name(name)) and Set.of(@names).size == @names.size
}

// Reads exactly `count` numbers.
pub fn parse_values(text: Str, count: Size) -> List<i32> {
  claim if succeeds { result.size == count }

  values = words(text).map(word => parse_value(word))
  if values.size != count {
    fail Invalid { message: "expected {count.with_noun("value", "values")}, but got {values.size}" }
  }

  values
}

// The expressions of size 1 are the leaves: first the variables, and then the constants.
pub fn Language.leaf_count(self) -> Size { @names.size + @constants.size }

pub spec fn Language.leaf_expression(self, position: Int) -> Expression {
  if 0 <= position < @names.size {
    :variable(position)
  } else {
    :constant(@constants.get(position - @names.size) else 0)
  }
}

pub fn Language.leaf(self, position: Size) -> Formula {
  require position < @leaf_count()
  claim @has(result.expression) and result.expression.size() == 1
  claim result.expression == @leaf_expression(position)

  if position < @names.size { return Formula.variable(position) }
  Formula.constant(@constants[position - @names.size])
}

// Such as "x = 3, y = 5".
pub fn Language.describe_sample(self, sample: [i32]) -> Text {
  require sample.size == @names.size

  List.filled_by(@names.size, i => "{@names[i]} = {sample[i]}").join(", ")
}

pub fn words(text: Str) -> List<Str> {
  text.split_in(separators).filter(word => not word.is_empty())
}

fn parse_names(text: Str) -> List<Text> {
  var names = Set<Text>()
  for word in words(text) {
    if not parser.is_name(word) {
      fail Invalid { message: "{word} can't be a variable's name" }
    }

    if names.has(word) { fail Invalid { message: "{word} is named twice" } }
    names.add(word)
  }

  names.keys()
}

pub fn parse_value(word: Str) -> i32 {
  if word.to_int() is some(number) and i32.of(number) is some(value) { return value }
  fail Invalid { message: "{word} isn't a 32-bit integer" }
}

fn parse_constants(text: Str) -> List<Constant> {
  var constants = Set<Constant>()
  for word in words(text) {
    value = parser.parse_constant(word)
      else fail Invalid { message: "the constant {word} isn't from 0 to {i32.max_value()}" }
    constants.add(value)
  }

  constants.keys()
}

fn parse_operators(text: Str) -> List<Operator> {
  var operators = List<Operator>()
  for word in words(text) {
    operator = Operator.all.first_where(known => known.word == word)
      else fail Invalid { message: "{word} isn't one of the operators: {list_of(Operator.all)}" }
    operators.push_unique(operator)
  }

  operators
}

pub fn list_of(operators: [Operator]) -> Text { operators.map(operator => operator.word).join(" ") }
