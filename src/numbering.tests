type Few = Int where 0 <= it <= 3
type Counts = List<Few> where 1 <= it.size <= 7

test "every recipe of a size has one code, which gives it back" (counts: Counts) {
  var spans = List<Span>(), size_of = List<Int>()
  for index, count in counts {
    spans.push(Span { start: size_of.size, end: size_of.size + count })
    size_of.grow_by(count, index + 1)
  }

  size = counts.size + 1
  operators: List<Operator> = [:subtract, :negate, :add]
  var expected = Set<Recipe>()
  for left, left_size in size_of {
    if left_size + 1 == size { expected.add(Recipe { operator: :negate, left, right: 0 }) }
    for right, right_size in size_of {
      if left_size + right_size + 1 != size { continue }
      expected.add(Recipe { operator: :subtract, left, right })
      if left_size >= right_size { expected.add(Recipe { operator: :add, left, right }) }
    }
  }

  numbering = Numbering.new(operators, spans)
  expect numbering.count == expected.size and numbering.recipe(numbering.count) is none
  var seen = Set<Recipe>()
  for code in 0..numbering.count {
    expect numbering.recipe(code) is some(recipe) and expected.has(recipe) and not seen.has(recipe)
    seen.add(numbering.recipe(code) else panic("it was just found"))
  }

  outline = Outline.new(operators, spans)
  expect outline.count == numbering.count
  for code in 0..=numbering.count {
    expect outline.recipe(operators, spans, code) == numbering.recipe(code)
  }
}

test "more codes than a bank can hold are refused" {
  spans = [Span { start: 0, end: max_entries }, Span { start: max_entries, end: max_entries }]
  expect Numbering.new([:add], spans) fails TooLarge {}
  expect Outline.new([:add], spans) fails TooLarge {}
}
