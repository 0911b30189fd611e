import big { Integer }
import ./example { Example }

const names: List<Text> = ["a", "b", "c"]

fn texts(budget: Size) -> List<Text> {
  list(names, budget).by_length.flat_map(formulas => formulas.map(one => one.text()))
}

test "the usual shapes of a bound are tried" {
  all = texts(10_000)
  for wanted in [
    "0", "b - a", "a + b - 1", "c - a - b", "2 * a - 2", "a * b + c", "(a - 1) * b", "a * b * c",
    "floor(a / 2) + 1", "ceil((a + b) / 2)", "a^2 - b", "max(a, b)", "min(a - 1, 2)",
  ] {
    expect all.has(wanted)
  }
}

test "no formula is tried twice, or with a property twice" {
  all = texts(10_000)
  expect Set.of(all).size == all.size
  expect all.all(text => text.count("b") <= 1)
  for wasteful in ["b + a", "b * a", "a + 0", "a + 1 - 1", "a - b + c", "1 + 1", "max(b, a)"] {
    expect not all.has(wasteful)
  }
}

test "the budget cuts off the longest formulas" {
  all = texts(10_000)
  budget = each(0, 1, 7, 100, all.size - 1, all.size)
  expect texts(budget) == all[..budget]
  expect list(names, budget).is_complete == (budget == all.size)
}

test "roundings and squares don't nest, apart from half of a square" {
  all = texts(10_000)
  expect all.has("floor(a^2 / 2)")
  for nested in ["ceil((a + 2)^2 / 2)", "(floor(a / 2) + 1)^2", "ceil((a + floor(b / 2)) / 2)"] {
    expect not all.has(nested)
  }
}

// Every way to give a, b and c some values on both sides of the constants.
fn grid() -> List<Example> {
  var examples: List<Example> = [Example {}]
  for name in names {
    examples =
      examples.flat_map(example => [-4, -1, 0, 1, 2, 7].map(n => with_value(example, name, n)))
  }

  examples
}

fn with_value(take example: Example, name: Str, n: Int) -> Example {
  example.values[name] = :number(Integer.from_int(n))
  example
}

fn has_idle_property(formula: Formula, examples: [Example]) -> Bool {
  names.any(name => {
    formula.mentions(name)
      and examples.all(one => formula.evaluate(one) == formula.evaluate(with_value(one, name, 0)))
  })
}

// So two inequalities that say the same thing name the same properties, and a counterexample to one
// can't lack a value that the other needs. Five parts have room for only three properties.
test "a formula depends on every property that it names" {
  examples = grid()
  idle = list(names, 10_000).by_length.join([]).filter(one => has_idle_property(one, examples))
  expect idle.map(formula => formula.text()) == []
}

// The model builds the formulas that README.md describes, in every order and grouping.
fn model_formulas(parts: Int) -> List<Formula> {
  if parts == 1 {
    return names.map(name => Formula.property(name)) + [0, 1, 2].map(n => Formula.constant(n))
  }

  var built = model_formulas(parts - 1).flat_map(
    operand => [Unary.half_down, :half_up, :square].map(
      operation => Formula.unary(operation, operand)
    )
  )
  for left_parts in 1..parts - 1 {
    for left in model_formulas(left_parts) {
      for right in model_formulas(parts - 1 - left_parts) {
        built.append(Binary.all.map(operation => Formula.binary(operation, left, right)))
      }
    }
  }

  built.filter(formula => model_allows(formula))
}

// Judges the outermost operation by the rules in NOTES.md, going by the printed text where it can.
fn model_allows(formula: Formula) -> Bool {
  text = formula.text()
  words = text.split_in(ascii_set(" (),^")).filter(word => names.has(word))
  roundings_and_squares = text.count("/") + text.count("^")
  is_nested = formula is :unary(_, _) and roundings_and_squares > 1
  not words.is_empty()
    and Set.of(words).size == words.size
    and text.count("min(") + text.count("max(") == Int(formula is :binary(:least | :greatest, _, _))
    and (not is_nested or formula is :unary(:half_down | :half_up, :unary(:square, :property(_))))
    and constants_in(formula, [:plus, :minus]) <= 1
    and constants_in(formula, [:times]) <= 1
}

// Counts the constants among the terms of a sum, or the factors of a product.
fn constants_in(formula: Formula, operations: [Binary]) -> Int {
  match formula {
    :constant(_) => 1
    :binary(operation, left, right) if operations.has(operation) =>
      constants_in(left, operations) + constants_in(right, operations)
    else => 0
  }
}

fn values_of(formula: Formula, examples: [Example]) -> List<Text> {
  examples.map(one => (formula.evaluate(one) else panic("the grid has every value")).decimal())
}

test "every short formula is tried, in one spelling or another" {
  examples = grid()
  var known = Set.of(list(names, 10_000).by_length.join([]).map(one => values_of(one, examples)))
  var missed = List<Text>()
  for parts in 1..=5 {
    for formula in model_formulas(parts) {
      if has_idle_property(formula, examples) { continue }
      if known.add(values_of(formula, examples)) { missed.push(formula.text()) }
    }
  }

  expect missed == []
}

test "the default budget covers ten properties" {
  expect list("a b c d e f g h i j".words().map(name => "{name}"), 20_000).is_complete
}
