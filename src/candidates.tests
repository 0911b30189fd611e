import big { Integer }
import ./example { Example }

const names: List<Text> = ["a", "b", "c"]

fn texts(budget: Size) -> List<Text> {
  list(names, budget).by_length.flat_map(formulas => formulas.map(one => one.text()))
}

test "the usual shapes of a bound are tried" {
  all = texts(10_000)
  for wanted in [
    "0", "b - a", "a + b - 1", "c - a - b", "2 * a - 2", "a * b + c", "(a - 1) * b", "a * b * c",
    "floor(a / 2) + 1", "ceil((a + b) / 2)", "a^2 - b", "max(a, b)", "min(a - 1, 2)",
  ] {
    expect all.has(wanted)
  }
}

test "no formula is tried twice, or with a property twice" {
  all = texts(10_000)
  expect Set.of(all).size == all.size
  expect all.all(text => text.count("b") <= 1)
  for wasteful in ["b + a", "b * a", "a + 0", "a + 1 - 1", "a - b + c", "1 + 1", "max(b, a)"] {
    expect not all.has(wasteful)
  }
}

test "the budget cuts off the longest formulas" {
  all = texts(10_000)
  budget = each(0, 1, 7, 100, all.size - 1, all.size)
  expect texts(budget) == all[..budget]
  expect list(names, budget).is_complete == (budget == all.size)
}

test "roundings and squares don't nest, apart from half of a square" {
  all = texts(10_000)
  expect all.has("floor(a^2 / 2)")
  for nested in ["ceil((a + 2)^2 / 2)", "(floor(a / 2) + 1)^2", "ceil((a + floor(b / 2)) / 2)"] {
    expect not all.has(nested)
  }
}

// Every way to give a, b and c some values on both sides of the constants.
fn grid() -> List<Example> {
  var examples: List<Example> = [Example {}]
  for name in names {
    examples =
      examples.flat_map(example => [-4, -1, 0, 1, 2, 7].map(n => with_value(example, name, n)))
  }

  examples
}

fn with_value(take example: Example, name: Str, n: Int) -> Example {
  example.values[name] = :number(Integer.from_int(n))
  example
}

fn depends_on(formula: Formula, name: Str, examples: [Example]) -> Bool {
  examples.any(one => formula.evaluate(one) != formula.evaluate(with_value(one, name, 0)))
}

// So two inequalities that say the same thing name the same properties, and a counterexample to one
// can't lack a value that the other needs. Five parts have room for only three properties.
test "a formula depends on every property that it names" {
  examples = grid()
  idle = list(names, 10_000).by_length.join([]).filter(formula => {
    names.any(name => formula.mentions(name) and not depends_on(formula, name, examples))
  })

  expect idle.map(formula => formula.text()) == []
}
