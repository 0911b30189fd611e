fn texts(budget: Size) -> List<Text> {
  list(["a", "b", "c"], budget).by_length.flat_map(formulas => formulas.map(one => one.text()))
}

test "the usual shapes of a bound are tried" {
  all = texts(10_000)
  for wanted in [
    "0", "b - a", "a + b - 1", "c - a - b", "2 * a - 2", "a * b + c", "(a - 1) * b", "a * b * c",
    "floor(a / 2) + 1", "ceil((a + b) / 2)", "a^2 - b", "max(a, b)", "min(a - 1, 2)",
  ] {
    expect all.has(wanted)
  }
}

test "no formula is tried twice, or with a property twice" {
  all = texts(10_000)
  expect Set.of(all).size == all.size
  expect all.all(text => text.count("b") <= 1)
  for wasteful in ["b + a", "b * a", "a + 0", "a + 1 - 1", "a - b + c", "1 + 1", "max(b, a)"] {
    expect not all.has(wasteful)
  }
}

test "the budget cuts off the longest formulas" {
  all = texts(10_000)
  budget = each(0, 1, 7, 100, all.size - 1, all.size)
  expect texts(budget) == all[..budget]
  expect list(["a", "b", "c"], budget).is_complete == (budget == all.size)
}

test "roundings and squares don't nest, apart from half of a square" {
  all = texts(10_000)
  expect all.has("floor(a^2 / 2)")
  for nested in ["ceil((a + 2)^2 / 2)", "(floor(a / 2) + 1)^2", "ceil((a + floor(b / 2)) / 2)"] {
    expect not all.has(nested)
  }
}
