import ./helpers { depth, dim, example_of }

fn value(formula: Formula, values: Str) -> Text? { formula.evaluate(example_of(values))?.decimal() }

test "halves round down and up, below zero too" {
  expect value(:unary(:half_down, dim()), "dim=5") == "2"
  expect value(:unary(:half_up, dim()), "dim=5") == "3"
  expect value(:unary(:half_down, dim()), "dim=-5") == "-3"
  expect value(:unary(:half_up, dim()), "dim=-5") == "-2"
}

test "other quotients round down and up too" {
  (n, divisor, down, up) = each(
    ("7", 3, "2", "3"),
    ("-7", 3, "-3", "-2"),
    ("-6", 3, "-2", "-2"),
    ("-5", 1, "-5", "-5"),
    (
      "-1000000000000000000000000000001",
      1_000_000_000,
      "-1000000000000000000001",
      "-1000000000000000000000",
    ),
  )
  expect value(:unary(:divide_down(divisor), dim()), "dim={n}") == down
  expect value(:unary(:divide_up(divisor), dim()), "dim={n}") == up
}

test "arithmetic is exact beyond 128 bits" {
  expect value(:unary(:square, dim()), "dim=100000000000000000001")
    == "10000000000000000000200000000000000000001"
}

test "a formula has no value if a property is missing, or is a label" {
  expect value(:binary(each(Binary.all), dim(), depth()), each("dim=0", "dim=0 depth=yes")) is none
}

test "formulas are written with the parentheses that they need" {
  gap = Formula.binary(:minus, dim(), depth())
  expect Formula.binary(:minus, gap, gap).text() == "dim - depth - (dim - depth)"
  expect Formula.binary(:times, :constant(2), gap).text() == "2 * (dim - depth)"
  expect Formula.unary(:square, gap).text() == "(dim - depth)^2"
  expect Formula.unary(:half_up, gap).text() == "ceil((dim - depth) / 2)"
  expect Formula.unary(:divide_down(3), gap).text() == "floor((dim - depth) / 3)"
  expect Formula.unary(:divide_up(1), dim()).text() == "ceil(dim / 1)"
  expect Formula.binary(:least, gap, :unary(:square, dim())).text() == "min(dim - depth, dim^2)"
}
