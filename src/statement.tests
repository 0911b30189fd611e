import ./helpers { depth_at_least_dim, depth_at_most_dim, example_of }

test "an example is strict, equal or a counterexample" {
  expect depth_at_most_dim().verdict(example_of("depth=1 dim=2")) == :strict
  expect depth_at_most_dim().verdict(example_of("depth=2 dim=2")) == :equal
  expect depth_at_most_dim().verdict(example_of("depth=-1 dim=-2")) == :broken
  expect depth_at_least_dim().verdict(example_of("depth=1 dim=2")) == :broken
}

test "a difference of one is noticed between huge numbers" {
  huge = "1" + "0".repeat(60)
  expect depth_at_most_dim().verdict(example_of("depth={huge}1 dim={huge}0")) == :broken
}

test "a missing number counts neither way" {
  expect depth_at_most_dim().verdict(example_of(each("depth=9", "dim=-1", ""))) == :does_not_apply
}

test "a missing label is neither yes nor no" {
  statement = Statement {
    ..depth_at_least_dim(),
    conditions: [Condition { label: "cm", answer: each(true, false) }],
  }

  expect statement.verdict(example_of("depth=1 dim=2")) == :does_not_apply
}

test "every condition has to be met" {
  statement = Statement {
    ..depth_at_least_dim(),
    conditions: [
      Condition { label: "cm", answer: true },
      Condition { label: "odd", answer: false },
    ],
  }

  expect statement.text() == "depth >= dim if cm and not odd"
  expect statement.verdict(example_of("depth=1 dim=2 cm=yes odd=no")) == :broken
  expect statement.verdict(example_of("depth=1 dim=2 cm=yes odd=yes")) == :does_not_apply
}
