import ./helpers { depth_at_least_dim, examples_of }

fn rescues_in(text: Str, labels: [Str] = []) -> List<Text> {
  examples = examples_of(text)
  conditions = labels.map(label => Condition { label, answer: true })
  broken = Statement { ..depth_at_least_dim(), conditions }
  rescues(broken, conditions_of(examples), examples).map(one => one.text())
}

test "the condition that keeps the most examples comes first" {
  expect rescues_in(
    "A: depth=1 dim=1 cm=yes odd=no; B: depth=2 dim=2 odd=no; C: depth=0 dim=1 cm=no odd=yes"
  ) == ["depth >= dim if not odd", "depth >= dim if cm"]
}

test "a condition has to shut out every counterexample, and keep some example" {
  expect rescues_in("A: depth=1 dim=1 cm=yes; B: depth=0 dim=1 cm=no; C: depth=0 dim=1 cm=yes")
    == []
  expect rescues_in("A: depth=1 dim=1; B: depth=0 dim=1 cm=no") == []
}

test "a missing label neither makes a rescue nor prevents one" {
  unexplained = "A: depth=1 dim=1 cm=yes; B: depth=0 dim=1"
  expect rescues_in(unexplained) == []
  expect rescues_in(unexplained + "; C: depth=0 dim=2 cm=no") == ["depth >= dim if cm"]
}

test "a statement can gain a second condition, but not a third" {
  examples = "A: depth=1 dim=1 cm=yes x=yes y=yes; B: depth=0 dim=1 cm=no x=yes y=yes"
  expect rescues_in(examples, ["x"]) == ["depth >= dim if cm and x"]
  expect rescues_in(examples, ["x", "y"]) == []
}
