import ./helpers { depth, depth_at_most_dim, dim, examples_of }

fn depth_at_most(take bound: Formula) -> Statement { Statement { ..depth_at_most_dim(), bound } }

test "a bound improves on others only if it's strictly sharper somewhere" {
  examples = examples_of("A: depth=1 dim=1; B: depth=2 dim=4")
  var frontier = Frontier.new(examples)
  expect frontier.is_improved_by(depth_at_most_dim())
  frontier.record(depth_at_most_dim())
  expect frontier.is_improved_by(depth_at_most(:constant(3)))
  expect not frontier.is_improved_by(depth_at_most(:constant(4)))
  expect not frontier.beats_everywhere(depth_at_most(:constant(4)))
  expect frontier.beats_everywhere(depth_at_most(:constant(5)))
}

test "a bound counts only where it applies" {
  examples = examples_of("A: depth=1 dim=1; B: depth=2")
  var frontier = Frontier.new(examples)
  expect not frontier.is_improved_by(depth_at_most(:property("n")))
  frontier.record(depth_at_most_dim())
  expect frontier.is_improved_by(depth_at_most(:constant(99)))
  expect not frontier.beats_everywhere(depth_at_most(:constant(99)))
}

test "a rearranged inequality is nothing new" {
  examples = examples_of("A: depth=1 dim=2 n=5; B: depth=2 dim=2 n=4")
  n = Formula.property("n")
  forms = [
    depth_at_most(:binary(:minus, n, dim())),
    Statement { target: "dim", direction: :at_most, bound: :binary(:minus, n, depth()) },
    Statement { target: "n", direction: :at_least, bound: :binary(:plus, depth(), dim()) },
  ]

  var frontier = Frontier.new(examples)
  frontier.record(forms[each(0..3)])
  expect forms.all(form => not frontier.is_improved_by(form))
  expect forms.all(form => not frontier.beats_everywhere(form))
}

test "a bound isn't beaten while it's the sharpest for one of its properties" {
  examples = examples_of("A: depth=2 dim=3")
  var frontier = Frontier.new(examples)
  frontier.record(depth_at_most_dim())
  frontier.record(depth_at_most(:constant(2)))
  expect not frontier.beats_everywhere(depth_at_most_dim())
}
