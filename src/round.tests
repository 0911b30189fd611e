import big { Integer }
import ./example { Value }
import ./formula { Formula }
import ./helpers { depth_at_least_dim, rows_of }
import ./rows { Row, Rows }
import ./statement { Direction }

test "a conjecture that has just fallen is rescued, even if an identity is as sharp" {
  var collection = Collection.new()
  collection.add(rows_of("A: depth=5 dim=5 grade=5 cm=yes"))
  expect collection.propose(depth_at_least_dim())
  expect collection.propose(Statement { ..depth_at_least_dim(), bound: :property("grade") })
  before = collection
  collection.add(rows_of("B: depth=3 dim=9 grade=3 cm=no"))
  _ = conjecture(edit collection, before, 0)
  expect collection.standing().map(one => one.text()) == ["depth >= grade", "depth >= dim if cm"]
}

// The model keeps plain Ints, with 1 and 0 for a label, and has its own arithmetic.
type Facts = Map<Text, Int>

fn model_value(formula: Formula, facts: Facts) -> Int? {
  match formula {
    :property(name) => facts.get(name)
    :constant(n) => n
    :unary(operation, operand) => {
      n = try model_value(operand, facts)
      match operation {
        :half_down => n >> 1
        :half_up => -(-n >> 1)
        :square => n * n
      }
    }
    :binary(operation, left, right) => {
      a = try model_value(left, facts)
      b = try model_value(right, facts)
      match operation {
        :plus => a + b
        :minus => a - b
        :times => a * b
        :least => min(a, b)
        :greatest => max(a, b)
      }
    }
  }
}

fn model_slack(statement: Statement, facts: Facts) -> Int? {
  for condition in statement.conditions {
    if ((try facts.get(condition.label)) == 1) != condition.answer { return none }
  }

  gap = (try model_value(statement.bound, facts)) - (try facts.get(statement.target))
  if statement.direction is :at_most { gap } else { -gap }
}

fn model_breaks(statement: Statement, facts: Facts) -> Bool {
  model_slack(statement, facts) is some(slack) and slack < 0
}

// Returns 1 if the statement bounds the property from above, -1 if from below, and otherwise 0.
fn model_sign(statement: Statement, property: Str) -> Int {
  sign = Int(statement.target == property) - model_coefficient(statement.bound, property)
  if statement.direction is :at_most { sign } else { -sign }
}

fn model_coefficient(formula: Formula, property: Str) -> Int {
  match formula {
    :property(name) => Int(name == property)
    :binary(:plus, a, b) => model_coefficient(a, property) + model_coefficient(b, property)
    :binary(:minus, a, b) => model_coefficient(a, property) - model_coefficient(b, property)
    else => 0
  }
}

fn model_is_sharper(statement: Statement, rivals: [Statement], model: Map<Text, Facts>) -> Bool {
  model.any((_, facts) => {
    slack = model_slack(statement, facts) else return false
    not rivals.any(rival => model_slack(rival, facts) is some(other) and other <= slack)
  })
}

type Name = p | q | r | s
type Small = Int where -3 <= it <= 6
data Step { name: Name, a: Small?, b: Small?, c: Small?, x: Bool?, y: Bool?, corrects: Bool }

// Takes the step in both the collection and the model. An addition only fills gaps.
fn take_step(edit collection: Collection, edit model: Map<Text, Facts>, step: Step) {
  corrects = step.corrects and model.has(step.name.name)
  edit facts = model.get_or_insert(step.name.name, Facts())
  cells: List<(Str, Int?)> = [
    ("a", step.a),
    ("b", step.b),
    ("c", step.c),
    ("x", step.x.map(yes => Int(yes))),
    ("y", step.y.map(yes => Int(yes))),
  ]

  var row = Row()
  for (column, cell) in cells {
    if facts.has(column) and not corrects { continue }
    if cell is some(n) { facts[column] = n } else { facts.swap_remove(column) }
    row[column] = cell.map(n => {
      if column is "x" | "y" { Value.label(n == 1) } else { Value.number(Integer.from_int(n)) }
    })
  }

  var rows = Rows()
  rows[step.name.name] = row
  if corrects { collection.correct(rows) } else { collection.add(rows) }
}

type Steps = List<Step> where it.size <= 12

test "every run keeps the rules, as a plain model judges them" (steps: Steps, budget: u8) {
  var collection = Collection.new(), model = Map<Text, Facts>()
  for step in steps {
    before = collection
    take_step(edit collection, edit model, step)
    first_found = collection.conjectures.size + first_rescues(collection, before).size
    expect conjecture(edit collection, before, budget).tried <= budget

    for now in collection.conjectures {
      if now.counterexample is some(name) {
        expect model_breaks(now.statement, model[name])
      } else {
        expect not model.any((_, facts) => model_breaks(now.statement, facts))
      }
    }

    for at, was in before.conjectures {
      if was.counterexample is some(name) and model_breaks(was.statement, model[name]) {
        expect collection.conjectures[at] == was
      }
    }

    for at in first_found..collection.conjectures.size {
      found = collection.conjectures[at].statement
      earlier =
        collection.conjectures[..at].filter(one => one.is_standing()).map(one => one.statement)
      expect ["a", "b", "c"].any(property => {
        sign = model_sign(found, property)
        rivals = earlier.filter(rival => model_sign(rival, property) == sign)
        sign != 0 and model_is_sharper(found, rivals, model)
      })
    }

    expect_nothing_missed(collection, model, budget)
    settled = collection
    _ = conjecture(edit collection, settled, budget)
    expect collection == settled
  }
}

// No formula within the budget both fits, and is sharper somewhere than all that stands.
fn expect_nothing_missed(collection: Collection, model: Map<Text, Facts>, budget: Size) {
  properties = properties_of(collection.examples)
  formulas = candidates.list(properties, budget).by_length.join([])
  for target in properties {
    for direction in Direction.all {
      sign = if direction is :at_most { 1 } else { -1 }
      rivals = collection.standing().filter(rival => model_sign(rival, target) == sign)
      for bound in formulas {
        if bound.mentions(target) { continue }
        if direction is :at_most and bound is :binary(:least, _, _) { continue }
        if direction is :at_least and bound is :binary(:greatest, _, _) { continue }
        statement = Statement { target, direction, bound }
        if model.any((_, facts) => model_breaks(statement, facts)) { continue }
        expect not model_is_sharper(statement, rivals, model)
      }
    }
  }
}
