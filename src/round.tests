import big { Integer }
import random
import ./collection { Miscomputed }
import ./example { Value }
import ./formula { Formula }
import ./helpers { depth_at_least_dim, rows_of }
import ./notation
import ./rows { Row, Rows }
import ./statement { Direction }

test "a conjecture that has just fallen is rescued, even if an identity is as sharp" {
  var collection = Collection.new()
  collection.add(rows_of("A: depth=5 dim=5 grade=5 cm=yes"))
  expect collection.propose(depth_at_least_dim())
  expect collection.propose(Statement { ..depth_at_least_dim(), bound: :property("grade") })
  before = collection
  collection.add(rows_of("B: depth=3 dim=9 grade=3 cm=no"))
  _ = conjecture(edit collection, before, 0)
  expect collection.unrefuted().map(one => one.text()) == ["depth >= grade", "depth >= dim if cm"]
}

// The model keeps plain Ints, with 1 and 0 for a label, and has its own arithmetic.
type Facts = Map<Text, Int>

fn model_value(formula: Formula, facts: Facts) -> Int? {
  match formula {
    :property(name) => facts.get(name)
    :constant(n) => n
    :unary(operation, operand) => {
      n = try model_value(operand, facts)
      match operation {
        :half_down => n >> 1
        :half_up => -(-n >> 1)
        :square => n * n
        :divide_down(divisor) => n / divisor - Int(n % divisor < 0)
        :divide_up(divisor) => n / divisor + Int(n % divisor > 0)
      }
    }
    :binary(operation, left, right) => {
      a = try model_value(left, facts)
      b = try model_value(right, facts)
      match operation {
        :plus => a + b
        :minus => a - b
        :times => a * b
        :least => min(a, b)
        :greatest => max(a, b)
      }
    }
  }
}

fn model_slack(statement: Statement, facts: Facts) -> Int? {
  for condition in statement.conditions {
    if ((try facts.get(condition.label)) == 1) != condition.answer { return none }
  }

  gap = (try model_value(statement.bound, facts)) - (try facts.get(statement.target))
  if statement.direction is :at_most { gap } else { -gap }
}

fn model_breaks(statement: Statement, facts: Facts) -> Bool {
  model_slack(statement, facts) is some(slack) and slack < 0
}

// Returns 1 if the statement bounds the property from above, -1 if from below, and otherwise 0.
fn model_sign(statement: Statement, property: Str) -> Int {
  sign = Int(statement.target == property) - model_coefficient(statement.bound, property)
  if statement.direction is :at_most { sign } else { -sign }
}

fn model_coefficient(formula: Formula, property: Str) -> Int {
  match formula {
    :property(name) => Int(name == property)
    :binary(:plus, a, b) => model_coefficient(a, property) + model_coefficient(b, property)
    :binary(:minus, a, b) => model_coefficient(a, property) - model_coefficient(b, property)
    else => 0
  }
}

fn model_is_sharper(statement: Statement, rivals: [Statement], model: Map<Text, Facts>) -> Bool {
  model.any((_, facts) => {
    slack = model_slack(statement, facts) else return false
    not rivals.any(rival => model_slack(rival, facts) is some(other) and other <= slack)
  })
}

// Takes the cells into the model, and returns them as a row. An addition only fills gaps, and a
// correction only names columns that have a value.
fn row_for(edit model: Map<Text, Facts>, name: Str, cells: [(Str, Int?)], corrects: Bool) -> Row {
  allowed = cells.filter(((column, _)) => not corrects or model.any((_, one) => one.has(column)))
  edit facts = model.get_or_insert(name, Facts())
  var row = Row()
  for (column, cell) in allowed {
    if facts.has(column) and not corrects { continue }
    if cell is some(n) { facts[column] = n } else { facts.swap_remove(column) }
    row[column] = cell.map(n => {
      if column is "x" | "y" { Value.label(n == 1) } else { Value.number(Integer.from_int(n)) }
    })
  }

  row
}

type Name = p | q | r | s
type Small = Int where -3 <= it <= 6
data Step { name: Name, a: Small?, b: Small?, c: Small?, x: Bool?, y: Bool?, corrects: Bool }
type Steps = List<Step> where it.size <= 12

fn Step.cells(self) -> List<(Str, Int?)> {
  [("a", @a), ("b", @b), ("c", @c), ("x", @x.map(yes => Int(yes))), ("y", @y.map(yes => Int(yes)))]
}

test "every run keeps the rules, as a plain model judges them" (steps: Steps, budget: u8) {
  var collection = Collection.new(), model = Map<Text, Facts>()
  for step in steps {
    corrects = step.corrects and model.has(step.name.name)
    var rows = Rows()
    rows[step.name.name] = row_for(edit model, step.name.name, step.cells(), corrects)
    before = collection
    if corrects { collection.correct(rows) } else { collection.add(rows) }
    check_round(edit collection, before, model, budget, without: [])
  }
}

// The search can find some of these too.
const hunches: List<Str> = [
  "a <= b",
  "a <= b if x",
  "c >= a + (b - 9)",
  "c <= (2 * a) * b",
  "b >= floor((a - c) / 3) if not y",
  "a <= min(b^2, ceil(c / 4) + 5)",
  "b >= -3 if y and x",
]

type Action = enter(Step) | state(u8) | proved(u8) | reopen(u8) | remove(Name)
type Actions = List<Action> where it.size <= 16

test "statements, theorems and removals keep the rules, as the model judges them" (
  actions: Actions,
  budget: u8,
) {
  var collection = Collection.new(), model = Map<Text, Facts>()
  var stated = Set<Text>(), theorems = Set<Int>()
  start = Step { name: :p, a: 1, b: 2, c: 3, x: true, y: false, corrects: false }
  for action in [Action.enter(start), :state(0)] + actions {
    match action {
      :enter(step) => check_step(edit collection, edit model, step, theorems, budget)
      :state(choice) => {
        statement = notation.parse(hunches[Int(choice) % hunches.size])
        if check_state(edit collection, model, statement) { stated.add(statement.text()) }
      }
      :proved(choice) => {
        at = Int(choice) % collection.conjectures.size
        if model.any((_, facts) => model_breaks(collection.conjectures[at].statement, facts)) {
          expect collection.mark_proved(at, "a book") fails :refuted(_, _)
        } else {
          collection.mark_proved(at, "a book")
          theorems.add(at)
        }
      }
      :reopen(choice) => {
        at = Int(choice) % collection.conjectures.size
        if theorems.has(at) {
          collection.reopen(at)
        } else {
          expect collection.reopen(at) fails :not_a_theorem(_)
        }

        theorems.swap_remove(at)
      }
      :remove(name) => check_removal(edit collection, edit model, name.name)
    }

    texts = collection.conjectures.map(one => one.statement.text())
    expect Set.of(texts).size == texts.size
    for at, one in collection.conjectures {
      expect one.is_stated == stated.has(texts[at]) and one.is_theorem() == theorems.has(at)
    }
  }
}

// Expects the row to be refused just if it would leave a theorem broken.
fn check_step(
  edit collection: Collection,
  edit model: Map<Text, Facts>,
  step: Step,
  theorems: Set<Int>,
  budget: Size,
) {
  name = step.name.name
  corrects = step.corrects and model.has(name)
  var merged = copy model, rows = Rows()
  rows[name] = row_for(edit merged, name, step.cells(), corrects)
  before = collection
  broken =
    theorems.keys().filter(at => model_breaks(before.conjectures[at].statement, merged[name]))
  {
    if corrects { collection.correct(rows) } else { collection.add(rows) }
  } catch Miscomputed(error) {
    expect error.breaches.keys() == [name] and error.breaches[name] == broken.sorted()
    expect collection == before
    return
  }

  expect broken == []
  model = merged
  check_round(edit collection, before, model, budget, without: [])
}

// Expects a saved example to go unless it's a counterexample, and nothing else to change.
fn check_removal(edit collection: Collection, edit model: Map<Text, Facts>, name: Str) {
  before = collection
  if not model.has(name) {
    expect collection.remove(name) fails :not_saved(_)
  } else if before.conjectures.any(one => one.counterexample == name) {
    expect collection.remove(name) fails :is_counterexample(_, _)
  } else {
    collection.remove(name)
    model = model.filter((other, _) => other != name)
  }

  expect collection.examples.keys() == model.keys()
  expect collection.examples.all((kept, example) => example == before.examples[kept])
  expect collection.conjectures == before.conjectures
}

// Returns whether the statement was accepted.
fn check_state(edit collection: Collection, model: Map<Text, Facts>, statement: Statement) -> Bool {
  before = collection
  known = before.conjectures.find_where(one => one.statement.text() == statement.text())
  erased: List<Text> = ["a", "b", "c", "x", "y"]
    .filter(name => not model.any((_, facts) => facts.has(name)))
    .map(name => "{name}")
  if known is none and model_names_any(statement, erased) {
    expect state(edit collection, statement) fails :no_value(_)
    expect collection == before
    return false
  }

  at = state(edit collection, statement)
  expect at == (known else before.conjectures.size)
  earliest = model.keys().first_where(name => model_breaks(statement, model[name]))?.text()
  if known is none { expect collection.conjectures[at].counterexample == earliest }
  if known is not none {
    expect collection.conjectures.size == before.conjectures.size
  }

  true
}

const property_names: List<Str> = ["a", "b", "c", "d", "e", "f"]

// Some properties are tied to others and to the labels, so that there's something to find.
fn drawn_cells(edit rng: random.Rng, spread: Int) -> List<(Str, Int?)> {
  a = rng.below(spread) - 2
  b = rng.below(spread)
  c = a + rng.below(3)
  values = [a, b, c, a + b, rng.below(spread) * b, rng.below(3), Int(a == c), Int(b > c)]
  var cells = List<(Str, Int?)>()
  for at, column in property_names + ["x", "y"] {
    cells.push((column, if rng.below(8) == 0 { none } else { values[at] }))
  }

  cells
}

test "the rules hold with more examples, larger budgets and properties left out" (seed: u32) {
  set_time_limit(120s)
  var rng = random.new(seed), collection = Collection.new(), model = Map<Text, Facts>()
  for run, corrects in [false, false, true, false, true, false] {
    var rows = Rows()
    for _ in 0..12 {
      name = "E{rng.below(12 * (run + 1))}"
      if rows.has(name) or (corrects and not model.has(name)) { continue }
      rows[name] = row_for(edit model, name, drawn_cells(edit rng, 6 + 3 * run), corrects)
    }

    before = collection
    if corrects { collection.correct(rows) } else { collection.add(rows) }
    without: List<Text> = property_names.filter(_ => rng.below(5) == 0).map(name => "{name}")
    check_round(edit collection, before, model, [20, 300, 1000, 20_000][rng.below(4)], without)
  }
}

// Runs a round, and judges what it leaves by the model.
fn check_round(
  edit collection: Collection,
  before: Collection,
  model: Map<Text, Facts>,
  budget: Size,
  without: [Text],
) {
  first_found = collection.conjectures.size + first_rescues(collection, before).size
  properties = property_names
    .filter(name => not without.has(name) and model.any((_, facts) => facts.has(name)))
    .map(name => "{name}")
  formulas = candidates.list(properties, budget).by_length.join([])
  expect conjecture(edit collection, before, budget, without).tried == formulas.size
  expect formulas.size <= budget

  for now in collection.conjectures {
    if now.counterexample is some(name) {
      expect model_breaks(now.statement, model[name])
    } else {
      expect not model.any((_, facts) => model_breaks(now.statement, facts))
    }
  }

  for at, was in before.conjectures {
    if was.counterexample is some(name) and model_breaks(was.statement, model[name]) {
      expect collection.conjectures[at] == was
    }
  }

  for at in first_found..collection.conjectures.size {
    found = collection.conjectures[at].statement
    expect not model_names_any(found, without)
    earlier = model_rivals(collection.conjectures[..at], without)
    expect properties.any(property => {
      sign = model_sign(found, property)
      rivals = earlier.filter(rival => model_sign(rival, property) == sign)
      sign != 0 and model_is_sharper(found, rivals, model)
    })
  }

  expect_nothing_missed(model_rivals(collection.conjectures, without), model, properties, formulas)
  settled = collection
  _ = conjecture(edit collection, settled, budget, without)
  expect collection == settled
}

// Goes by the printed text, in which a property's one-letter name is a word of its own.
fn model_names_any(statement: Statement, properties: [Text]) -> Bool {
  statement.text().split_in(ascii_set(" (),^")).any(word => properties.has(word))
}

fn model_rivals(conjectures: [Conjecture], without: [Text]) -> List<Statement> {
  conjectures
    .filter(one => one.counterexample is none and not model_names_any(one.statement, without))
    .map(one => one.statement)
}

// No formula within the budget both fits, and is sharper somewhere than all that stands.
fn expect_nothing_missed(
  unrefuted: [Statement],
  model: Map<Text, Facts>,
  properties: [Text],
  formulas: [Formula],
) {
  for target in properties {
    for direction in Direction.all {
      sign = if direction is :at_most { 1 } else { -1 }
      rivals = unrefuted.filter(rival => model_sign(rival, target) == sign)
      for bound in formulas {
        if bound.mentions(target) { continue }
        if direction is :at_most and bound is :binary(:least, _, _) { continue }
        if direction is :at_least and bound is :binary(:greatest, _, _) { continue }
        statement = Statement { target, direction, bound }
        if model.any((_, facts) => model_breaks(statement, facts)) { continue }
        expect not model_is_sharper(statement, rivals, model)
      }
    }
  }
}
