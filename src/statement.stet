// An inequality such as "depth >= dim if cm", and what one example says about it.
import big { Integer }
import bytes { Bytes }
import ./example { Example }
import ./formula { Formula }
import ./spelling { in_formula }

pub table Direction | symbol: Str {
  at_most           | "<="
  at_least          | ">="
}

pub fn Direction.opposite(self) -> Direction {
  if self is :at_most { :at_least } else { :at_most }
}

// With more conditions than this, an inequality is no longer simple.
pub const max_conditions = 2

pub data Condition { label: Text, answer: Bool }

pub data Statement {
  target: Text,
  direction: Direction,
  bound: Formula,
  conditions: List<Condition> = [],
}

pub type Verdict = does_not_apply | strict | equal | broken

// What an example says about a statement, in mathematics.
pub spec fn Statement.exact_verdict(self, example: Example) -> Verdict {
  if any condition in @conditions {
    example.values.get(condition.label) != :label(condition.answer)
  } {
    return :does_not_apply
  }

  some(:number(target)) = example.values.get(@target) else return :does_not_apply
  bound = @bound.exact(example) else return :does_not_apply
  if target.value() == bound { return :equal }
  holds = match @direction {
    :at_most => target.value() < bound
    :at_least => target.value() > bound
  }

  if holds { :strict } else { :broken }
}

pub spec fn Statement.is_broken_by(self, example: Example) -> Bool {
  @exact_verdict(example) is :broken
}

// The distance from the target to its bound, where the statement applies.
pub spec fn Statement.exact_slack(self, example: Example) -> Int? {
  if @exact_verdict(example) is :does_not_apply { return none }
  gap = (try @bound.exact(example)) - (try Formula.property(@target).exact(example))
  if @direction is :at_most { gap } else { -gap }
}

pub fn Condition.is_met_by(self, example: Example) -> Bool {
  example.values.get(@label) is some(:label(answer)) and answer == @answer
}

// Returns the room between the target and its bound, which is negative for a counterexample, or
// none if the statement doesn't apply.
pub fn Statement.slack(self, example: Example) -> Integer? {
  claim (result is none) == (@exact_slack(example) is none)
  claim if result is some(slack) { @exact_slack(example) == slack.value() }

  if not @conditions.all(condition => condition.is_met_by(example)) { return none }
  some(:number(target)) = example.values.get(@target) else return none
  bound = try @bound.evaluate(example)
  match @direction {
    :at_most => bound.sub(target)
    :at_least => target.sub(bound)
  }
}

pub fn Statement.verdict(self, example: Example) -> Verdict {
  claim result == @exact_verdict(example)

  slack = @slack(example) else return :does_not_apply
  match slack.compare(Integer.from_int(0)) {
    0 => :equal
    1 => :strict
    else => :broken
  }
}

// Conditions are kept in order of label, so that a statement has just one spelling.
pub fn Statement.with_condition(take self, condition: Condition) -> Statement {
  Statement { ..self, conditions: (@conditions + [condition]).sorted_by(each => each.label[..]) }
}

// True if this is the other's inequality, with all of its conditions and perhaps more.
pub fn Statement.is_case_of(self, other: Statement) -> Bool {
  claim every example: Example {
    if result and @exact_verdict(example) is not :does_not_apply {
      @exact_verdict(example) == other.exact_verdict(example)
    }
  }

  @target == other.target
    and @direction == other.direction
    and @bound == other.bound
    and other.conditions.all(condition => @conditions.has(condition))
}

pub fn Statement.mentions(self, column: Str) -> Bool {
  @target == column
    or @bound.mentions(column)
    or @conditions.any(condition => condition.label == column)
}

// A missing value counts neither for nor against a statement.
pub proof fn Statement.ignores_missing(self, example: Example, column: Text) {
  require not example.values.has(column)
  claim if @mentions(column) { @verdict(example) is :does_not_apply }
}

// `mentions` overlooks no column that a verdict depends on.
pub proof fn Statement.ignores_unmentioned(self, one: Example, other: Example) {
  require every column: Text {
    if @mentions(column) { one.values.get(column) == other.values.get(column) }
  }

  claim @exact_verdict(one) == @exact_verdict(other)

  @bound.ignores_unmentioned(one, other)
}

// Learning more about a counterexample can't stop it from being one.
pub proof fn Statement.stays_broken(self, earlier: Example, later: Example) {
  require later.extends(earlier)
  claim if @is_broken_by(earlier) { @is_broken_by(later) }

  @bound.keeps_value(earlier, later)
}

pub Condition is Bytes

pub Condition is Shown {
  fn text(self) -> Text {
    if @answer { in_formula(@label) } else { "not {in_formula(@label)}" }
  }
}

pub Statement is Bytes

pub Statement is Shown {
  fn text(self) -> Text {
    inequality = "{in_formula(@target)} {@direction.symbol} {@bound}"
    if @conditions.is_empty() { return inequality }
    conditions = @conditions.map(condition => condition.text()).join(" and ")
    "{inequality} if {conditions}"
  }
}
