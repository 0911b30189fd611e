// Looks for bounds that fit every example, and are sharper somewhere than those already known.
import parallel
import ./candidates { Candidates }
import ./example { Examples }
import ./formula { Formula }
import ./frontier { Frontier, PerExample, is_sharper }
import ./rescue { conditions_of, rescues }
import ./sharpness { Side, each_is_sharper, sharper_than_fewer }
import ./statement { Condition, Direction, Statement }

// Nearly any long formula fits some small class of examples by chance, so a formula that never
// stood is only tried with a condition if it's this short.
const max_conditional_length = 3

// The positions of the examples that meet a condition, and of those that are known not to.
data Class { condition: Condition, members: List<Int>, outsiders: List<Int> }

// What stays the same throughout a search.
data Survey { examples: read Examples, everyone: List<Int>, classes: List<Class> }

// A side to bound, with its property's values and the bounds to beat.
data Goal { side: Side, values: PerExample, to_beat: PerExample }

// A statement that fits, and the number of examples where it's an equality.
data Lead { statement: Statement, equalities: Int }

type Fit = broken | no_sharper | sharper(equalities: Int)

// The new bounds so far, and the frontier that they make together with the unrefuted ones.
type Findings { unrefuted: [Statement], found: List<Statement>, frontier: Frontier }
  claim @frontier.recorded == @unrefuted + @found
  claim each_is_sharper(@found, @unrefuted, @frontier.examples)

spec fn is_rescue(statement: Statement, refuted: [Statement]) -> Bool {
  any broken in refuted { statement.is_case_of(broken) }
}

// Returns new bounds on the targets. Each is sharper somewhere than the unrefuted statements and
// the new ones before it, so that a short formula is preferred to a long one that does no better.
pub fn find_bounds(
  examples: Examples,
  unrefuted: [Statement],
  refuted: [Statement],
  targets: [Text],
  candidates: Candidates,
) -> List<Statement> {
  claim each_is_sharper(result, unrefuted, examples)

  // Only rescues are outside the budget.
  claim every statement in result {
    candidates.has(statement.bound) or is_rescue(statement, refuted)
  }

  var findings = Findings.new(examples, unrefuted)

  // A label that has only just arrived may rescue a statement that was refuted long ago.
  conditions = conditions_of(examples)
  for rescued in parallel.map(refuted, broken => rescues(broken, conditions, examples)) {
    findings.keep_sharper(rescued)
  }

  survey = Survey.new(examples, conditions)
  for length, formulas in candidates.by_length {
    invariant every one in findings.found { candidates.has(one.bound) or is_rescue(one, refuted) }

    goals = goals_for(targets, examples, findings.frontier)
    leads = parallel.map(formulas, formula => survey.leads_from(formula, length, goals))
    prove every group in leads {
      every lead in group { formulas.has(lead.statement.bound) }
    }

    findings.keep_sharper(best_first(leads.flat_map(group => group)))
  }

  findings.unbeaten()
}

// Of two arrangements of one inequality, the upper bound is the usual way to write it.
fn best_first(take leads: List<Lead>) -> List<Statement> {
  claim every statement in result {
    any lead in old leads { lead.statement == statement }
  }

  leads.sort_by(
    lead => (
      lead.statement.conditions.size,
      -lead.equalities,
      lead.statement.direction is :at_least,
    )
  )
  leads.map(lead => lead.statement)
}

fn Findings.new(examples: Examples, unrefuted: [Statement]) -> Findings {
  claim identical(result.frontier.examples, examples) and result.unrefuted == unrefuted
  claim result.found.is_empty()

  var frontier = Frontier.new(examples)
  for statement in unrefuted { frontier.record(statement) }

  Findings { unrefuted, found: [], frontier }
}

fn Findings.keep_sharper(edit self, statements: [Statement]) {
  claim identical(@frontier.examples, old @frontier.examples) and @unrefuted == old @unrefuted
  claim every one in @found { (old @found).has(one) or statements.has(one) }

  for statement in statements {
    if not @frontier.is_improved_by(statement) { continue }
    @frontier.record(statement)
    @found.push(statement)
  }
}

// Leaves out the bounds that later ones have beaten on every example.
fn Findings.unbeaten(self) -> List<Statement> {
  claim each_is_sharper(result, @unrefuted, @frontier.examples)
  claim every one in result { @found.has(one) }

  var kept = List<Statement>()
  for at, statement in @found {
    invariant every one in kept { @found[..at].has(one) }

    if @frontier.beats_everywhere(statement) { continue }
    proof sharper_than_fewer(
      statement,
      @unrefuted + @found[..at],
      @unrefuted + kept,
      @frontier.examples,
    )
    kept.push(statement)
  }

  kept
}

fn Survey.new(examples: Examples, conditions: [Condition]) -> Survey {
  everyone = List.filled_by(examples.size, at => at)
  classes = conditions.map(condition => {
    opposite = Condition { ..condition, answer: not condition.answer }
    Class {
      condition,
      members: everyone.filter(at => condition.is_met_by(examples.value_at(at))),
      outsiders: everyone.filter(at => opposite.is_met_by(examples.value_at(at))),
    }
  })

  Survey { examples, everyone, classes }
}

fn goals_for(targets: [Text], examples: Examples, frontier: Frontier) -> List<Goal> {
  targets.flat_map(property => Direction.all.map(direction => {
    side = Side { property, direction }
    Goal { side, values: values_of(:property(property), examples), to_beat: frontier.bounds(side) }
  }))
}

fn values_of(formula: Formula, examples: Examples) -> PerExample {
  examples.map((_, example) => formula.evaluate(example))
}

// The formula is worked out once for all of the goals, since that takes most of the time.
fn Survey.leads_from(self, formula: Formula, length: Int, goals: [Goal]) -> List<Lead> {
  claim every lead in result { lead.statement.bound == formula }

  bounds = values_of(formula, @examples)
  var leads = List<Lead>()
  for goal in goals {
    if not can_bound(formula, goal.side) { continue }
    match goal.fit(bounds, @everyone) {
      :sharper(equalities) => leads.push(Lead { statement: goal.statement(formula), equalities })
      :broken if length <= max_conditional_length =>
        leads.append(@classes.filter_map(class => goal.lead_within(class, formula, bounds)))
      :broken | :no_sharper => {}
    }
  }

  leads
}

// This is the rule of `rescues`, applied to bounds that are already worked out.
fn Goal.lead_within(self, class: Class, formula: Formula, bounds: PerExample) -> Lead? {
  :sharper(equalities) = @fit(bounds, class.members) else return none
  if @fit(bounds, class.outsiders) is not :broken { return none }
  Lead { statement: @statement(formula).with_condition(class.condition), equalities }
}

// `a <= min(b, c)` is just two bounds in one, and could bring back a refuted `a <= b` whose
// counterexample lacks c.
fn can_bound(formula: Formula, side: Side) -> Bool {
  if formula.mentions(side.property) { return false }
  match side.direction {
    :at_most => formula is not :binary(:least, _, _)
    :at_least => formula is not :binary(:greatest, _, _)
  }
}

fn Goal.statement(self, take bound: Formula) -> Statement {
  Statement { target: @side.property, direction: @side.direction, bound }
}

fn Goal.fit(self, bounds: PerExample, positions: [Int]) -> Fit {
  var equalities = 0, is_sharper_somewhere = false
  for at in positions {
    some(bound) = bounds[at] else continue
    some(value) = @values[at] else continue
    if is_sharper(@side.direction, bound, @values[at]) { return :broken }
    if bound == value { equalities += 1 }
    if is_sharper(@side.direction, bound, @to_beat[at]) { is_sharper_somewhere = true }
  }

  if is_sharper_somewhere { :sharper(equalities) } else { :no_sharper }
}
