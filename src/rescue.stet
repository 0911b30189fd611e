// Saves a broken inequality by asking for a label.
import ./columns { labels_of }
import ./example { Examples }
import ./statement { Condition, Statement, max_conditions }

// Returns a yes and a no for each label.
pub fn conditions_of(examples: Examples) -> List<Condition> {
  labels_of(examples).flat_map(label => [true, false].map(answer => Condition { label, answer }))
}

// Returns the ways to make the statement hold by one more condition, those that apply to the most
// examples first.
//
// A condition has to be known to be false for some counterexample. Otherwise a label would rescue
// any statement just by being missing from the examples that break it.
pub fn rescues(broken: Statement, conditions: [Condition], examples: Examples) -> List<Statement> {
  claim every rescued in result { rescued.is_case_of(broken) }

  if broken.conditions.size >= max_conditions { return [] }
  var supporting = List<Int>(), breaking = List<Int>()
  for at in 0..examples.size {
    match broken.verdict(examples.value_at(at)) {
      :strict | :equal => supporting.push(at)
      :broken => breaking.push(at)
      :does_not_apply => {}
    }
  }

  var found = List<(Int, Statement)>()
  for condition in conditions {
    if breaking.any(at => condition.is_met_by(examples.value_at(at))) { continue }
    if not breaking.any(at => examples.value_at(at).values.has(condition.label)) { continue }
    support = supporting.count(at => condition.is_met_by(examples.value_at(at)))
    if support > 0 { found.push((support, broken.with_condition(condition))) }
  }

  found.sort_by(((support, _)) => -support)
  found.map(((_, statement)) => statement)
}
