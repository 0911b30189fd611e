// What each run does once its rows are in: rescue what they broke, and look for new bounds.
import ./candidates
import ./collection { Collection }
import ./example { properties_of }
import ./rescue { conditions_of, rescues }
import ./search { find_bounds }
import ./statement { Statement }

// How many formulas were tried, and whether those were all of the short ones.
pub data Effort { tried: Int, is_complete: Bool }

// `before` is the collection as the run found it. The search disregards the properties in
// `without`, and the conjectures that mention them.
pub fn conjecture(
  edit collection: Collection,
  before: Collection,
  budget: Size,
  without: [Text] = [],
) -> Effort {
  claim collection.only_adds_conjectures_to(old collection)

  for rescued in first_rescues(collection, before) { admit(edit collection, rescued) }

  properties = properties_of(collection.examples).filter(name => not without.has(name))
  formulas = candidates.list(properties, budget)
  found = find_bounds(
    collection.examples,
    not_mentioning(without, collection.standing()),
    not_mentioning(without, collection.refuted()),
    properties,
    formulas,
  )

  for statement in found { admit(edit collection, statement) }
  Effort { tried: formulas.count, is_complete: formulas.is_complete }
}

fn not_mentioning(properties: [Text], statements: [Statement]) -> List<Statement> {
  statements.filter(statement => not properties.any(name => statement.mentions(name)))
}

// The group may have been working on a conjecture that has just fallen, so its widest rescue is
// kept even where other bounds are as sharp.
fn first_rescues(collection: Collection, before: Collection) -> List<Statement> {
  conditions = conditions_of(collection.examples)
  standing = collection.standing()
  var found = List<Statement>()
  for at, was in before.conjectures {
    if not was.is_standing() or collection.conjectures[at].is_standing() { continue }
    options = rescues(was.statement, conditions, collection.examples)
    widest = options.first() else continue
    if standing.any(known => widest.is_case_of(known)) { continue }
    if not found.any(known => widest.is_case_of(known)) { found.push(widest) }
  }

  found
}

fn admit(edit collection: Collection, statement: Statement) {
  claim collection.only_adds_conjectures_to(old collection)

  if not collection.propose(statement) { panic("the search only offers new statements that fit") }
}
