// What each run does once its rows are in: rescue what they broke, and look for new bounds.
import ./candidates
import ./collection { Collection, Conjecture, is_earliest }
import ./columns { properties_of, states_saved_columns }
import ./example { Examples }
import ./rescue { conditions_of, rescues }
import ./search { find_bounds }
import ./sharpness { each_is_sharper, is_sharper_somewhere, sharper_than_fewer }
import ./statement { Condition, Statement }

// How many formulas were tried, and whether those were all of the short ones.
pub data Effort { tried: Int, is_complete: Bool }

// True if the statement is a special case of a conjecture that stood before, and is now refuted.
spec fn rescues_fallen(statement: Statement, before: Collection, now: Collection) -> Bool {
  any at, was in before.conjectures {
    not was.is_refuted()
      and statement.is_case_of(was.statement)
      and now.conjectures.get(at) is some(fallen)
      and fallen.is_refuted()
  }
}

// The unrefuted bounds that a new one is compared with.
spec fn rivals_among(conjectures: [Conjecture], without: [Text]) -> [Statement] {
  conjectures
    .filter(one => not one.is_refuted() and not without.any(name => one.statement.mentions(name)))
    .map(one => one.statement)
}

// True if the conjecture is sharper somewhere than the unrefuted ones with lower numbers.
spec fn is_progress(collection: Collection, at: Int, without: [Text]) -> Bool {
  newcomer = collection.conjectures.get(at) else return false
  is_sharper_somewhere(
    newcomer.statement,
    rivals_among(collection.conjectures[..at], without),
    collection.examples,
  )
}

// `before` is the collection as the run found it. The search disregards the properties in
// `without`, and the conjectures that mention them.
pub fn conjecture(
  edit collection: Collection,
  before: Collection,
  budget: Size,
  without: [Text] = [],
) -> Effort {
  claim collection.only_adds_conjectures_to(old collection)

  // A new conjecture is sharper somewhere, unless it rescues one that has just fallen.
  claim every at in old collection.conjectures.size..collection.conjectures.size {
    is_progress(collection, at, without)
      or rescues_fallen(collection.conjectures[at].statement, before, old collection)
  }

  // There's one search, of no more formulas than the budget allows, and the effort counts them.
  claim find_bounds.calls.size == 1
  claim before find_bounds(candidates: offered) { offered.total() <= budget }
  claim any find_bounds(candidates: offered) returned _ { result.tried == offered.total() }
  claim result.is_complete or result.tried == budget

  admit(edit collection, first_rescues(collection, before))

  properties = properties_of(collection.examples).filter(name => not without.has(name))
  formulas = candidates.list(properties, budget)
  found = find_bounds(
    collection.examples,
    not_mentioning(without, collection.unrefuted()),
    not_mentioning(without, collection.refuted()),
    properties,
    formulas,
  )

  spec earlier = collection
  spec rivals = not_mentioning(without, collection.unrefuted())
  admit(edit collection, found)
  proof progress_when_admitted(earlier, found, collection, rivals, without)
  Effort { tried: formulas.count, is_complete: formulas.is_complete }
}

proof fn progress_when_admitted(
  earlier: Collection,
  found: [Statement],
  now: Collection,
  rivals: [Statement],
  without: [Text],
) {
  require each_is_sharper(found, rivals, now.examples)
  require every rival in rivals_among(earlier.conjectures, without) { rivals.has(rival) }
  require now.conjectures
    == earlier.conjectures + found.map(statement => Conjecture { statement, counterexample: none })
  claim every at in earlier.conjectures.size..now.conjectures.size {
    is_progress(now, at, without)
  } by {
    done = at - earlier.conjectures.size
    fewer = rivals_among(now.conjectures[..at], without)
    prove now.conjectures[..at]
      == earlier.conjectures
        + found[..done].map(statement => Conjecture { statement, counterexample: none })
    prove every rival in fewer { rivals.has(rival) or found[..done].has(rival) }
    sharper_than_fewer(found[done], rivals + found[..done], fewer, now.examples)
  }
}

fn not_mentioning(properties: [Text], statements: [Statement]) -> List<Statement> {
  claim every statement in statements {
    result.has(statement) == not properties.any(name => statement.mentions(name))
  }

  statements.filter(statement => not properties.any(name => statement.mentions(name)))
}

// The group may have been working on a conjecture that has just fallen, so its widest rescue is
// kept even where other bounds are as sharp.
fn first_rescues(collection: Collection, before: Collection) -> List<Statement> {
  claim every rescued in result { rescues_fallen(rescued, before, collection) }

  conditions = conditions_of(collection.examples)
  unrefuted = collection.unrefuted()
  var found = List<Statement>()
  for at, was in before.conjectures {
    if was.is_refuted() or not collection.conjectures[at].is_refuted() { continue }
    widest = widest_rescue(was.statement, conditions, unrefuted, collection.examples) else continue
    if not found.any(known => widest.is_case_of(known)) { found.push(widest) }
  }

  found
}

// Returns none if there's no rescue, or if the widest already stands.
fn widest_rescue(
  fallen: Statement,
  conditions: [Condition],
  unrefuted: [Statement],
  examples: Examples,
) -> Statement? {
  claim if result is some(rescued) { rescued.is_case_of(fallen) }

  options = rescues(fallen, conditions, examples)
  widest = try options.first()
  if unrefuted.any(known => widest.is_case_of(known)) { none } else { widest }
}

// Enters the group's own statement, and returns its position. If it's new and is refuted, it's
// rescued as if it had just fallen.
pub fn state(edit collection: Collection, statement: Statement) -> Int {
  claim identical(collection.examples, old collection.examples)
  claim collection.remembers(old collection, _ => false)
  claim if succeeds { collection.keeps_marks(old collection, stated: result) }

  // A statement is only refused for cause. A known one keeps its number, and a new one takes the
  // next.
  spec is_known = any saved in old collection.conjectures { saved.statement == statement }
  claim succeeds == (is_known or states_saved_columns(statement, old collection.examples))
  claim if succeeds {
    collection.conjectures.get(result) is some(now)
      and now.statement == statement
      and now.is_stated
      and if is_known {
        collection.conjectures.size == old collection.conjectures.size
      } else {
        result == old collection.conjectures.size
          and is_earliest(now.counterexample, statement, collection.examples)
      }
  }

  // Nothing else is added but one rescue, which isn't marked.
  claim if succeeds {
    every at in old collection.conjectures.size..collection.conjectures.size {
      at == result
        or (at == result + 1
          and result == old collection.conjectures.size
          and collection.conjectures[at].statement.is_case_of(statement)
          and collection.conjectures[at].is_standing()
          and not collection.conjectures[at].is_stated)
    }
  }

  known = collection.conjectures.size
  at = collection.state(statement)
  if at < known or not collection.conjectures[at].is_refuted() { return at }
  conditions = conditions_of(collection.examples)
  if widest_rescue(statement, conditions, collection.unrefuted(), collection.examples)
      is some(widest) {
    admit(edit collection, [widest])
  }

  at
}

fn admit(edit collection: Collection, statements: [Statement]) {
  claim collection.only_adds_conjectures_to(old collection)
  claim collection.conjectures
    == old collection.conjectures
      + statements.map(statement => Conjecture { statement, counterexample: none })

  for statement in statements {
    if not collection.propose(statement) { panic("the search only offers new statements that fit") }
  }
}
