// The group's examples and conjectures. Only this module can change them, so its claims hold
// whatever the search proposes.
import ./columns { check_stated_columns, states_saved_columns }
import ./example { Examples, no_example_named }
import ./rows {
  Rows, can_add, can_correct, is_addition, is_correction, starts_no_column, with_additions,
  with_corrections,
}
import ./statement { Statement }

// A conjecture is refuted once it has a counterexample, which is the name of a saved example.
pub data Conjecture {
  statement: Statement,
  counterexample: Text?,
  source: Text? = none,     // where it's proved, if it's a theorem
  is_stated: Bool = false,  // whether the group has entered it
}

pub fn Conjecture.is_refuted(self) -> Bool { @counterexample is not none }

pub fn Conjecture.is_theorem(self) -> Bool { @source is not none }

// As in the reports, a theorem doesn't count as standing.
pub fn Conjecture.is_standing(self) -> Bool { not @is_refuted() and not @is_theorem() }

// Conjectures are numbered from (1), like equations. A name such as C5 could be an example's.
pub fn id_of(at: Int) -> Text { "({at + 1})" }

fn ids_of(positions: [Int]) -> Text { positions.map(at => id_of(at)).join(", ") }

// The examples that would break a theorem, each with the positions of the theorems that it breaks.
pub data Miscomputed { breaches: Map<Text, List<Int>> }

// This takes a line for each example, since there may be any number of them.
pub Miscomputed is Shown {
  fn text(self) -> Text {
    var message = "these rows would break a theorem\n"
    for name, positions in @breaches { message += "  {name} breaks {ids_of(positions)}\n" }
    message + "Check their values. If a theorem is wrong, use `reopen`"
  }
}

pub type MarkError = refuted(at: Int, counterexample: Text) | not_a_theorem(at: Int)

pub MarkError is Shown {
  fn text(self) -> Text {
    match self {
      :refuted(at, name) => "{id_of(at)} is refuted by {name}"
      :not_a_theorem(at) => "{id_of(at)} isn't a theorem"
    }
  }
}

pub type RemovalError = not_saved(name: Text) | is_counterexample(name: Text, positions: List<Int>)

pub RemovalError is Shown {
  fn text(self) -> Text {
    match self {
      :not_saved(name) => no_example_named(name)
      :is_counterexample(name, positions) =>
        "{name} is the counterexample to {ids_of(positions)}, so it can't be removed. "
          + "If it's wrong, first `correct` its values, or erase them with `?`"
    }
  }
}

// Conjectures are never removed or moved, so a position identifies one for good.
pub type Collection { pub readonly examples: Examples, pub readonly conjectures: List<Conjecture> }
  claim every conjecture in @conjectures { conjecture.agrees_with(@examples) }
  claim every conjecture in @conjectures {
    not (conjecture.is_refuted() and conjecture.is_theorem())
  }

// No example breaks an unrefuted conjecture, and a refuted one names an example that does.
pub spec fn Conjecture.agrees_with(self, examples: Examples) -> Bool {
  if @counterexample is some(name) {
    examples.get(name) is some(example) and @statement.is_broken_by(example)
  } else {
    every _, example in examples { not @statement.is_broken_by(example) }
  }
}

// The order of the examples and of their values doesn't matter.
pub proof fn Conjecture.agrees_with_equal(self, examples: Examples, same: Examples) {
  require @agrees_with(examples) and same == examples
  claim @agrees_with(same)

  prove every name, example in same {
    @statement.is_broken_by(example) == @statement.is_broken_by(examples[name])
  } by {
    @statement.stays_broken(example, examples[name])
    @statement.stays_broken(examples[name], example)
  }
}

// A refuted statement can't be standing, or a theorem, under another number.
pub proof fn Collection.refuted_is_not_standing(self) {
  claim every refuted in @conjectures {
    every other in @conjectures {
      if other.statement == refuted.statement and refuted.is_refuted() { other.is_refuted() }
    }
  }
}

pub proof fn Collection.no_theorem_is_broken(self) { claim @theorems_fit(@examples) }

spec fn Collection.theorems_fit(self, examples: Examples) -> Bool {
  every one in @conjectures {
    every _, example in examples {
      not (one.is_theorem() and one.statement.is_broken_by(example))
    }
  }
}

pub fn Collection.new() -> Collection { Collection { examples: Map(), conjectures: [] } }

// Rebuilds a collection that was saved. Returns none if its conjectures and examples disagree.
pub fn Collection.restore(
  take examples: Examples,
  take conjectures: List<Conjecture>,
) -> Collection? {
  claim (result is not none) == every saved in old conjectures {
    saved.agrees_with(old examples) and not (saved.is_refuted() and saved.is_theorem())
  }

  claim if result is some(restored) {
    identical(restored.examples, old examples) and restored.conjectures == old conjectures
  }

  for saved in conjectures {
    if saved.retested(examples).counterexample != saved.counterexample { return none }
    if saved.is_theorem() and saved.is_refuted() { return none }
  }

  Collection { examples, conjectures }
}

pub fn Collection.add(edit self, rows: Rows) {
  // Rows are only refused for cause, and then nothing changes.
  claim succeeds
    == (can_add(old @examples, rows)
      and with_additions(old @examples, rows) returns merged
      and (old self).theorems_fit(merged))
  claim if fails { identical(self, old self) }

  // Every row is taken in, and no example or value is invented.
  claim if succeeds { is_addition(@examples, old @examples, rows) }

  // Every conjecture is kept, and every refuted one keeps its counterexample.
  claim @conjectures.size == old @conjectures.size and @keeps_marks(old self, stated: none)
  claim every at, was in old @conjectures {
    @conjectures[at].statement == was.statement
      and (not was.is_refuted() or @conjectures[at].counterexample == was.counterexample)
  }

  claim every name, was in old @examples { @examples.get(name) is some(now) and now.extends(was) }

  examples = with_additions(@examples, rows)
  prove every was in @conjectures { not was.is_refuted() or was.agrees_with(examples) } by {
    if was.counterexample is some(name) {
      was.statement.stays_broken(@examples[name], examples[name])
    }
  }

  self = @with_examples(examples)
}

pub fn Collection.correct(edit self, rows: Rows) {
  // Rows are only refused for cause, and then nothing changes.
  claim succeeds
    == (can_correct(old @examples, rows)
      and with_corrections(old @examples, rows) returns merged
      and (old self).theorems_fit(merged))
  claim if fails { identical(self, old self) }

  // Every value that's given is stored, and every other value is kept.
  claim if succeeds { is_correction(@examples, old @examples, rows) }
  claim if succeeds { starts_no_column(@examples, old @examples) }

  // A refuted conjecture keeps its counterexample, unless that's one of the corrected examples.
  claim @conjectures.size == old @conjectures.size and @keeps_marks(old self, stated: none)
  claim every at, was in old @conjectures {
    @conjectures[at].statement == was.statement
      and if was.counterexample is some(name) {
        rows.has(name) or @conjectures[at].counterexample == name
      }
  }

  // Even a corrected example stays the counterexample for as long as it breaks the conjecture.
  claim every at, was in old @conjectures {
    if was.agrees_with(@examples) { @conjectures[at].counterexample == was.counterexample }
  }

  self = @with_examples(with_corrections(@examples, rows))
}

// Takes an example out. A counterexample has to stay until it's corrected, so that's refused.
pub fn Collection.remove(edit self, name: Text) {
  // A removal is only refused for cause, and then nothing changes.
  claim succeeds
    == ((old @examples).has(name) and every one in old @conjectures { one.counterexample != name })
  claim if fails { identical(self, old self) }

  claim if succeeds { is_removal(@examples, old @examples, name) }
  claim @conjectures == old @conjectures

  if not @examples.has(name) { fail RemovalError.not_saved(name) }
  refuted = @positions_where(at => @conjectures[at].counterexample == name)
  if not refuted.is_empty() { fail RemovalError.is_counterexample(name, refuted) }
  @examples.retain((other, _) => other != name)
}

// Makes the statement a standing conjecture. Returns false if it's known already, or is broken.
pub fn Collection.propose(edit self, statement: Statement) -> Bool {
  claim result
    == ((every _, example in @examples { not statement.is_broken_by(example) })
      and every known in old @conjectures { known.statement != statement })
  claim identical(@examples, old @examples)
  claim @conjectures
    == if result {
      old @conjectures + [Conjecture { statement, counterexample: none }]
    } else {
      old @conjectures
    }

  if @conjectures.any(known => known.statement == statement) { return false }
  if find_counterexample(statement, @examples) is not none { return false }
  @conjectures.push(Conjecture { statement, counterexample: none })
  true
}

// Marks the statement as the group's own, and returns its position. If it's new, it takes the next
// one, whether or not it fits.
pub fn Collection.state(edit self, statement: Statement) -> Int {
  spec is_known = any known in old @conjectures { known.statement == statement }
  claim succeeds == (is_known or states_saved_columns(statement, old @examples))
  claim identical(@examples, old @examples)
  claim if fails { @conjectures == old @conjectures }
  claim if succeeds {
    @conjectures.get(result) is some(now) and now.statement == statement and now.is_stated
  }

  // One that's known is only marked.
  claim if succeeds and is_known {
    (old @conjectures).get(result) is some(was)
      and @conjectures
        == (old @conjectures).with_item_at(result, Conjecture { ..was, is_stated: true })
  }

  claim if succeeds and not is_known {
    result == old @conjectures.size
      and @conjectures == old @conjectures + [@conjectures[result]]
      and not @conjectures[result].is_theorem()
      and is_earliest(@conjectures[result].counterexample, statement, @examples)
  }

  if @conjectures.find_where(known => known.statement == statement) is some(at) {
    @conjectures[at].is_stated = true
    return at
  }

  check_stated_columns(statement, @examples)
  counterexample = find_counterexample(statement, @examples)
  @conjectures.push(Conjecture { statement, counterexample, is_stated: true })
  @conjectures.size - 1
}

// Makes a standing conjecture a theorem, or replaces a theorem's source.
pub fn Collection.mark_proved(edit self, at: Int, source: Str) {
  require 0 <= at < @conjectures.size
  claim succeeds == not old @conjectures[at].is_refuted()
  claim identical(@examples, old @examples)
  claim @conjectures
    == if succeeds {
      (old @conjectures).with_item_at(at, Conjecture { ..old @conjectures[at], source })
    } else {
      old @conjectures
    }

  if @conjectures[at].counterexample is some(name) { fail MarkError.refuted(at, name) }
  @conjectures[at].source = source
}

// Makes a theorem an ordinary standing conjecture again.
pub fn Collection.reopen(edit self, at: Int) {
  require 0 <= at < @conjectures.size
  claim succeeds == old @conjectures[at].is_theorem()
  claim identical(@examples, old @examples)
  claim @conjectures
    == (old @conjectures).with_item_at(at, Conjecture { ..old @conjectures[at], source: none })

  if not @conjectures[at].is_theorem() { fail MarkError.not_a_theorem(at) }
  @conjectures[at].source = none
}

// True if `now` lacks the named example, and has all the others, unchanged and in the same order.
pub spec fn is_removal(now: Examples, saved: Examples, name: Text) -> Bool {
  not now.has(name)
    and (every other: Text { other == name or identical(now.get(other), saved.get(other)) })
    and now.keys() == saved.keys().filter(other => other != name)
}

// True if every earlier conjecture is marked just as it was, apart from one that's been stated.
pub spec fn Collection.keeps_marks(self, earlier: Collection, stated: Int?) -> Bool {
  every at, was in earlier.conjectures {
    @conjectures.get(at) is some(now)
      and now.source == was.source
      and now.is_stated == (was.is_stated or stated == at)
  }
}

pub spec fn Collection.only_adds_conjectures_to(self, earlier: Collection) -> Bool {
  identical(@examples, earlier.examples)
    and @conjectures.size >= earlier.conjectures.size
    and every at, was in earlier.conjectures { @conjectures[at] == was }
}

// True if every earlier conjecture has its number still, and a refuted one has its counterexample,
// unless that example was corrected and no longer breaks it.
pub spec fn Collection.remembers(
  self,
  earlier: Collection,
  was_corrected: fn(Text) -> Bool,
) -> Bool {
  every at, was in earlier.conjectures {
    @conjectures.get(at) is some(now)
      and now.statement == was.statement
      and if was.counterexample is some(name) {
        now.counterexample == name or (was_corrected(name) and not was.agrees_with(@examples))
      }
  }
}

// Returns the standing conjectures and the theorems.
pub fn Collection.unrefuted(self) -> List<Statement> {
  claim every one in @conjectures { result.has(one.statement) or one.is_refuted() }

  @conjectures.filter(one => not one.is_refuted()).map(one => one.statement)
}

pub fn Collection.refuted(self) -> List<Statement> {
  @conjectures.filter(one => one.is_refuted()).map(one => one.statement)
}

pub fn Collection.positions_where(self, is_wanted: fn(Int) -> Bool) -> List<Int> {
  claim every at: Int {
    result.has(at) == (0 <= at < @conjectures.size and is_wanted(at))
  }

  List.filled_by(@conjectures.size, at => at).filter(at => is_wanted(at))
}

fn Collection.with_examples(self, take examples: Examples) -> Collection {
  breaches = @breaches_by(examples)
  if not breaches.is_empty() { fail Miscomputed { breaches } }
  conjectures = @conjectures.map(conjecture => conjecture.retested(examples))
  Collection { examples, conjectures }
}

fn Collection.breaches_by(self, examples: Examples) -> Map<Text, List<Int>> {
  // No example or theorem is left out, and none is blamed wrongly.
  claim every name, positions in result { examples.has(name) and not positions.is_empty() }
  claim every name, example in examples {
    every at, one in @conjectures {
      (result.get(name) is some(positions) and positions.has(at))
        == (one.is_theorem() and one.statement.is_broken_by(example))
    }
  }

  claim result.is_empty() == @theorems_fit(examples)

  theorems = @positions_where(at => @conjectures[at].is_theorem())
  var breaches = Map<Text, List<Int>>()
  for name, example in examples {
    invariant every listed, positions in breaches {
      examples.has(listed) and not _rest.has(listed) and not positions.is_empty()
    }

    broken = theorems.filter(at => @conjectures[at].statement.verdict(example) is :broken)
    if not broken.is_empty() { breaches[name] = broken }
  }

  breaches
}

fn Conjecture.retested(self, examples: Examples) -> Conjecture {
  claim result == Conjecture { ..self, counterexample: result.counterexample }
  claim result.agrees_with(examples)
  claim if @agrees_with(examples) { result.counterexample == @counterexample }

  if @counterexample is some(name)
      and examples.get(name) is some(example)
      and @statement.verdict(example) is :broken {
    return self
  }

  Conjecture { ..self, counterexample: find_counterexample(@statement, examples) }
}

// True if no example before the counterexample breaks the statement.
pub spec fn is_earliest(counterexample: Text?, statement: Statement, examples: Examples) -> Bool {
  every at in 0..examples.size {
    if statement.is_broken_by(examples.value_at(at)) {
      any earlier in 0..=at { counterexample == examples.key_at(earlier) }
    }
  }
}

fn find_counterexample(statement: Statement, examples: Examples) -> Text? {
  claim Conjecture { statement, counterexample: result }.agrees_with(examples)
  claim is_earliest(result, statement, examples)

  for name, example in examples {
    if statement.verdict(example) is :broken { return name }
  }

  none
}
