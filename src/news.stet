// The report of one run: what differs between the collection that it found and the one it saved.
import ./collection { Collection }
import ./columns { labels_of, properties_of }
import ./example { Example, Examples }
import ./report { entries, equality_cases, names }
import ./round { Effort }
import ./sheet { Sheet }
import ./spelling { in_line }

// What a run did to a conjecture.
type Fate = proposed | upheld | refuted | still_refuted | refuted_by_another | reinstated

// The report of `add` or `search`.
pub fn describe(before: Collection, after: Collection, effort: Effort) -> Text {
  arrivals(before.examples, after.examples) + conjecture_news(before, after, effort)
}

// The report of `correct`, which was given the sheet. An addition fills gaps and has blank cells
// too, but only a correction lists them.
pub fn describe_correction(
  sheet: Sheet,
  before: Collection,
  after: Collection,
  effort: Effort,
) -> Text {
  arrivals(before.examples, after.examples)
    + section("Corrected", corrections(before.examples, after.examples))
    + section("Left blank, and kept (? erases a value)", kept_values(sheet, after.examples))
    + conjecture_news(before, after, effort)
}

fn conjecture_news(before: Collection, after: Collection, effort: Effort) -> Text {
  refuted_by_another = with_fate(:refuted_by_another, before, after)
  proposed = report.most_equalities_first(after, with_fate(:proposed, before, after))
  section("Refuted", entries(after, with_fate(:refuted, before, after)))
    + section("Still refuted, by another example", entries(after, refuted_by_another))
    + section("Standing again", entries(after, with_fate(:reinstated, before, after)))
    + section("New conjectures", entries(after, proposed))
    + section("New equality cases", new_equalities(before, after))
    + "\n{totals(after, effort)}"
}

fn section(heading: Str, body: Str) -> Text {
  if body.is_empty() { "" } else { "\n{heading}\n{body}" }
}

fn with_fate(fate: Fate, before: Collection, after: Collection) -> List<Int> {
  after.positions_where(at => fate_of(at, before, after) == fate)
}

fn fate_of(at: Int, before: Collection, after: Collection) -> Fate {
  was = before.conjectures.get(at) else return :proposed
  match (was.counterexample, after.conjectures[at].counterexample) {
    (none, none) => :upheld
    (none, some(_)) => :refuted
    (some(_), none) => :reinstated
    (some(earlier), some(now)) => if earlier == now { :still_refuted } else { :refuted_by_another }
  }
}

// New columns are named, so that a misspelled heading is noticed.
fn arrivals(before: Examples, after: Examples) -> Text {
  "{after.size.with_noun("example", "examples")} saved, {after.size - before.size} new.\n"
    + new_columns("New properties", properties_of(before), properties_of(after))
    + new_columns("New labels", labels_of(before), labels_of(after))
}

fn new_columns(heading: Str, before: [Text], after: [Text]) -> Text {
  added = after.filter(column => not before.has(column))
  if added.is_empty() { "" } else { "{heading}: {names(added, added.size)}\n" }
}

fn corrections(before: Examples, after: Examples) -> Text {
  var text = ""
  for name, was in before {
    now = after[name]
    for column in changed_columns(was, now) {
      cell = "{in_line(name)}: {in_line(column)}"
      text += "In {cell} was {value_in(was, column)}, and is now {value_in(now, column)}\n"
    }
  }

  text
}

fn changed_columns(was: Example, now: Example) -> List<Text> {
  claim every column: Text {
    result.has(column) == (was.values.get(column) != now.values.get(column))
  }

  replaced = was.values.keys().filter(column => now.values.get(column) != was.values.get(column))
  filled = now.values.keys().filter(column => not was.values.has(column))
  replaced + filled
}

fn kept_values(sheet: Sheet, examples: Examples) -> Text {
  var text = ""
  for name, example in examples {
    for column in kept_columns(sheet, name, example) {
      text += "In {in_line(name)}: {in_line(column)} is still {value_in(example, column)}\n"
    }
  }

  text
}

fn kept_columns(sheet: Sheet, name: Text, example: Example) -> List<Text> {
  // No blank cell that has a saved value is left out, and nothing else is listed.
  claim every column: Text {
    result.has(column) == (sheet.leaves_blank(name, column) and example.values.has(column))
  }

  row = sheet.rows.get(name) else return []
  sheet.columns.filter(column => not row.has(column) and example.values.has(column)).sorted()
}

fn value_in(example: Example, column: Str) -> Text {
  example.values.get(column)?.text() else "missing"
}

fn new_equalities(before: Collection, after: Collection) -> Text {
  var text = ""
  for at in with_fate(:upheld, before, after) {
    statement = after.conjectures[at].statement
    known = Set.of(equality_cases(statement, before.examples))
    added = equality_cases(statement, after.examples).filter(name => not known.has(name))
    if not added.is_empty() {
      text += report.with_remark(after, at, "now also equal in {names(added)}")
    }
  }

  text
}

fn totals(collection: Collection, effort: Effort) -> Text {
  reach = if effort.is_complete {
    "which is all of the short ones"
  } else {
    "and then the budget ran out"
  }

  standing = collection.conjectures.count(one => one.is_standing())
  theorems = collection.conjectures.count(one => one.is_theorem())
  proved = if theorems > 0 { ", {theorems} proved" } else { "" }
  "Tried {effort.tried.with_noun("formula", "formulas")}, {reach}.\n"
    + "{standing} standing, {collection.refuted().size} refuted{proved}.\n"
}
