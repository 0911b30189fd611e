// Describes conjectures, with their evidence.
import ./collection { Collection, Conjecture, id_of }
import ./example { Examples }
import ./spelling { in_line, normalized }
import ./statement { Statement }

// A list names this many of a conjecture's equality cases, and counts the rest.
const names_in_a_list = 5

// The number may be typed with its parentheses, or without.
pub fn position_of(id: Str, collection: Collection) -> Int? {
  typed = normalized(id)
  digits = if typed.strip_prefix("(") is some(rest) {
    try rest.strip_suffix(")")
  } else {
    typed[..]
  }

  number = try digits.parse_digits(10)
  if 1 <= number <= collection.conjectures.size { number - 1 } else { none }
}

pub fn standing(collection: Collection, only_stated: Bool = false) -> Text {
  positions = positions_to_list(collection, only_stated, one => one.is_standing())
  if positions.is_empty() { return none_is("standing", only_stated) }
  entries(collection, most_equalities_first(collection, positions))
}

pub fn refuted(collection: Collection, only_stated: Bool = false) -> Text {
  positions = positions_to_list(collection, only_stated, one => one.is_refuted())
  if positions.is_empty() { return none_is("refuted", only_stated) }
  entries(collection, positions)
}

pub fn theorems(collection: Collection) -> Text {
  positions = positions_to_list(collection, only_stated: false, one => one.is_theorem())
  if positions.is_empty() { return "No theorem is recorded.\n" }
  entries(collection, positions)
}

fn none_is(status: Str, only_stated: Bool) -> Text {
  if only_stated { "No stated conjecture is {status}.\n" } else { "No conjecture is {status}.\n" }
}

fn positions_to_list(
  collection: Collection,
  only_stated: Bool,
  is_wanted: fn(Conjecture) -> Bool,
) -> List<Int> {
  collection.positions_where(at => {
    conjecture = collection.conjectures[at]
    is_wanted(conjecture) and (conjecture.is_stated or not only_stated)
  })
}

// Describes one conjecture, and names all of its equality cases.
pub fn in_full(collection: Collection, at: Int) -> Text {
  entry(collection, at, collection.examples.size)
}

pub fn most_equalities_first(collection: Collection, positions: [Int]) -> List<Int> {
  ranked = positions.map(at => {
    (-equality_cases(collection.conjectures[at].statement, collection.examples).size, at)
  })

  ranked.sorted().map(((_, at)) => at)
}

pub fn entries(collection: Collection, positions: [Int]) -> Text {
  positions.map(at => entry(collection, at, names_in_a_list)).join("")
}

fn entry(collection: Collection, at: Int, max_names: Size) -> Text {
  conjecture = collection.conjectures[at]
  statement = conjecture.statement
  if conjecture.counterexample is some(name) {
    return with_remark(
      collection,
      at,
      mark_of(conjecture) + refutation(statement, name, collection.examples),
    )
  }

  fits = collection.examples.count((_, example) => statement.verdict(example) is :strict | :equal)
  equal = equality_cases(statement, collection.examples)
  var remark = mark_of(conjecture)
  if refuted_original(statement, collection) is some(was) { remark += "rescues {id_of(was)}; " }
  remark += "fits {fits.with_noun("example", "examples")}; "
  remark += if equal.is_empty() {
    "never equal"
  } else {
    "equal in {equal.size}: {names(equal, max_names)}"
  }

  with_remark(collection, at, remark)
}

fn mark_of(conjecture: Conjecture) -> Text {
  if conjecture.source is some(source) { return "proved ({source}); " }
  if conjecture.is_stated { "stated; " } else { "" }
}

pub fn with_remark(collection: Collection, at: Int, remark: Str) -> Text {
  "{id_of(at).pad_end(5)} {collection.conjectures[at].statement}\n        {remark}\n"
}

fn refutation(statement: Statement, name: Str, examples: Examples) -> Text {
  example = examples[name]
  bound = statement.bound.evaluate(example) else panic("a counterexample has the values")
  value = example.values[statement.target]
  "refuted by {in_line(name)}, where {in_line(statement.target)} is {value} and the bound is {bound}"
}

// Returns the latest refuted conjecture that the statement is a special case of.
fn refuted_original(statement: Statement, collection: Collection) -> Int? {
  collection.conjectures.find_last_where(
    one => one.is_refuted() and statement.is_case_of(one.statement)
  )
}

pub fn equality_cases(statement: Statement, examples: Examples) -> List<Text> {
  claim every name: Text {
    result.has(name)
      == (examples.get(name) is some(example) and statement.exact_verdict(example) is :equal)
  }

  examples.filter_map((name, example) => if statement.verdict(example) is :equal {
    name
  } else {
    none
  })
}

pub fn names(all: [Text], max_names: Size = names_in_a_list) -> Text {
  listed = all.first_items(max_names).map(name => in_line(name)).join(", ")
  if all.size > max_names { "{listed} and {all.size - max_names} more" } else { listed }
}
