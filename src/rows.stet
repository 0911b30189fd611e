// Merges incoming rows with the saved examples, as additions or as corrections.
import ./columns { columns_where, last_holder, no_value_for }
import ./example { Example, Examples, Value, no_example_named }

// A none says that the value is unknown. A column that the row is silent about has no entry.
pub type Row = Map<Text, Value?>

// Rows by the names of their examples.
pub type Rows = Map<Text, Row>

// The first heading of an export. A row that starts with it is taken for headings.
pub const name_heading = "name"

// Repeated headings are refused in two places, both with these words. If they can't be read as a
// row, as with name,dim, that's a `sheet.Problem`. If they can, as with name,0,1, it's a
// `MergeError`, since only the collection knows whether an older program saved such an example.
pub const headings_seem_repeated = "the headings seem to be repeated"

pub type MergeError =
  | conflict(name: Text, column: Text, saved: Value, given: Value)
  | repeated_headings  // See `headings_seem_repeated`.
  | no_such_example(name: Text)
  | no_such_column(column: Text)
  | mixed_column(column: Text, has_number: Text, has_label: Text)

pub MergeError is Shown {
  fn text(self) -> Text {
    match self {
      :conflict(name, column, saved, given) =>
        "{name} is saved with {column} = {saved}, not {given}. To change it, use `correct`"
      :repeated_headings =>
        "{headings_seem_repeated}. A new example can't be called `{name_heading}`"
      :no_such_example(name) => "{no_example_named(name)}. To add it, use `add`"
      :no_such_column(column) => "{no_value_for(column)}. To start that column, use `add`"
      :mixed_column(column, has_number, has_label) =>
        "{column} is a number for {has_number}, but yes or no for {has_label}"
    }
  }
}

// The value that a row gives for a column. It's none for a `?` and for a blank.
spec fn given_value(rows: Rows, name: Text, column: Text) -> Value? {
  try (try rows.get(name)).get(column)
}

spec fn saved_value(examples: Examples, name: Text, column: Text) -> Value? {
  (try examples.get(name)).values.get(column)
}

spec fn value_once_added(saved: Examples, rows: Rows, name: Text, column: Text) -> Value? {
  given_value(rows, name, column) else saved_value(saved, name, column)
}

// True if `now` has the saved examples and the rows, with all of their values and no others.
pub spec fn is_addition(now: Examples, saved: Examples, rows: Rows) -> Bool {
  every name: Text {
    now.has(name) == (saved.has(name) or rows.has(name)) and every column: Text {
      saved_value(now, name, column) == value_once_added(saved, rows, name, column)
    }
  }
}

// True if no row starts an example called `name` or contradicts a saved value, and no column would
// hold both numbers and labels.
pub spec fn can_add(saved: Examples, rows: Rows) -> Bool {
  if rows.has("name") and not saved.has("name") { return false }
  if any name, row in rows { contradicts(row, saved.get(name) else Example {}) } { return false }
  every column: Text {
    is_of_one_kind(name => value_once_added(saved, rows, name, column))
  }
}

spec fn contradicts(row: Row, saved: Example) -> Bool {
  any column, cell in row {
    cell is not none and saved.values.has(column) and saved.values.get(column) != cell
  }
}

spec fn is_of_one_kind(value_of: fn(Text) -> Value?) -> Bool {
  not ((any name: Text { value_of(name) is some(:number(_)) })
    and any name: Text { value_of(name) is some(:label(_)) })
}

// Adds new examples, and fills in values that were missing.
pub fn with_additions(saved: Examples, rows: Rows) -> Examples {
  claim succeeds == can_add(saved, rows)
  claim if succeeds { is_addition(result, saved, rows) }

  // No saved value is changed or lost.
  claim if succeeds {
    every name, example in saved { result.get(name) is some(now) and now.extends(example) }
  }

  if rows.has(name_heading) and not saved.has(name_heading) { fail MergeError.repeated_headings }

  var examples = saved
  for name, row in rows {
    invariant every other: Text {
      every column: Text {
        saved_value(examples, other, column)
          == if _rest.has(other) {
            saved_value(saved, other, column)
          } else {
            value_once_added(saved, rows, other, column)
          }
      }
    }

    examples[name] = filled_in(name, saved.get(name) else Example {}, row)
  }

  check_kinds(examples)
  examples
}

fn filled_in(name: Str, saved: Example, row: Row) -> Example {
  claim fails == contradicts(row, saved)
  claim if succeeds { result.extends(saved) }
  claim if succeeds {
    every column: Text {
      result.values.get(column)
        == if row.get(column) is some(some(given)) { given } else { saved.values.get(column) }
    }
  }

  var example = saved
  for column, cell in row {
    given = cell else continue
    if saved.values.get(column) is some(value) and value != given {
      fail MergeError.conflict(name, column, value, given)
    }

    example.values[column] = given
  }

  example
}

spec fn value_once_corrected(saved: Examples, rows: Rows, name: Text, column: Text) -> Value? {
  is_named = rows.get(name) is some(row) and row.has(column)
  if is_named { given_value(rows, name, column) } else { saved_value(saved, name, column) }
}

// True if `now` has the same examples, with the rows' values in the cells that they name, and the
// saved values in all the others.
pub spec fn is_correction(now: Examples, saved: Examples, rows: Rows) -> Bool {
  every name: Text {
    now.has(name) == saved.has(name) and every column: Text {
      saved_value(now, name, column) == value_once_corrected(saved, rows, name, column)
    }
  }
}

// A column exists for as long as some example has a value in it.
spec fn has_column(examples: Examples, column: Text) -> Bool {
  any _, example in examples { example.values.has(column) }
}

pub spec fn starts_no_column(now: Examples, saved: Examples) -> Bool {
  every _, example in now {
    every column, _ in example.values { has_column(saved, column) }
  }
}

spec fn corrects_saved_columns(rows: Rows, saved: Examples) -> Bool {
  every _, row in rows {
    every column, _ in row { has_column(saved, column) }
  }
}

// True if the rows name only saved examples and columns, and no column would hold both numbers and
// labels.
pub spec fn can_correct(saved: Examples, rows: Rows) -> Bool {
  if any name, _ in rows { not saved.has(name) } { return false }
  if not corrects_saved_columns(rows, saved) { return false }
  every column: Text {
    is_of_one_kind(name => value_once_corrected(saved, rows, name, column))
  }
}

// Replaces saved values, and erases those that a row calls unknown.
pub fn with_corrections(saved: Examples, rows: Rows) -> Examples {
  claim succeeds == can_correct(saved, rows)
  claim if succeeds { is_correction(result, saved, rows) }
  claim if succeeds { starts_no_column(result, saved) }

  // An example that no row names is left alone.
  claim if succeeds {
    every name: Text {
      rows.has(name) or identical(result.get(name), saved.get(name))
    }
  }

  var examples = saved
  for name, row in rows {
    invariant every other: Text {
      every column: Text {
        saved_value(examples, other, column)
          == if _rest.has(other) {
            saved_value(saved, other, column)
          } else {
            value_once_corrected(saved, rows, other, column)
          }
      }
    }

    example = saved.get(name) else fail MergeError.no_such_example(name)
    examples[name] = corrected(example, row)
  }

  check_corrected_columns(rows, saved)
  check_kinds(examples)
  examples
}

fn corrected(take example: Example, row: Row) -> Example {
  claim every column: Text {
    result.values.get(column)
      == if row.get(column) is some(cell) { cell } else { (old example).values.get(column) }
  }

  for column, cell in row {
    if cell is some(value) {
      example.values[column] = value
    } else {
      example.values.swap_remove(column)
    }
  }

  example
}

// A correction under a misspelled heading would otherwise leave the wrong value in place.
fn check_corrected_columns(rows: Rows, saved: Examples) {
  claim succeeds == corrects_saved_columns(rows, saved)

  columns = columns_where(saved, _ => true)
  for _, row in rows {
    for column, _ in row {
      if not columns.has(column) { fail MergeError.no_such_column(column) }
    }
  }
}

// A label that was typed as 1 in one row would otherwise be passed over as missing.
fn check_kinds(examples: Examples) {
  claim succeeds
    == every column: Text { is_of_one_kind(name => saved_value(examples, name, column)) }

  labels = columns_where(examples, value => value is :label(_))
  for column in columns_where(examples, value => value is :number(_)) {
    if not labels.has(column) { continue }
    fail MergeError.mixed_column(
      column,
      last_holder(examples, column, value => value is :number(_)) else panic("it has a number"),
      last_holder(examples, column, value => value is :label(_)) else panic("it has a label"),
    )
  }
}
