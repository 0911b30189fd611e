// Short ways to write examples and formulas in tests.
import big { Integer }
import ./example { Example, Examples, Value }
import ./formula { Formula }
import ./rows { Row, Rows }
import ./statement { Statement }

pub fn depth() -> Formula { :property("depth") }
pub fn dim() -> Formula { :property("dim") }

pub fn value_of(text: Str) -> Value {
  if text == "yes" or text == "no" { return :label(text == "yes") }
  :number(Integer.parse_decimal(text) else panic("expected a number, yes or no"))
}

// Reads text such as "dim=3 cm=yes".
pub fn example_of(text: Str) -> Example {
  var example = Example {}
  for word in text.words() {
    (column, some(value)) = word.cut('=') else panic("expected column=value")
    example.values[column] = value_of(value)
  }

  example
}

// Reads text such as "A: dim=3 cm=yes; B: dim=?".
pub fn rows_of(text: Str) -> Rows {
  var rows = Rows()
  for part in text.split(';') {
    (name, some(cells)) = part.cut(':') else panic("expected name: cells")
    var row = Row()
    for word in cells.words() {
      (column, some(value)) = word.cut('=') else panic("expected column=value")
      row[column] = if value == "?" { none } else { value_of(value) }
    }

    rows[name.trim()] = row
  }

  rows
}

// Reads text such as "A: dim=3 cm=yes; B: dim=2".
pub fn examples_of(text: Str) -> Examples {
  var examples = Examples()
  for part in text.split(';') {
    (name, some(cells)) = part.cut(':') else panic("expected name: cells")
    examples[name.trim()] = example_of(cells)
  }

  examples
}

pub fn depth_at_most_dim() -> Statement {
  Statement { target: "depth", direction: :at_most, bound: dim() }
}

pub fn depth_at_least_dim() -> Statement {
  Statement { target: "depth", direction: :at_least, bound: dim() }
}
