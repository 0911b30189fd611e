// Short ways to write examples and formulas in tests.
import big { Integer }
import ./example { Example, Value }
import ./formula { Formula }
import ./statement { Statement }

pub fn depth() -> Formula { :property("depth") }
pub fn dim() -> Formula { :property("dim") }

pub fn value_of(text: Str) -> Value {
  if text == "yes" or text == "no" { return :label(text == "yes") }
  :number(Integer.parse_decimal(text) else panic("expected a number, yes or no"))
}

// Reads text such as "dim=3 cm=yes".
pub fn example_of(text: Str) -> Example {
  var example = Example {}
  for word in text.words() {
    (column, some(value)) = word.cut('=') else panic("expected column=value")
    example.values[column] = value_of(value)
  }

  example
}

pub fn depth_at_most_dim() -> Statement {
  Statement { target: "depth", direction: :at_most, bound: dim() }
}

pub fn depth_at_least_dim() -> Statement {
  Statement { target: "depth", direction: :at_least, bound: dim() }
}
