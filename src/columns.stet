// Checks the names in a new statement. With a misspelled one, it would apply to no example, and so
// would stand for good.
import ./example { Examples, no_value_for }
import ./formula { Formula }
import ./statement { Statement }

pub type ColumnError = no_value(Text) | not_a_property(Text) | not_a_label(Text)

pub ColumnError is Shown {
  fn text(self) -> Text {
    match self {
      :no_value(column) => no_value_for(column)
      :not_a_property(column) => "{column} is yes or no, so it can only be a condition"
      :not_a_label(column) => "{column} is a number, so it can't be a condition"
    }
  }
}

spec fn holds(examples: Examples, column: Text, wants_number: Bool) -> Bool {
  any _, example in examples {
    example.values.get(column) is some(value) and (value is :number(_)) == wants_number
  }
}

// True if some example has a number for each property, and some has a yes or a no for each label.
pub spec fn names_saved_columns(statement: Statement, examples: Examples) -> Bool {
  holds(examples, statement.target, wants_number: true)
    and (every name: Text {
      if statement.bound.mentions(name) { holds(examples, name, wants_number: true) }
    })
    and every condition in statement.conditions {
      holds(examples, condition.label, wants_number: false)
    }
}

pub fn check_columns(statement: Statement, examples: Examples) {
  claim succeeds == names_saved_columns(statement, examples)

  check_column(statement.target, examples, wants_number: true)
  for name in properties_in(statement.bound) { check_column(name, examples, wants_number: true) }
  for condition in statement.conditions {
    check_column(condition.label, examples, wants_number: false)
  }
}

fn check_column(column: Text, examples: Examples, wants_number: Bool) {
  claim succeeds == holds(examples, column, wants_number)

  var has_value = false
  for _, example in examples {
    value = example.values.get(column) else continue
    if (value is :number(_)) == wants_number { return }
    has_value = true
  }

  if not has_value { fail ColumnError.no_value(column) }
  fail if wants_number {
    ColumnError.not_a_property(column)
  } else {
    ColumnError.not_a_label(column)
  }
}

fn properties_in(formula: Formula) -> List<Text> {
  claim every name: Text { result.has(name) == formula.mentions(name) }

  match formula {
    :property(name) => [name]
    :constant(_) => []
    :unary(_, operand) => properties_in(operand)
    :binary(_, left, right) => properties_in(left) + properties_in(right)
  }
}
