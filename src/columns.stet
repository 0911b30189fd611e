// Which columns have values, and of which kind. Nothing else records that a column exists.
import ./example { Examples, Value }
import ./formula { Formula }
import ./statement { Statement }

// Returns the columns where some example has a wanted value, in the order that they're met.
pub fn columns_where(examples: Examples, is_wanted: fn(Value) -> Bool) -> Set<Text> {
  claim every column in result {
    any _, example in examples {
      example.values.get(column) is some(value) and is_wanted(value)
    }
  }

  claim every _, example in examples {
    every column, value in example.values { result.has(column) or not is_wanted(value) }
  }

  var columns = Set<Text>()
  for _, example in examples {
    for column, value in example.values {
      if is_wanted(value) { columns.add(column) }
    }
  }

  columns
}

// Returns the columns that hold numbers, in order of name.
pub fn properties_of(examples: Examples) -> List<Text> {
  columns_where(examples, value => value is :number(_)).keys().sorted()
}

// Returns the columns that hold yes or no, in order of name.
pub fn labels_of(examples: Examples) -> List<Text> {
  columns_where(examples, value => value is :label(_)).keys().sorted()
}

// Returns the name of the last example that has a wanted value in one column. It stops there, so
// for a few columns it's much quicker than `columns_where`, which visits every cell.
pub fn last_holder(examples: Examples, column: Text, is_wanted: fn(Value) -> Bool) -> Text? {
  claim if result is some(name) {
    examples.get(name) is some(example)
      and example.values.get(column) is some(value)
      and is_wanted(value)
  } else {
    every _, example in examples {
      not (example.values.get(column) is some(value) and is_wanted(value))
    }
  }

  for at in reverse 0..examples.size {
    if examples.value_at(at).values.get(column) is some(value) and is_wanted(value) {
      return examples.key_at(at)
    }
  }

  none
}

// Two refusals begin with these words.
pub fn no_value_for(column: Str) -> Text { "no saved example has a value for {column}" }

pub type ColumnError = no_value(Text) | not_a_property(Text) | not_a_label(Text)

pub ColumnError is Shown {
  fn text(self) -> Text {
    match self {
      :no_value(column) => no_value_for(column)
      :not_a_property(column) => "{column} is yes or no, so it can only be a condition"
      :not_a_label(column) => "{column} is a number, so it can't be a condition"
    }
  }
}

spec fn holds(examples: Examples, column: Text, wants_number: Bool) -> Bool {
  any _, example in examples {
    example.values.get(column) is some(value) and (value is :number(_)) == wants_number
  }
}

// True if some example has a number for each property, and some has a yes or a no for each label.
pub spec fn states_saved_columns(statement: Statement, examples: Examples) -> Bool {
  holds(examples, statement.target, wants_number: true)
    and (every name: Text {
      if statement.bound.mentions(name) { holds(examples, name, wants_number: true) }
    })
    and every condition in statement.conditions {
      holds(examples, condition.label, wants_number: false)
    }
}

// With a misspelled name, a statement would apply to no example, and so would stand for good.
pub fn check_stated_columns(statement: Statement, examples: Examples) {
  claim succeeds == states_saved_columns(statement, examples)

  check_stated_column(statement.target, examples, wants_number: true)
  for name in properties_in(statement.bound) {
    check_stated_column(name, examples, wants_number: true)
  }

  for condition in statement.conditions {
    check_stated_column(condition.label, examples, wants_number: false)
  }
}

fn check_stated_column(column: Text, examples: Examples, wants_number: Bool) {
  claim succeeds == holds(examples, column, wants_number)

  if last_holder(examples, column, _ => true) is none { fail ColumnError.no_value(column) }
  if last_holder(examples, column, value => (value is :number(_)) == wants_number) is not none {
    return
  }

  fail if wants_number {
    ColumnError.not_a_property(column)
  } else {
    ColumnError.not_a_label(column)
  }
}

fn properties_in(formula: Formula) -> List<Text> {
  claim every name: Text { result.has(name) == formula.mentions(name) }

  match formula {
    :property(name) => [name]
    :constant(_) => []
    :unary(_, operand) => properties_in(operand)
    :binary(_, left, right) => properties_in(left) + properties_in(right)
  }
}
