// What the group knows about its example objects.
import big { Integer }
import bytes { Bytes }

pub type Value = number(Integer) | label(Bool)

pub Value is Bytes

pub Value is Shown {
  fn text(self) -> Text {
    match self {
      :number(number) => "{number}"
      :label(answer) => if answer { "yes" } else { "no" }
    }
  }
}

// An object's values, by column. A value that's missing has no entry.
pub data Example { values: Map<Text, Value> = Map() }

// Examples by their names, in the order that they arrived.
pub type Examples = Map<Text, Example>

// Several refusals begin with these words.
pub fn no_example_named(name: Str) -> Text { "no saved example is named {name}" }
pub fn no_value_for(column: Str) -> Text { "no saved example has a value for {column}" }

// True if this has all of the values that `earlier` has, and perhaps more.
pub spec fn Example.extends(self, earlier: Example) -> Bool {
  every column, value in earlier.values { @values.get(column) == value }
}

// Returns the columns that hold numbers, in order of name.
pub fn properties_of(examples: Examples) -> List<Text> {
  columns_where(examples, value => value is :number(_))
}

// Returns the columns that hold yes or no, in order of name.
pub fn labels_of(examples: Examples) -> List<Text> {
  columns_where(examples, value => value is :label(_))
}

fn columns_where(examples: Examples, is_wanted: fn(Value) -> Bool) -> List<Text> {
  var columns = Set<Text>()
  for _, example in examples {
    for column, value in example.values {
      if is_wanted(value) { columns.add(column) }
    }
  }

  columns.keys().sorted()
}
