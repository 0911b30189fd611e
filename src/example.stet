// What the group knows about its example objects.
import big { Integer }
import bytes { Bytes }

pub type Value = number(Integer) | label(Bool)

pub Value is Bytes

pub Value is Shown {
  fn text(self) -> Text {
    match self {
      :number(number) => "{number}"
      :label(answer) => if answer { "yes" } else { "no" }
    }
  }
}

// An object's values, by column. A value that's missing has no entry.
pub data Example { values: Map<Text, Value> = Map() }

// Examples by their names, in the order that they arrived.
pub type Examples = Map<Text, Example>

// Two refusals begin with these words.
pub fn no_example_named(name: Str) -> Text { "no saved example is named {name}" }

// True if this has all of the values that `earlier` has, and perhaps more.
pub spec fn Example.extends(self, earlier: Example) -> Bool {
  every column, value in earlier.values { @values.get(column) == value }
}
