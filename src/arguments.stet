// Reads a command's arguments: a file of rows, a name, a statement, a number or a source.
import cli
import io
import ./collection { Collection }
import ./columns { properties_of }
import ./notation
import ./report
import ./sheet { Sheet }
import ./spelling { normalized, trimmed, unmarked }
import ./statement { Statement }

pub type ArgumentError =
  | not_utf8
  | no_such_conjecture(id: Text)
  | no_such_property(name: Text)
  | blank_source
  | unprintable_source

pub ArgumentError is Shown {
  fn text(self) -> Text {
    match self {
      :not_utf8 => "the rows aren't UTF-8. Save them as \"CSV UTF-8\""
      :no_such_conjecture(id) => "there's no conjecture {id}"
      :no_such_property(name) => "there's no property {name}"
      :blank_source => "the source is blank. Say where it's proved"
      :unprintable_source => "the source has a line break or another control character"
    }
  }
}

pub fn read_sheet(file: cli.FileOrDash) -> Sheet {
  claim before sheet.parse(text) {
    last io.Reader.read_all returned whole and text.bytes == whole
  }

  contents = io.reader_or_stdin(file.path()).read_all()
  sheet.parse(contents.utf8() else fail ArgumentError.not_utf8)
}

// An older collection may have a name that today's rules would read as another example's.
pub fn name_to_remove(typed: Str, collection: Collection) -> Text {
  if collection.examples.has(typed) { typed } else { normalized(typed) }
}

// What's pasted is looked up before it's read, since an older collection may have a name that
// today's rules would spell another way.
pub fn statement_from(typed: Str, collection: Collection) -> Statement {
  pasted = unmarked(typed)
  for saved in collection.conjectures {
    if unmarked(saved.statement.text()) == trimmed(pasted) { return saved.statement }
  }

  notation.parse(typed)
}

pub fn position_named(id: Str, collection: Collection) -> Int {
  report.position_of(id, collection) else fail ArgumentError.no_such_conjecture(id)
}

pub fn source_from(typed: Str) -> Text {
  source = unmarked(typed)
  if source.chars.any(character => character.is_unsafe_to_print()) {
    fail ArgumentError.unprintable_source
  }

  if trimmed(source).is_empty() { fail ArgumentError.blank_source }
  trimmed(source)
}

pub fn property_named(typed: Str, collection: Collection) -> Text {
  name = normalized(typed)
  if not properties_of(collection.examples).has(name) { fail ArgumentError.no_such_property(name) }
  name
}
