// Examples as CSV: a row of headings, and then a row for each example, with its name first.
import big { Integer }
import csv
import system
import ./columns { labels_of, properties_of }
import ./example { Examples, Value }
import ./rows { Row, Rows, headings_seem_repeated, name_heading }
import ./spelling { normalized }

// `columns` has the headings after the first. A row has no entry for those that it leaves blank.
pub data Sheet { columns: List<Text>, rows: Rows }

pub spec fn Sheet.leaves_blank(self, name: Text, column: Text) -> Bool {
  @columns.has(column) and @rows.get(name) is some(row) and not row.has(column)
}

pub data SheetError { line: Int, problem: Problem }

pub type Problem =
  | not_csv(csv.ErrorKind)
  | no_headings
  | values_for_headings
  | repeated_headings(cause: Problem)  // See `headings_seem_repeated`, in rows.stet.
  | no_heading(position: Int)
  | no_name
  | unprintable_name
  | repeated_name(Text)
  | not_a_value(column: Text)

pub SheetError is Shown {
  fn text(self) -> Text { "line {@line}: {@problem}" }
}

pub Problem is Shown {
  fn text(self) -> Text {
    match self {
      :not_csv(kind) => "{kind.message()}"
      :no_headings => "expected headings, such as name,dim,depth"
      :values_for_headings =>
        "the headings seem to be missing. Start with a row like name,dim,depth"
      :repeated_headings(cause) => "{headings_seem_repeated} ({cause.text()})"
      :no_heading(position) => "column {position} has a value, but no heading"
      :no_name => "the first cell has to be the example's name"
      :unprintable_name => "a name has a line break or another control character"
      :repeated_name(name) => "there's already a row for {name}"
      :not_a_value(column) => "{column} has to be a whole number, yes, no, ? or blank"
    }
  }
}

pub fn parse(text: Str) -> Sheet {
  claim if succeeds {
    last parse_rows(read) returned sheet and read == text and identical(sheet, result)
  }

  parse_rows(text) catch e {
    error = match e {
      csv.ParseError(cause) => SheetError { line: cause.line, problem: :not_csv(cause.kind) }
      SheetError(cause) => cause
    }

    fail SheetError { ..error, problem: likeliest_problem(error, text) }
  }
}

// A row is often refused because it's an example in place of headings, or the other way around. It
// has to be read again to tell, since `named_reader` gives no cells of a first row with two alike,
// such as A,3,3, or of a later row with the wrong length.
fn likeliest_problem(error: SheetError, text: Str) -> Problem {
  var reader = csv.reader(text, separator_of(text)), is_first = true
  while reader.next() catch csv.ParseError(_) { false } {
    if reader.line == error.line {
      cells = reader.row.map(cell => normalized(cell))
      if is_first and looks_like_example(cells) { return :values_for_headings }
      if not is_first and cells[0] == name_heading { return :repeated_headings(error.problem) }
      break
    }

    is_first = false
  }

  error.problem
}

// An export starts with `name` or a blank, so it's accepted whatever its columns are called.
fn looks_like_example(cells: [Text]) -> Bool {
  cells[0] != name_heading and cells[0] != "" and cells[1..].any(cell => is_value(cell))
}

fn is_value(cell: Str) -> Bool { is_unknown(cell) or parse_value(cell) is not none }

fn parse_rows(text: Str) -> Sheet {
  // The text is read to its end. Every read but the headings' and the last gives `add_row` a row.
  claim if succeeds { last csv.Reader.next returned false }
  claim if succeeds {
    add_row.calls.size == csv.Reader.next.calls.size - 2 and add_row never failed
  }

  claim if succeeds {
    every add_row(_, _, cells) returned _ {
      cells.all(cell => cell.is_empty()) or result.rows.has(cells[0])
    }
  }

  var reader = csv.named_reader(text, separator_of(text))
  reader.rename_columns(heading => normalized(heading))
  var rows = Rows()
  {
    if reader.names.size < 2 { fail Problem.no_headings }
    if looks_like_example(reader.names) { fail Problem.values_for_headings }
    for heading in reader.names { check_printable(heading) }
    while reader.next() {
      invariant every add_row(_, _, cells) returned _ {
        cells.all(cell => cell.is_empty()) or rows.has(cells[0])
      }

      add_row(edit rows, reader.names, reader.row.map(cell => normalized(cell)))
    }
  } catch Problem(problem) {
    fail SheetError { line: reader.line, problem }
  }

  Sheet { columns: reader.names[1..], rows }
}

// Whatever ends the first heading is the separator. Counting would be misled by K(2,3) or |G|.
fn separator_of(text: Str) -> csv.Separator {
  var is_quoted = false
  for byte in text.bytes {
    if byte == '"' { is_quoted = not is_quoted }
    if not is_quoted and byte is ',' | ';' | '\t' { return byte }
  }

  ','
}

fn add_row(edit rows: Rows, headings: [Text], cells: [Text]) {
  require headings.size == cells.size
  claim every name, row in old rows { rows.get(name) == row }

  // A row that isn't blank is kept, with all of its cells.
  claim every at in 0..cells.size {
    if succeeds and not cells[at].is_empty() {
      rows.get(cells[0]) is some(row) and (at == 0 or row.has(headings[at]))
    }
  }

  // Each of its entries is what a cell under that heading says.
  claim if succeeds and cells.any(cell => not cell.is_empty()) {
    every column, value in rows[cells[0]] {
      any at in 1..cells.size {
        headings[at] == column
          and not cells[at].is_empty()
          and parse_cell(column, cells[at]) returns read
          and read == value
      }
    }
  }

  if cells.all(cell => cell.is_empty()) { return }
  name = cells[0]
  if name.is_empty() { fail Problem.no_name }
  check_printable(name)
  if rows.has(name) { fail Problem.repeated_name(name) }

  var row = Row()
  for at in 1..cells.size {
    if cells[at].is_empty() { continue }
    if headings[at].is_empty() { fail Problem.no_heading(at + 1) }
    row[headings[at]] = parse_cell(headings[at], cells[at])
  }

  rows[name] = row
}

fn check_printable(name: Str) {
  if name.chars.any(character => character.is_unsafe_to_print()) { fail Problem.unprintable_name }
}

fn parse_cell(column: Str, cell: Str) -> Value? {
  claim if cell is "?" | "؟" { succeeds and result is none }

  if is_unknown(cell) { return none }
  value = parse_value(cell) else fail Problem.not_a_value(column)
  value
}

fn is_unknown(cell: Str) -> Bool { cell is "?" | "؟" }

fn parse_value(cell: Str) -> Value? {
  match cell.lower_ascii() {
    "yes" | "true" | "بله" | "بلی" | "آری" => :label(true)
    "no" | "false" | "خیر" | "نه" => :label(false)
    else => :number(try Integer.parse_decimal(cell, system.no_limit))
  }
}

// Writes the examples in a form that `parse` reads back.
pub fn write(examples: Examples) -> Text {
  var columns = properties_of(examples) + labels_of(examples)
  if columns.is_empty() { columns.push("") }  // `parse` refuses a file with no separator.
  var writer = csv.Writer.for_programs(',', line_ending: :lf)
  first_heading: List<Text> = [if columns.has(name_heading) { "" } else { name_heading }]
  writer.write_row(first_heading + columns)
  for name, example in examples {
    var cells: List<Text> = [name]
    for column in columns { cells.push(example.values.get(column)?.text() else "") }
    writer.write_row(cells)
  }

  writer.take_text()
}
