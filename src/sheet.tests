import ./example { Example }
import ./helpers { examples_of, rows_of, value_of }
import ./rows { with_additions }

fn refusal(text: Str) -> Text {
  _ = parse(text) catch e { return "{e}" }
  "accepted"
}

test "cells are numbers, labels, unknown or blank" {
  expect parse("name,dim,cm\nA, -3 ,Yes\n,,\nB,,FALSE\nC,?,\n").rows
    == rows_of("A: dim=-3 cm=yes; B: cm=no; C: dim=?")
}

test "a spreadsheet's separators, byte-order mark and spare column are accepted" {
  text = "\u{feff}name|dim|\r\nK(2,3)|3|\r\n".replace("|", each(";", "\t"))
  expect parse(text).rows == rows_of("K(2,3): dim=3")
  expect parse("name,|G|\nS3,6").rows == rows_of("S3: |G|=6")
}

test "a quoted first heading may hold another separator" {
  expect parse("\"ring, ideal\";dim\nA;3").rows == rows_of("A: dim=3")
}

test "Persian digits and answers are understood" {
  expect parse("نام,بعد,كامل\nمثال ۱,\u{200e}−۱۲,بله\nB,؟,خير\n").rows
    == rows_of("مثال 1: بعد=-12 کامل=yes; B: بعد=? کامل=no")
}

test "a number may have any length" {
  digits = "7".repeat(6000)
  expect parse("name,order\nM,{digits}").rows["M"]["order"]?.text() == digits
}

test "a number that may have been rounded is refused" {
  expect refusal("name,dim\nA,{each("1.5", "2.0", "1E+20", "inf", "-")}")
    == "line 2: dim has to be a whole number, yes, no, ? or blank"
}

test "a mistake is reported with its line" {
  expect refusal("") == "line 1: expected headings, such as name,dim,depth"
  expect refusal("name,dim\n,1") == "line 2: the first cell has to be the example's name"
  expect refusal("name,dim\nA1,1\nA۱,1") == "line 3: there's already a row for A1"
  expect refusal("name,dim,\nA,1,2") == "line 2: column 3 has a value, but no heading"
  expect parse("name,dim\nA\u{1b},1") fails SheetError { line: 2, problem: :unprintable_name, .. }
  expect parse("name,dim, dim") fails SheetError {
    line: 1,
    problem: :not_csv(:duplicate_column),
    ..,
  }

  expect parse("name,dim\nA") fails SheetError { line: 2, problem: :not_csv(:wrong_cell_count), .. }
}

test "a row that starts with name and can't be read seems to repeat the headings" {
  start = each("name", "\u{feff}name ", "\"name\"")
  (top, rest) = each(
    ("name,dim\nA,1", ",dim"),
    ("ring;dim\nA;1", ";1.5"),
    ("name,0\nA,1", ",0,1"),
    ("name,0,1\nA,1,2", ",0"),
    ("name,0\nname,0", ",0"),
  )

  expect refusal("{top}\n{start}{rest}\n").starts_with("line 3: the headings seem to be repeated (")
}

test "another row's mistake isn't blamed on the headings" {
  expect refusal("name,dim\nname,1\nA,x")
    == "line 3: dim has to be a whole number, yes, no, ? or blank"
  expect refusal("name\nname") == "line 1: expected headings, such as name,dim,depth"
}

test "a row that's too long is refused for that, even if it goes on to break a quote" {
  expect refusal("name,dim\n{each("A", "name")},1,2,\"x")
    == "line 2: a row has a different number of cells than the header"
}

test "a first row with a value is blamed for that, before any other mistake" {
  expect refusal("\n\n" + each("\"a\nb\",3,3", "A,3, 3", "A\u{1b},3", "A,3\nname,x"))
    .starts_with("line 3: the headings seem to be missing")
}

test "damaged text is read or refused, without a panic" (position: u8, inserted: Text) {
  var text = "name,dim,cm\n\"A, B\",-3,yes\nC,?,\n"
  text.insert(Int(position) % text.size, inserted)
  _ = refusal(text)
}

test "written examples read back" {
  examples = each("K(2,3): dim=-3 cm=yes; B: cm=no; C:", "A: name=1")
  expect parse(write(examples_of(examples))).rows == rows_of(examples)
}

table Name        | typed: Str {
  heading         | "name"
  comma           | "K(2,3)"
  semicolon       | "I; J"
  quotes          | `"a"`
  unknown         | "?"
  digit           | "2"
  persian         | "کوهن\u{200c}مکالی"
  byte_order_mark | "A\u{feff}B"
}

data Entry { example: Name, column: Name, number: Int? }

test "every export reads back, whatever its names and however few its values" (
  entries: List<Entry>,
) {
  var examples = Examples(), expected = Rows()
  for entry in entries {
    edit example = examples.get_or_insert(entry.example.typed, Example {})
    edit row = expected.get_or_insert(entry.example.typed, Row())
    number = entry.number else continue
    example.values[entry.column.typed] = value_of("{number}")
    row[entry.column.typed] = value_of("{number}")
  }

  expect parse(write(examples)).rows == expected
}

fn quoted(cell: Str) -> Text { "\"" + cell.replace("\"", "\"\"") + "\"" }

test "a name that was accepted reads back from an export, however it was typed" (
  column: List<Name>,
  name: List<Name>,
  rest: Text,
) {
  padding = each("", "\u{feff}", " \u{200c}")
  cells = [column, name].map(pieces => {
    quoted(padding + pieces.map(piece => piece.typed).join(padding) + rest + padding)
  })

  // A blank or unprintable name is never saved, so it can't be exported.
  rows = (parse(",{cells[0]}\n{cells[1]},3").rows) catch e {
    expect e.problem is :no_heading(_)
      | :no_name
      | :unprintable_name
      | :repeated_headings(:no_heading(_))
    return
  }

  // The example is saved already, since `add` wouldn't start one that's called `name`.
  saved = Map.of(rows.keys(), known => (known, Example {}))
  expect parse(write(with_additions(saved, rows))).rows == rows
}

test "what's quoted has no say in the separator" (heading: List<Name>, column: Name, name: Name) {
  separator = each(",", ";", "\t")
  first_heading = quoted(heading.map(piece => piece.typed).join("") + "s")
  lines = [[first_heading, quoted(column.typed)], [quoted(name.typed), "3"]]
  text = lines.map(cells => cells.join(separator)).join("\n")
  if column is :unknown | :digit {
    expect parse(text) fails SheetError { line: 1, problem: :values_for_headings, .. }
  } else {
    expect parse(text).rows[name.typed][column.typed] == value_of("3")
  }
}

table Cell | typed: Str | means: Str? {
  blank    | " "        | none
  unknown  | "?"        | "?"
  puzzled  | "؟"        | "?"
  zero     | "0"        | "0"
  negative | "−۱۲"      | "-12"
  yes      | "TRUE"     | "yes"
  no       | "نه"       | "no"
}

test "each cell lands in its own row and column" (cells: List<Cell>) {
  width = each(1, 7, 40)
  var text = "name" + List.filled_by(width, at => ",c{at}").join("")
  var expected = List<Text>()
  for number in 0..12 {
    text += "\nR{number}"
    var meant: Text = "R{number}:"
    for at in 0..width {
      cell = (cells + Cell.all)[(number * width + at) % (cells.size + Cell.all.size)]
      text += ",{cell.typed}"
      if cell.means is some(value) { meant += " c{at}={value}" }
    }

    expected.push(meant)
  }

  expect parse(text).rows == rows_of(expected.join(";"))
}

table FirstCell | typed: Str       | marks_headings: Bool {
  heading       | "name"           | true
  padded        | " name\u{200f}"  | true
  blank         | ""               | true
  spaces        | "  "             | true
  capital       | "Name"           | false
  example       | "\"skew lines\"" | false
  number        | "7"              | false
}

const written_values: List<Str> = [
  "0", "-3", "+4", " −۱۲ ", "\"5\"", "123456789012345678901234567890", "?", "؟",
  "yes", "TRUE", "بله", "بلي", "آری", "No", "false", "خير", "نه",
]

test "a first row with a value is refused, unless it starts with name or a blank" (
  start: FirstCell,
  words: List<Bool>,
  position: u8,
) {
  // The other cells are headings that only resemble values, or are blank.
  var cells: List<Text> = List.filled_by(words.size, at => if words[at] { "{at}no" } else { "" })
  separator = each(",", ";", "\t")
  first_row = start.typed + separator
  expect parse(first_row + cells.join(separator)).rows == Rows()

  value = each(written_values)
  cells.insert(Int(position) % (cells.size + 1), value)
  if start.marks_headings {
    expect parse(first_row + cells.join(separator)).rows == Rows()
  } else {
    // An example may well have the same value twice, as headings can't.
    if each(false, true) { cells.push(value) }
    expect refusal("\n" + first_row + cells.join(separator))
      .starts_with("line 2: the headings seem to be missing")
  }
}
