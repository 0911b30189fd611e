// Adding rows: their names, their headings, and the mistakes that refuse a file.
import server/scenarios { read_file_bytes, run_command, write_file }
import ../main {
  expect_refusal, first, missing_headings, refusal, repeated_headings, report_of, stating,
  with_collection, with_no_collection,
}

test "Persian names are matched across keyboards, and printed left to right" with scenarios {
  with_no_collection(() => {
    expect run_command("add - --budget 2", input: "نام,عمق,بعد\nيك,۱,\n").exit_code == 0
    expect run_command("add - --budget 2", input: "نام,بعد\nیک,۱\n").exit_code == 0
    expect run_command("show 2").stdout
      == "(2)   عمق\u{200e} <= بعد\u{200e}\n        fits 1 example; equal in 1: یک\u{200e}\n"
  })
}

test "a stray half-space makes no twin of an example or a column" with scenarios {
  rows = each("name,dim\nحلقه\u{200c},4\n", "name,dim\u{200c}\nحلقه,4\n")
  with_collection(() => {
    expect run_command("add -", input: "name,dim\nحلقه,3\n").exit_code == 0
    expect run_command("add -", input: rows)
      == refusal(1, "حلقه is saved with dim = 3, not 4. To change it, use `correct`")
  })
}

test "an export can be added again, even if no example has a value yet" with scenarios {
  with_no_collection(() => {
    expect run_command("add -", input: "name,dim\nA,?\nB,\n").exit_code == 0
    exported = run_command("export").stdout
    expect run_command("-c copied add -", input: exported).stdout.starts_with("2 examples saved")
  })
}

test "rows with a mistake are refused whole" with scenarios {
  with_collection(() => {
    expect run_command("add -", input: "name,dim\nline,1\nplane,5\n")
      == refusal(1, "plane is saved with dim = 2, not 5. To change it, use `correct`")
    expect run_command("add -", input: "name,dim\nline,1\npoint,x\n")
      == refusal(1, "line 3: dim has to be a whole number, yes, no, ? or blank")
    expect run_command("add -", input: "name,cm\nline,1\n")
      == refusal(1, "cm is a number for line, but yes or no for space")
    expect run_command("correct mended.csv")
      == refusal(1, "no saved example is named two planes. To add it, use `add`")
    write_file("old.csv", [0xe4, 0xc7, 0xe3])
    expect run_command("add old.csv")
      == refusal(1, "the rows aren't UTF-8. Save them as \"CSV UTF-8\"")
    expect run_command("export").stdout == first
  })
}

test "a file without headings is refused" with scenarios {
  command = each("add", "correct")
  with_collection(() => {
    expect run_command("{command} -", input: "skew lines,2,1,no\nplane,3,3,yes\n")
      == refusal(1, missing_headings)
    expect run_command("export").stdout == first
  })
}

test "repeated headings don't become an example" with scenarios {
  with_no_collection(() => {
    joined = "name,0,1,2\nK3,1,3,2\nname,0,1,2\nC4,1,4,4\n"
    expect_refusal("add -", repeated_headings, input: joined)
    _ = report_of("add", "name,0,1,2\nK3,1,3,2\n")
    expect run_command(stating(`"0" >= 1`)).exit_code == 0
    expect_refusal("add -", repeated_headings, input: joined)
  })
}

table Corner | typed: Str {
  name       | "name"
  padded     | "\u{feff}name "
  quoted     | "\"name\""
  blank      | ""
  word       | "ring"
}

table Heading | typed: Str | value: Str {
  zero        | "0"        | "5"
  persian_one | "۱"        | "6"
  yes         | "yes"      | "no"
  unknown     | "?"        | "7"
  word        | "dim"      | "8"
  blank       | ""         | ""
}

data Table { corner: Corner, first_heading: Heading, other_headings: List<Heading> }
type LaterTables = List<Table> where it.size <= 2

fn Table.with_example(self, name: Str) -> Text {
  var drawn = [@first_heading] + @other_headings
  if @corner is :word { drawn.push(:word) }  // Or nothing could tell this row from an example.
  headings = Heading.all.filter(one => drawn.has(one))
  "{@corner.typed},{headings.map(one => one.typed).join(",")}\n"
    + "{name},{headings.map(one => one.value).join(",")}\n"
}

test "tables that are joined are refused, or give just their own examples" (
  top: Table,
  later: LaterTables,
) with scenarios {
  // A table is most often joined to another with the same headings.
  tables = [top, Table { ..top, corner: each(Corner.all) }] + later
  names = List.filled_by(tables.size, at => "E{at}")
  joined = List.filled_by(tables.size, at => tables[at].with_example(names[at])).join("")
  with_no_collection(() => {
    ran = run_command("add - --budget 0", input: joined)
    if ran.exit_code == 0 {
      exported = run_command("export").stdout
      expect exported.lines()[1..].map(line => "{line.cut(',').0}") == names
    } else {
      expect ran.exit_code == 1 and read_file_bytes("conjectures.dat") is none
    }
  })
}
