// Correcting saved values, and what the report says of each cell.
import server/scenarios { CommandResult, run_command }
import ../main {
  first, no_search, no_such_column, refusal, report_of, with_collection, with_no_collection,
}

const kept_heading = "Left blank, and kept (? erases a value)"

// Returns the lines under a heading of a report, or none if it has no such section.
fn section(report: Str, heading: Str) -> List<Text>? {
  rest = try report.cut_text("\n{heading}\n").1
  rest.cut_text("\n\n").0.lines().map(line => "{line}")
}

test "a correction under a misspelled heading is refused" with scenarios {
  (column, cell) = each(("dpeth", "?"), ("Depth", "1"))
  with_collection(() => {
    expect run_command("correct -", input: "name,dim,{column}\nplane,5,\nspace,,{cell}\n")
      == refusal(1, no_such_column(column))
    expect run_command("correct -", input: "name,dim,{column}\nplane,2,\n").exit_code == 0
    expect run_command("export").stdout == first
  })
}

test "a gap that's filled is reported by correct, and not by add" with scenarios {
  with_no_collection(() => {
    _ = report_of("add", "name,dim,depth\nA,2,2\nB,3,\nC,,4\n")
    expect report_of("add", "name,dim\nC,4\n").starts_with("3 examples saved, 0 new.\n\nTried")
    expect report_of("correct", "name,dim,depth\nB,2,1\nC,,1\n") == """
      3 examples saved, 0 new.

      Corrected
      In B: dim was 3, and is now 2
      In B: depth was missing, and is now 1
      In C: depth was 4, and is now 1

      Left blank, and kept (? erases a value)
      In C: dim is still 4

      Tried 0 formulas, and then the budget ran out.
      0 standing, 0 refuted.

      """
  })
}

test "a cell that's cleared is reported as kept, until a ? erases it" with scenarios {
  with_no_collection(() => {
    expect report_of("add", "name,pd,dim\nA,9,2\nB,2,3\nC,,2\n")
      == "3 examples saved, 3 new.\nNew properties: dim, pd\n{no_search}0 standing, 0 refuted.\n"
    expect run_command("state 'pd <= dim'").stdout
      == "(1)   pd <= dim\n        stated; refuted by A, where pd is 9 and the bound is 2\n"
    expect run_command("list --stated")
      == CommandResult { stdout: "No stated conjecture is standing.\n" }
    expect report_of("correct", "name,pd,dim\nC,,3\nB,,\nA,,2\n") == """
      3 examples saved, 0 new.

      Corrected
      In C: dim was 2, and is now 3

      Left blank, and kept (? erases a value)
      In A: pd is still 9
      In B: dim is still 3
      In B: pd is still 2

      Tried 0 formulas, and then the budget ran out.
      0 standing, 1 refuted.

      """
    expect report_of("correct", "name,dim,pd\nA,,?\n") == """
      3 examples saved, 0 new.

      Corrected
      In A: pd was 9, and is now missing

      Left blank, and kept (? erases a value)
      In A: dim is still 2

      Standing again
      (1)   pd <= dim
              stated; fits 1 example; never equal

      Tried 0 formulas, and then the budget ran out.
      1 standing, 0 refuted.

      """
    expect run_command("refuted --stated")
      == CommandResult { stdout: "No stated conjecture is refuted.\n" }
  })
}

test "a kept value is printed as a corrected one is" with scenarios {
  with_no_collection(() => {
    _ = report_of("add", "name,بعد,cm,a-b\nيك,−۱۲۳۴۵,بله,۱\n")
    expect section(report_of("correct", "name,بعد,cm,a-b\nيك, ,\u{200c},\"\"\n"), kept_heading) == [
      "In یک\u{200e}: a-b is still 1",
      "In یک\u{200e}: cm is still yes",
      "In یک\u{200e}: بعد\u{200e} is still -12345",
    ]
  })
}

table Cell | typed: Str | saved: Str {
  blank    | ""         | "missing"
  unknown  | "?"        | "missing"
  one      | "1"        | "1"
  two      | "2"        | "2"
}

data Edit { added: Cell, corrected: Cell }
type Edits = List<[Edit; 3]> where it.size <= 4

test "a correction lists just the cells that it changed, example by example" (edits: Edits)
    with scenarios {
  var added = "name,a,b,c\nfull,0,0,0\n", corrected = "name,a,b,c\n", expected = List<Text>()
  for at, row in edits {
    added += "E{at}," + row.map(cell => cell.added.typed).join(",") + "\n"
    corrected += "E{at}," + row.map(cell => cell.corrected.typed).join(",") + "\n"
    for position, column in ["a", "b", "c"] {
      (was, now) = (row[position].added, row[position].corrected)
      if now is not :blank and now.saved != was.saved {
        expected.push("In E{at}: {column} was {was.saved}, and is now {now.saved}")
      }
    }
  }

  with_no_collection(() => {
    _ = report_of("add", added)
    printed = report_of("correct", corrected)
    listed = section(printed, "Corrected") else []
    expect listed.sorted() == expected
    expect listed.map(line => line.cut(':').0).is_sorted()
  })
}

test "after a correction, each blank cell has no saved value or is listed" (
  edits: Edits,
  named_columns: [Bool; 3],
) with scenarios {
  // The file has its columns and its rows in another order than the report's, and may lack some.
  columns = ["c", "name", "b"]
  given = [0, 1, 2].filter(at => named_columns[at])
  var added = "ring,c,name,b\nfull,0,0,0\n", corrected = "", expected = List<Text>()
  for at, row in edits {
    added += "E{9 - at}," + row.map(cell => cell.added.typed).join(",") + "\n"
    cells = given.map(position => ",{row[position].corrected.typed}").join("")
    corrected = "E{9 - at},{cells}\n" + corrected
    for position in [2, 0, 1] {
      cell = row[position]
      if given.has(position) and cell.corrected is :blank and cell.added is :one | :two {
        expected.push("In E{9 - at}: {columns[position]} is still {cell.added.saved}")
      }
    }
  }

  // The first heading is no column's, even if one has that name, and nor is a blank one.
  corner = if given.has(1) { "ring" } else { "name" }
  headings = given.map(position => ",{columns[position]}").join("")
  corrected = "{corner},{headings}\n{corrected}"
  with_no_collection(() => {
    _ = report_of("add", added)
    expect section(report_of("add", added.replace(",1", ",")), kept_heading) is none
    listed = section(report_of("correct", corrected), kept_heading)
    expect listed == if expected.is_empty() { none } else { expected }
  })
}
