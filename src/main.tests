// The tests here and in end_to_end/ run the real main on a simulated machine. This file has the
// helpers that they share, and the tests that span many commands.
import file_details
import io
import shlex
import sim
import server/scenarios {
  CommandResult, check_all_or_nothing, check_concurrent, read_file, read_file_bytes, remove_file,
  run_command, write_file,
}
import ./helpers { rows_of }

pub const first = "name,depth,dim,cm\nplane,2,2,yes\nspace,3,3,yes\n"
pub const second = "name,depth,dim,cm\ntwo planes,1,2,no\n"
const mended = "name,depth\ntwo planes,2\n"

// Runs a test's commands on a machine that has no files.
pub fn with_no_collection(scene: fn()) { scenarios.run(main, autostart: false, scene: scene) }

// Runs a test's commands on a machine where first.csv has been added. Its budget allows just the
// formulas depth and dim, so (1) is dim <= depth and (2) is depth <= dim.
pub fn with_collection(scene: fn()) {
  files = [("first.csv", first), ("second.csv", second), ("mended.csv", mended)]
  scenarios.run(main, autostart: false, files: files.map(x => (x.0, x.1.bytes)), () => {
    expect run_command("add first.csv --budget 2").exit_code == 0
    scene()
  })
}

pub fn refusal(exit_code: u8, message: Str) -> CommandResult {
  CommandResult { exit_code, stderr: "conjectures: {message}\n" }
}

pub fn no_such_file(path: Str) -> CommandResult { refusal(2, "\"{path}\": no such file or folder") }

pub const missing_headings =
  "line 1: the headings seem to be missing. Start with a row like name,dim,depth"

pub const repeated_headings =
  "the headings seem to be repeated. A new example can't be called `name`"

pub fn no_such_column(column: Str) -> Text {
  "no saved example has a value for {column}. To start that column, use `add`"
}

pub fn miscomputed(lines: [Str]) -> Text {
  "these rows would break a theorem\n"
    + lines.map(line => "  {line}\n").join("")
    + "Check their values. If a theorem is wrong, use `reopen`"
}

// Expects a command to be refused with these words, and to leave the collection as it was.
pub fn expect_refusal(command: Str, message: Str, input: Str = "") {
  saved = read_file_bytes("conjectures.dat")
  expect run_command(command, input: input) == refusal(1, message)
  expect read_file_bytes("conjectures.dat") == saved
}

// What a report says before its totals, if the budget was 0.
pub const no_search = "\nTried 0 formulas, and then the budget ran out.\n"

// Gives rows to `add` or `correct`, with no budget for a search, and returns the report.
pub fn report_of(command: Str, rows: Str) -> Text {
  ran = run_command("{command} - --budget 0", input: rows)
  expect ran.exit_code == 0
  ran.stdout
}

pub fn stating(text: Str) -> Text { shlex.join(["state", text]) }

pub fn listed_ids(command: Str) -> Text {
  lines =
    run_command(command).stdout.lines().filter(line => line.starts_with("(")).map(line => "{line}")
  lines.map(line => line.cut(' ').0).join(" ")
}

test "examples are remembered from run to run" with scenarios {
  with_collection(() => {
    expect run_command("add -", input: second).exit_code == 0
    expect run_command("correct mended.csv").exit_code == 0
    expect run_command("export") == CommandResult { stdout: first + "two planes,2,2,no\n" }
  })
}

test "an unknown number can't be shown, nor a missing collection searched" with scenarios {
  with_collection(() => {
    expect run_command("show 3") == refusal(1, "there's no conjecture 3")
    expect run_command("-c typo search") == no_such_file("typo")
  })
}

test "--collection keeps another collection apart from the usual one" with scenarios {
  with_collection(() => {
    expect run_command("-c other add second.csv").exit_code == 0
    expect run_command("export -c other").stdout == second
    expect run_command("export").stdout == first
  })
}

test "missing headings, misspelled headings and stray half-spaces spoil no collection"
    with scenarios {
  with_no_collection(() => {
    expect_refusal("add -", missing_headings, input: "skew lines,2,1,no\nplane,3,3,yes\n")
    expect report_of("add", "name,0,dim,depth\nA,1,2,2\nحلقه,1,3,\nC,1,1,4\n")
      == "3 examples saved, 3 new.\nNew properties: 0, depth, dim\n{no_search}0 standing, 0 refuted.\n"
    expect_refusal("correct -", no_such_column("dpeth"), input: "name,dpeth\nC,?\n")
    expect_refusal("correct -", no_such_column("Depth"), input: "name,dim,Depth\nA,5,\nC,,1\n")
    expect_refusal(
      "add -",
      "حلقه is saved with dim = 3, not 4. To change it, use `correct`",
      input: "name,dim\nحلقه\u{200c},4\n",
    )
    expect report_of("correct", "ring,depth\u{200c},reg\n\u{200b} حلقه\u{200c} ,1,\nC,1,\nA,2,\n")
      == "3 examples saved, 0 new.\n\nCorrected\n"
        + "In حلقه\u{200e}: depth was missing, and is now 1\n"
        + "In C: depth was 4, and is now 1\n{no_search}0 standing, 0 refuted.\n"
    expect report_of("add", "ring,dim\nنیم\u{200c}گروه,1\nنیمگروه,2\n")
      == "5 examples saved, 2 new.\n{no_search}0 standing, 0 refuted.\n"
    expect run_command("export").stdout
      == "name,0,depth,dim\nA,1,2,2\nحلقه,1,1,3\nC,1,1,1\nنیم\u{200c}گروه,,,1\nنیمگروه,,,2\n"
  })
}

test "a file that isn't a collection is left alone" with scenarios {
  with_collection(() => {
    expect run_command("-c first.csv add second.csv")
      == refusal(2, "first.csv is damaged, or isn't a collection")
    expect read_file("first.csv") == first
    expect run_command("-c typo export") == no_such_file("typo")
  })
}

test "correct doesn't take a missing collection for an empty one" with scenarios {
  rows = each("name,dim\n", "name,depth\nK3,1\n")
  with_no_collection(() => {
    expect run_command("correct - --budget 0", input: rows) == no_such_file("conjectures.dat")
    expect run_command("-c typo.dat correct -", input: rows) == no_such_file("typo.dat")
    expect read_file_bytes("conjectures.dat") is none and read_file_bytes("typo.dat") is none
  })
}

test "a link to a collection that was moved isn't an empty collection" with scenarios {
  command = each("search", "remove K3", "state 'dim <= 3'", "proved 1 Bruns", "reopen 1")
  with_no_collection(() => {
    file_details.make_symlink("moved.dat", "conjectures.dat")
    expect run_command(command) == no_such_file("conjectures.dat")
    expect run_command("list") == no_such_file("conjectures.dat")
  })
}

const every_command: List<Str> = [
  "export",
  "list",
  "refuted",
  "show 1",
  "search",
  "add -",
  "correct -",
  "proved 1 Bruns",
  "reopen 1",
  "theorems",
  "state 'dim <= 3'",
  "remove A",
]

test "only add starts a collection, however it came to be missing" with scenarios {
  path = each("typo", "link", "link_to_link", "nowhere/rings", "link_to_nowhere")
  with_no_collection(() => {
    file_details.make_symlink("moved", "link")
    file_details.make_symlink("link", "link_to_link")
    file_details.make_symlink("nowhere/rings", "link_to_nowhere")
    names = io.list_names(".")
    for command in every_command.filter(one => one != "add -") {
      for rows in ["name,dim\n", "name,dim\nA,1\n"] {
        expect run_command("-c {path} {command}", input: rows) == no_such_file(path)
        expect io.list_names(".") == names
      }
    }

    if not path.contains("nowhere") {
      expect run_command("-c {path} add -", input: first).exit_code == 0
      expect run_command("-c {path} export").stdout == first
    }
  })
}

test "a collection that's moved away during a run isn't started afresh" with scenarios {
  command = each(
    "search",
    "correct lower.csv --budget 5",
    "remove plane",
    "state 'dim <= 3'",
    "proved 1 Bruns",
    "reopen 2",
  )
  with_collection(() => {
    write_file("lower.csv", "name,depth\nplane,1\n")
    expect run_command("proved 2 Bruns").exit_code == 0
    expect run_command("add - --budget 0", input: "name,n\nplane,7\n").exit_code == 0
    saved = read_file_bytes("conjectures.dat") else panic("it was just saved")
    undisturbed = run_command(command)
    changed = read_file_bytes("conjectures.dat")
    expect changed != saved
    var outcomes = List<Str>()
    for operation in 1..=100 {
      write_file("conjectures.dat", saved)
      (ran, moved) = sim.pause_at_file_operation(
        operation,
        1m,
        () => run_command(command),
        _ => remove_file("conjectures.dat"),
      )

      if moved is none { break }  // It has been moved before each of the run's operations.
      left = read_file_bytes("conjectures.dat")
      if ran == no_such_file("conjectures.dat") {
        expect left is none
        outcomes.push("noticed")
      } else {
        expect ran == undisturbed and (left is none or left == changed)
        outcomes.push(if left is none { "already saved" } else { "too late to notice" })
      }
    }

    // `io.update` has four operations between its last look at the file and the end of its rename.
    expect outcomes.count(one => one == "too late to notice") <= 4
    outcomes.dedup()
    expect outcomes == ["noticed", "too late to notice", "already saved"]
  })
}

test "every command refuses a damaged collection, and leaves it alone" with scenarios {
  command = each(every_command)
  with_no_collection(() => {
    rows = "name,dim,depth\nA,2,2\nB,3,1\n"
    expect run_command("-c rings.dat add - --budget 0", input: rows).exit_code == 0
    whole = read_file_bytes("rings.dat") else panic("it was just saved")
    var changed = whole
    changed[whole.find_last('3') else panic("B has dim 3")] = '7'
    for damaged in [changed, copy whole[..whole.size - 1], []] {
      write_file("rings.dat", damaged)
      expect run_command("-c rings.dat {command}", input: rows)
        == refusal(2, "rings.dat is damaged, or isn't a collection")
      expect read_file_bytes("rings.dat") == damaged
    }
  })
}

test "a pasted statement means the same even if an old name ends in a half-space" {
  var collection = Collection.new()
  collection.add(rows_of("A: n=1 بعد=2 بعد\u{200c}=3"))
  for name in ["بعد\u{200c}", "بعد"] {
    expect collection.propose(Statement {
      target: "n",
      direction: :at_most,
      bound: :property(name),
    })
  }

  for saved in collection.conjectures {
    expect statement_from(" {saved.statement} ", collection) == saved.statement
  }

  expect statement_from("n <= بعد\u{200c}", collection) == collection.conjectures[1].statement
}

test "a hunch becomes a theorem, catches a miscomputed row, and is reopened" with scenarios {
  bound = "(1)   reg <= match\n        "
  rescue = "(3)   reg <= floor((n + 1) / 3) if connected\n"
    + "        rescues (2); fits 4 examples; equal in 4: P4, C5, P5, K3\n"
  rows = """
    name,n,reg,match,chordal,connected
    P4,4,1,2,yes,yes
    C5,5,2,2,no,yes
    P5,5,2,2,yes,yes
    K3,3,1,,yes,yes
    2K2,4,2,2,yes,no
    """
  with_no_collection(() => {
    expect run_command("add - --budget 0", input: rows).stdout
      == "5 examples saved, 5 new.\nNew properties: match, n, reg\nNew labels: chordal, connected\n"
        + "{no_search}0 standing, 0 refuted.\n"
    expect run_command(stating("reg<=match"))
      == CommandResult { stdout: "{bound}stated; fits 4 examples; equal in 3: C5, P5, 2K2\n" }
    expect run_command(stating("reg <= floor((n+۱)/3)")) == CommandResult {
      stdout: "(2)   reg <= floor((n + 1) / 3)\n"
        + "        stated; refuted by 2K2, where reg is 2 and the bound is 1\n{rescue}",
    }

    expect run_command("proved '(1)' 'the matching bound'").stdout
      == "{bound}proved (the matching bound); fits 4 examples; equal in 3: C5, P5, 2K2\n"
    expect_refusal(
      "add - --budget 0",
      miscomputed(["K3 breaks (1)"]),
      input: "name,n,reg,match\nC4,4,1,2\nK3,,,0\n",
    )
    expect run_command("add - --budget 0", input: "name,match\nK3,1\n").stdout
      == "5 examples saved, 0 new.\n\nNew equality cases\n{bound}now also equal in K3\n"
        + "{no_search}1 standing, 1 refuted, 1 proved.\n"
    expect run_command("list").stdout == rescue
    expect run_command("reopen 1").stdout
      == "{bound}stated; fits 5 examples; equal in 4: C5, P5, K3, 2K2\n"
  })
}

table Concurrent  | arguments: Str {
  add             | "add second.csv"
  add_conflicting | "add mended.csv"
  correct         | "correct mended.csv"
  remove          | "remove plane"
  search          | "search"
  export          | "export"
  proved          | "proved 1 Bruns"
  reopen          | "reopen 1"
  state           | "state 'depth >= 2'"
}

test "two commands at once act as if one ran after the other" (one: Concurrent, other: Concurrent)
    with scenarios {
  with_collection(() => check_concurrent(one.arguments, other.arguments))
}

test "an addition is saved whole or not at all" with scenarios {
  with_collection(() => check_all_or_nothing("add second.csv"))
}

test "a correction, a search or a first run is saved whole or not at all" with scenarios {
  command = each("correct lower.csv", "search", "-c fresh add first.csv")
  with_collection(() => {
    write_file("lower.csv", "name,depth\nplane,1\nspace,?\n")
    check_all_or_nothing(command)
  })
}

test "a statement with its rescue, or a theorem's mark, is saved whole or not at all"
    with scenarios {
  command = each("state 'depth >= 2'", "proved 3 Herzog", "reopen 2")
  with_collection(() => {
    expect run_command("add second.csv --budget 0").exit_code == 0
    expect run_command("proved 2 Bruns").exit_code == 0
    check_all_or_nothing(command)
  })
}

test "a proof and a counterexample that arrive together take turns" with scenarios {
  with_collection(() => check_concurrent("proved 1 Bruns", "add second.csv"))
}

test "a removal is saved whole or not at all" with scenarios {
  with_collection(() => check_all_or_nothing("remove plane"))
}

test "a removal takes turns with another, or with a run that makes a counterexample of it"
    with scenarios {
  other = each("remove plane", "remove space", "state 'depth >= 3'")
  with_collection(() => check_concurrent("remove plane", other))
}
