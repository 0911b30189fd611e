// The tests here and in end_to_end/ run the real main on a simulated machine. This file has the
// helpers that they share, and the tests that span many commands.
import shlex
import server/scenarios { CommandResult, read_file_bytes, run_command, write_file }

pub const first = "name,depth,dim,cm\nplane,2,2,yes\nspace,3,3,yes\n"
pub const second = "name,depth,dim,cm\ntwo planes,1,2,no\n"
const mended = "name,depth\ntwo planes,2\n"

// Runs a test's commands on a machine that has no files.
pub fn with_no_collection(scene: fn()) { scenarios.run(main, autostart: false, scene: scene) }

// Runs a test's commands on a machine where first.csv has been added. Its budget allows just the
// formulas depth and dim, so (1) is dim <= depth and (2) is depth <= dim.
pub fn with_collection(scene: fn()) {
  files = [("first.csv", first), ("second.csv", second), ("mended.csv", mended)]
  scenarios.run(main, autostart: false, files: files.map(x => (x.0, x.1.bytes)), () => {
    expect run_command("add first.csv --budget 2").exit_code == 0
    scene()
  })
}

pub fn refusal(exit_code: u8, message: Str) -> CommandResult {
  CommandResult { exit_code, stderr: "conjectures: {message}\n" }
}

pub fn no_such_file(path: Str) -> CommandResult { refusal(2, "\"{path}\": no such file or folder") }

pub const missing_headings =
  "line 1: the headings seem to be missing. Start with a row like name,dim,depth"

pub const repeated_headings =
  "the headings seem to be repeated. A new example can't be called `name`"

pub fn no_such_column(column: Str) -> Text {
  "no saved example has a value for {column}. To start that column, use `add`"
}

pub fn miscomputed(lines: [Str]) -> Text {
  "these rows would break a theorem\n"
    + lines.map(line => "  {line}\n").join("")
    + "Check their values. If a theorem is wrong, use `reopen`"
}

// Expects a command to be refused with these words, and to leave the collection as it was.
pub fn expect_refusal(command: Str, message: Str, input: Str = "") {
  saved = read_file_bytes("conjectures.dat")
  expect run_command(command, input: input) == refusal(1, message)
  expect read_file_bytes("conjectures.dat") == saved
}

// What a report says before its totals, if the budget was 0.
pub const no_search = "\nTried 0 formulas, and then the budget ran out.\n"

// Gives rows to `add` or `correct`, with no budget for a search, and returns the report.
pub fn report_of(command: Str, rows: Str) -> Text {
  ran = run_command("{command} - --budget 0", input: rows)
  expect ran.exit_code == 0
  ran.stdout
}

pub fn stating(text: Str) -> Text { shlex.join(["state", text]) }

pub fn listed_ids(command: Str) -> Text {
  lines =
    run_command(command).stdout.lines().filter(line => line.starts_with("(")).map(line => "{line}")
  lines.map(line => line.cut(' ').0).join(" ")
}

test "examples are remembered from run to run" with scenarios {
  with_collection(() => {
    expect run_command("add -", input: second).exit_code == 0
    expect run_command("correct mended.csv").exit_code == 0
    expect run_command("export") == CommandResult { stdout: first + "two planes,2,2,no\n" }
  })
}

test "an unknown number can't be shown, nor a missing collection searched" with scenarios {
  with_collection(() => {
    expect run_command("show 3") == refusal(1, "there's no conjecture 3")
    expect run_command("-c typo search") == no_such_file("typo")
  })
}

test "--collection keeps another collection apart from the usual one" with scenarios {
  with_collection(() => {
    expect run_command("-c other add second.csv").exit_code == 0
    expect run_command("export -c other").stdout == second
    expect run_command("export").stdout == first
  })
}

test "missing headings, misspelled headings and stray half-spaces spoil no collection"
    with scenarios {
  with_no_collection(() => {
    expect_refusal("add -", missing_headings, input: "skew lines,2,1,no\nplane,3,3,yes\n")
    expect report_of("add", "name,0,dim,depth\nA,1,2,2\nحلقه,1,3,\nC,1,1,4\n")
      == "3 examples saved, 3 new.\nNew properties: 0, depth, dim\n{no_search}0 standing, 0 refuted.\n"
    expect_refusal("correct -", no_such_column("dpeth"), input: "name,dpeth\nC,?\n")
    expect_refusal("correct -", no_such_column("Depth"), input: "name,dim,Depth\nA,5,\nC,,1\n")
    expect_refusal(
      "add -",
      "حلقه is saved with dim = 3, not 4. To change it, use `correct`",
      input: "name,dim\nحلقه\u{200c},4\n",
    )
    expect report_of("correct", "ring,depth\u{200c},reg\n\u{200b} حلقه\u{200c} ,1,\nC,1,\nA,2,\n")
      == "3 examples saved, 0 new.\n\nCorrected\n"
        + "In حلقه\u{200e}: depth was missing, and is now 1\n"
        + "In C: depth was 4, and is now 1\n{no_search}0 standing, 0 refuted.\n"
    expect report_of("add", "ring,dim\nنیم\u{200c}گروه,1\nنیمگروه,2\n")
      == "5 examples saved, 2 new.\n{no_search}0 standing, 0 refuted.\n"
    expect run_command("export").stdout
      == "name,0,depth,dim\nA,1,2,2\nحلقه,1,1,3\nC,1,1,1\nنیم\u{200c}گروه,,,1\nنیمگروه,,,2\n"
  })
}

test "a hunch becomes a theorem, catches a miscomputed row, and is reopened" with scenarios {
  bound = "(1)   reg <= match\n        "
  rescue = "(3)   reg <= floor((n + 1) / 3) if connected\n"
    + "        rescues (2); fits 4 examples; equal in 4: P4, C5, P5, K3\n"
  rows = """
    name,n,reg,match,chordal,connected
    P4,4,1,2,yes,yes
    C5,5,2,2,no,yes
    P5,5,2,2,yes,yes
    K3,3,1,,yes,yes
    2K2,4,2,2,yes,no
    """
  with_no_collection(() => {
    expect run_command("add - --budget 0", input: rows).stdout
      == "5 examples saved, 5 new.\nNew properties: match, n, reg\nNew labels: chordal, connected\n"
        + "{no_search}0 standing, 0 refuted.\n"
    expect run_command(stating("reg<=match"))
      == CommandResult { stdout: "{bound}stated; fits 4 examples; equal in 3: C5, P5, 2K2\n" }
    expect run_command(stating("reg <= floor((n+۱)/3)")) == CommandResult {
      stdout: "(2)   reg <= floor((n + 1) / 3)\n"
        + "        stated; refuted by 2K2, where reg is 2 and the bound is 1\n{rescue}",
    }

    expect run_command("proved '(1)' 'the matching bound'").stdout
      == "{bound}proved (the matching bound); fits 4 examples; equal in 3: C5, P5, 2K2\n"
    expect_refusal(
      "add - --budget 0",
      miscomputed(["K3 breaks (1)"]),
      input: "name,n,reg,match\nC4,4,1,2\nK3,,,0\n",
    )
    expect run_command("add - --budget 0", input: "name,match\nK3,1\n").stdout
      == "5 examples saved, 0 new.\n\nNew equality cases\n{bound}now also equal in K3\n"
        + "{no_search}1 standing, 1 refuted, 1 proved.\n"
    expect run_command("list").stdout == rescue
    expect run_command("reopen 1").stdout
      == "{bound}stated; fits 5 examples; equal in 4: C5, P5, K3, 2K2\n"
  })
}

test "a collection is refuted, corrected, given a theorem and searched again" with scenarios {
  fallen = "(1)   dim <= depth\n        "
  theorem = "(2)   depth <= dim\n"
    + "        proved (Bruns and Herzog); fits 3 examples; equal in 2: plane, space\n"
  with_no_collection(() => {
    write_file("rings.csv", "name;depth;dim;cm\nplane;2;2;yes\nspace;۳;۳;بله\n")
    expect run_command("add rings.csv --budget 2").stdout == """
      2 examples saved, 2 new.
      New properties: depth, dim
      New labels: cm

      New conjectures
      (1)   dim <= depth
              fits 2 examples; equal in 2: plane, space
      (2)   depth <= dim
              fits 2 examples; equal in 2: plane, space

      Tried 2 formulas, and then the budget ran out.
      2 standing, 0 refuted.

      """
    expect report_of("add", second + "fat line,0,1,no\n")
      == "4 examples saved, 2 new.\n\n"
        + "Refuted\n{fallen}refuted by two planes, where dim is 2 and the bound is 1\n\n"
        + "New conjectures\n(3)   dim <= depth if cm\n"
        + "        rescues (1); fits 2 examples; equal in 2: plane, space\n"
        + "{no_search}2 standing, 1 refuted.\n"
    expect_refusal(
      "remove 'two planes'",
      "two planes is the counterexample to (1), so it can't be removed. "
        + "If it's wrong, first `correct` its values, or erase them with `?`",
    )
    expect report_of("correct", "name,depth\ntwo planes,?\n")
      == "4 examples saved, 0 new.\n\nCorrected\nIn two planes: depth was 1, and is now missing\n\n"
        + "Still refuted, by another example\n"
        + "{fallen}refuted by fat line, where dim is 1 and the bound is 0\n"
        + "{no_search}2 standing, 1 refuted.\n"
    expect run_command("proved 2 'Bruns and Herzog'") == CommandResult { stdout: theorem }
    expect run_command("search --budget 4 --without dim").stdout == """
      4 examples saved, 0 new.

      New conjectures
      (4)   depth >= 0
              fits 3 examples; equal in 1: fat line
      (5)   depth <= 0 if not cm
              fits 1 example; equal in 1: fat line
      (6)   depth >= 2 if cm
              fits 2 examples; equal in 1: plane

      Tried 4 formulas, and then the budget ran out.
      4 standing, 1 refuted, 1 proved.

      """
    expect run_command("theorems") == CommandResult { stdout: theorem }
    expect run_command("-c rings.csv list")
      == refusal(2, "rings.csv is damaged, or isn't a collection")
  })
}
