// The tests here and in end_to_end/ run the real main on a simulated machine. This file has the
// helpers that they share, and the tests that span many commands.
import codec
import file_details
import io
import shlex
import sim
import server/scenarios {
  CommandResult, check_all_or_nothing, check_concurrent, read_file, read_file_bytes, remove_file,
  run_command, write_file,
}
import ./helpers { rows_of }

pub const first = "name,depth,dim,cm\nplane,2,2,yes\nspace,3,3,yes\n"
pub const second = "name,depth,dim,cm\ntwo planes,1,2,no\n"
const mended = "name,depth\ntwo planes,2\n"

// Runs a test's commands on a machine that has no files.
pub fn with_no_collection(scene: fn()) { scenarios.run(main, autostart: false, scene: scene) }

// Runs a test's commands on a machine where first.csv has been added. Its budget allows just the
// formulas depth and dim, so (1) is dim <= depth and (2) is depth <= dim.
pub fn with_collection(scene: fn()) {
  files = [("first.csv", first), ("second.csv", second), ("mended.csv", mended)]
  scenarios.run(main, autostart: false, files: files.map(x => (x.0, x.1.bytes)), () => {
    expect run_command("add first.csv --budget 2").exit_code == 0
    scene()
  })
}

pub fn refusal(exit_code: u8, message: Str) -> CommandResult {
  CommandResult { exit_code, stderr: "conjectures: {message}\n" }
}

pub fn no_such_file(path: Str) -> CommandResult { refusal(2, "\"{path}\": no such file or folder") }

pub const missing_headings =
  "line 1: the headings seem to be missing. Start with a row like name,dim,depth"

pub const repeated_headings =
  "the headings seem to be repeated. A new example can't be called `name`"

pub fn no_such_column(column: Str) -> Text {
  "no saved example has a value for {column}. To start that column, use `add`"
}

pub fn miscomputed(lines: [Str]) -> Text {
  "these rows would break a theorem\n"
    + lines.map(line => "  {line}\n").join("")
    + "Check their values. If a theorem is wrong, use `reopen`"
}

// Expects a command to be refused with these words, and to leave the collection as it was.
pub fn expect_refusal(command: Str, message: Str, input: Str = "") {
  saved = read_file_bytes("conjectures.dat")
  expect run_command(command, input: input) == refusal(1, message)
  expect read_file_bytes("conjectures.dat") == saved
}

// What a report says before its totals, if the budget was 0.
pub const no_search = "\nTried 0 formulas, and then the budget ran out.\n"

// Gives rows to `add` or `correct`, with no budget for a search, and returns the report.
pub fn report_of(command: Str, rows: Str) -> Text {
  ran = run_command("{command} - --budget 0", input: rows)
  expect ran.exit_code == 0
  ran.stdout
}

pub fn stating(text: Str) -> Text { shlex.join(["state", text]) }

pub fn listed_ids(command: Str) -> Text {
  lines =
    run_command(command).stdout.lines().filter(line => line.starts_with("(")).map(line => "{line}")
  lines.map(line => line.cut(' ').0).join(" ")
}

test "examples are remembered from run to run" with scenarios {
  with_collection(() => {
    expect run_command("add -", input: second).exit_code == 0
    expect run_command("correct mended.csv").exit_code == 0
    expect run_command("export") == CommandResult { stdout: first + "two planes,2,2,no\n" }
  })
}

test "an unknown number can't be shown, nor a missing collection searched" with scenarios {
  with_collection(() => {
    expect run_command("show 3") == refusal(1, "there's no conjecture 3")
    expect run_command("-c typo search") == no_such_file("typo")
  })
}

test "--collection keeps another collection apart from the usual one" with scenarios {
  with_collection(() => {
    expect run_command("-c other add second.csv").exit_code == 0
    expect run_command("export -c other").stdout == second
    expect run_command("export").stdout == first
  })
}

test "missing headings, misspelled headings and stray half-spaces spoil no collection"
    with scenarios {
  with_no_collection(() => {
    expect_refusal("add -", missing_headings, input: "skew lines,2,1,no\nplane,3,3,yes\n")
    expect report_of("add", "name,0,dim,depth\nA,1,2,2\nحلقه,1,3,\nC,1,1,4\n")
      == "3 examples saved, 3 new.\nNew properties: 0, depth, dim\n{no_search}0 standing, 0 refuted.\n"
    expect_refusal("correct -", no_such_column("dpeth"), input: "name,dpeth\nC,?\n")
    expect_refusal("correct -", no_such_column("Depth"), input: "name,dim,Depth\nA,5,\nC,,1\n")
    expect_refusal(
      "add -",
      "حلقه is saved with dim = 3, not 4. To change it, use `correct`",
      input: "name,dim\nحلقه\u{200c},4\n",
    )
    expect report_of("correct", "ring,depth\u{200c},reg\n\u{200b} حلقه\u{200c} ,1,\nC,1,\nA,2,\n")
      == "3 examples saved, 0 new.\n\nCorrected\n"
        + "In حلقه\u{200e}: depth was missing, and is now 1\n"
        + "In C: depth was 4, and is now 1\n{no_search}0 standing, 0 refuted.\n"
    expect report_of("add", "ring,dim\nنیم\u{200c}گروه,1\nنیمگروه,2\n")
      == "5 examples saved, 2 new.\n{no_search}0 standing, 0 refuted.\n"
    expect run_command("export").stdout
      == "name,0,depth,dim\nA,1,2,2\nحلقه,1,1,3\nC,1,1,1\nنیم\u{200c}گروه,,,1\nنیمگروه,,,2\n"
  })
}

test "a file that isn't a collection is left alone" with scenarios {
  with_collection(() => {
    expect run_command("-c first.csv add second.csv")
      == refusal(2, "first.csv is damaged, or isn't a collection")
    expect read_file("first.csv") == first
    expect run_command("-c typo export") == no_such_file("typo")
  })
}

test "correct doesn't take a missing collection for an empty one" with scenarios {
  rows = each("name,dim\n", "name,depth\nK3,1\n")
  with_no_collection(() => {
    expect run_command("correct - --budget 0", input: rows) == no_such_file("conjectures.dat")
    expect run_command("-c typo.dat correct -", input: rows) == no_such_file("typo.dat")
    expect read_file_bytes("conjectures.dat") is none and read_file_bytes("typo.dat") is none
  })
}

test "a link to a collection that was moved isn't an empty collection" with scenarios {
  command = each("search", "remove K3", "state 'dim <= 3'", "proved 1 Bruns", "reopen 1")
  with_no_collection(() => {
    file_details.make_symlink("moved.dat", "conjectures.dat")
    expect run_command(command) == no_such_file("conjectures.dat")
    expect run_command("list") == no_such_file("conjectures.dat")
  })
}

const every_command: List<Str> = [
  "export",
  "list",
  "refuted",
  "show 1",
  "search",
  "add -",
  "correct -",
  "proved 1 Bruns",
  "reopen 1",
  "theorems",
  "state 'dim <= 3'",
  "remove A",
]

test "only add starts a collection, however it came to be missing" with scenarios {
  path = each("typo", "link", "link_to_link", "nowhere/rings", "link_to_nowhere")
  with_no_collection(() => {
    file_details.make_symlink("moved", "link")
    file_details.make_symlink("link", "link_to_link")
    file_details.make_symlink("nowhere/rings", "link_to_nowhere")
    names = io.list_names(".")
    for command in every_command.filter(one => one != "add -") {
      for rows in ["name,dim\n", "name,dim\nA,1\n"] {
        expect run_command("-c {path} {command}", input: rows) == no_such_file(path)
        expect io.list_names(".") == names
      }
    }

    if not path.contains("nowhere") {
      expect run_command("-c {path} add -", input: first).exit_code == 0
      expect run_command("-c {path} export").stdout == first
    }
  })
}

test "a collection that's moved away during a run isn't started afresh" with scenarios {
  command = each(
    "search",
    "correct lower.csv --budget 5",
    "remove plane",
    "state 'dim <= 3'",
    "proved 1 Bruns",
    "reopen 2",
  )
  with_collection(() => {
    write_file("lower.csv", "name,depth\nplane,1\n")
    expect run_command("proved 2 Bruns").exit_code == 0
    expect run_command("add - --budget 0", input: "name,n\nplane,7\n").exit_code == 0
    saved = read_file_bytes("conjectures.dat") else panic("it was just saved")
    undisturbed = run_command(command)
    changed = read_file_bytes("conjectures.dat")
    expect changed != saved
    var outcomes = List<Str>()
    for operation in 1..=100 {
      write_file("conjectures.dat", saved)
      (ran, moved) = sim.pause_at_file_operation(
        operation,
        1m,
        () => run_command(command),
        _ => remove_file("conjectures.dat"),
      )

      if moved is none { break }  // It has been moved before each of the run's operations.
      left = read_file_bytes("conjectures.dat")
      if ran == no_such_file("conjectures.dat") {
        expect left is none
        outcomes.push("noticed")
      } else {
        expect ran == undisturbed and (left is none or left == changed)
        outcomes.push(if left is none { "already saved" } else { "too late to notice" })
      }
    }

    // `io.update` has four operations between its last look at the file and the end of its rename.
    expect outcomes.count(one => one == "too late to notice") <= 4
    outcomes.dedup()
    expect outcomes == ["noticed", "too late to notice", "already saved"]
  })
}

test "every command refuses a damaged collection, and leaves it alone" with scenarios {
  command = each(every_command)
  with_no_collection(() => {
    rows = "name,dim,depth\nA,2,2\nB,3,1\n"
    expect run_command("-c rings.dat add - --budget 0", input: rows).exit_code == 0
    whole = read_file_bytes("rings.dat") else panic("it was just saved")
    var changed = whole
    changed[whole.find_last('3') else panic("B has dim 3")] = '7'
    for damaged in [changed, copy whole[..whole.size - 1], []] {
      write_file("rings.dat", damaged)
      expect run_command("-c rings.dat {command}", input: rows)
        == refusal(2, "rings.dat is damaged, or isn't a collection")
      expect read_file_bytes("rings.dat") == damaged
    }
  })
}

// Runs a test's commands on a machine whose collection has these bytes, which are in hex.
fn with_older_collection(hex: Str, scene: fn()) {
  with_no_collection(() => {
    write_file("conjectures.dat", codec.from_hex(hex.replace("\n", "")) else panic("it's hex"))
    scene()
  })
}

// The last version without a checksum wrote this. One of its names ends in a half-space.
const unprotected_file = """
  82cec4e2e26645706c616e65817c7866456465707468c1766b41324364696dc1766b413242636dc16ae1014bd8ad
  d984d982d987e2808c817c7866456465707468c1766b41334364696dc1766b413342636dc16ae1014a74776f2070
  6c616e6573817c7866456465707468c1766b41314364696dc1766b413242636dc16ae100a3029b9605b284071857
  50287f28bac0993960c17bd44564657074684364696d4a74776f20706c616e65738407185750287f28bac0993960
  c17bd44364696d456465707468e08407185750287f28bac09939a1025f9d6ae10142636dc17bd445646570746843
  64696de0
  """

test "a collection from before checksums opens, and is protected once it's saved" with scenarios {
  with_older_collection(unprotected_file, () => {
    for command in ["list", "search --budget 0"] {
      expect run_command("{command}").exit_code == 0
      expect run_command("export").stdout
        == "name,depth,dim,cm\nplane,2,2,yes\nحلقه\u{200c},3,3,yes\ntwo planes,1,2,no\n"
      expect run_command("show 1").stdout.contains("refuted by two planes")
      expect run_command("show 3").stdout.contains("dim <= depth if cm")
    }

    var saved = read_file_bytes("conjectures.dat") else panic("it was just saved")
    saved[saved.find_last('3') else panic("an example has dim 3")] = '7'
    write_file("conjectures.dat", saved)
    expect run_command("export") == refusal(2, "conjectures.dat is damaged, or isn't a collection")
  })
}

// The last version without theorems wrote this. It has a property `not` and a label `and`.
const unmarked_file = """
  434f4e4ac502000000000000bfbdf91682cec4e2e2684141817c78684161c1766b41334162c1766b4135436e6f74
  c1766b42333043616e64c16ae1014142817c78684161c1766b41374162c1766b4134436e6f74c1766b4235364361
  6e64c16ae1014143817c78684161c1766b4231314162c1766b423133436e6f74c1766b4332303043616e64c16ae1
  004144817c78684161c1766b422d354162c1766b4139436e6f74c1766b432d393043616e64c16ae101af029b9605
  b28407185750287f28bac00ccb60c1b4ec024162e08407185750287f28bac00ccb60c29955c0c890c17bd4416141
  62e08407185750287f28bac00ccba1025f9d6ae10043616e64c29955c0f0a6c17bd44162436e6f74e08407185750
  287f28bac0993960c29955c0c890c29955c0f0a6c17bd441614162e08407185750287f28bac0993960c379b1c09e
  78c17bd4436e6f74c1b4ec004161e08407185750287f28bac00ccb60c379b1c055cac1b4ec02c17bd441614162e0
  8407185750287f28bac00ccb60c379b1c0d175c17bd4436e6f74c1b4ec024161e08407185750287f28bac09939a1
  025f9d6ae10043616e64c379b1c0d802c17bd44161c1b4ec024162e08407185750287f28bac09939a1025f9d6ae1
  0043616e64c379b1c055cac17bd44162c1b4ec024161e08407185750287f28bac0993960c29955c0f0a6c379b1c0
  d802c17bd44161c1b4ec024162e08407185750287f28bac00ccb60c29955c04ed3c379b1c055cac1b4ec00c17bd4
  41624161e08407185750287f28bac00ccb60c379b1c0d175c29955c0c890c17bd44162c17bd4436e6f744161e084
  07185750287f28bac0993960c379b1c0ddb3c1b4ec02c379b1c0ddb3c17bd44161c17bd44162436e6f74e0840718
  5750287f28bac0993960c379b1c055cac29955c04ed3c29955c0f0a6c17bd44162c1b4ec014161e0840718575028
  7f28bac0993960c379b1c055cac379b1c0ddb3c1b4ec02c17bd44162c1b4ec014161e0
  """

test "a collection from before theorems opens, and all that it prints can be pasted"
    with scenarios {
  with_older_collection(unmarked_file, () => {
    expect run_command("export").stdout
      == "name,a,b,not,and\nA,3,5,30,yes\nB,7,4,56,yes\nC,11,13,200,no\nD,-5,9,-90,yes\n"
    expect run_command("show 3").stdout.starts_with(`(3)   "not" >= b^2 if not "and"`)
    expect run_command(stating(`"not"<=(2*a)*b`)).stdout.starts_with(`(13)  "not" <= 2 * a * b`)
    expect listed_ids("list --stated") == "(13)"
    for id in 1..=15 {
      shown = run_command("show {id}").stdout.replace("stated; ", "")
      expect run_command(stating(shown.lines()[0][6..])).stdout
        == shown.replace("\n        ", "\n        stated; ")
    }

    expect_refusal("show 16", "there's no conjecture 16")
  })
}

// The last version that took repeated headings for an example wrote this. They refute `"0" >= 1`.
const file_with_headings = """
  434f4e4a5600000000000000880b6a7d82cec4e2e264424b33817c78644130c1766b41314131c1766b4133446e61
  6d65817c78644130c1766b41304131c1766b4131a1041732565a9b9605b2e0018407185750287f28bac00ccb60c1
  b4ec014130446e616d65
  """

test "an example that's already saved as name can be corrected and removed" with scenarios {
  exported = "name,0,1\nK3,1,3\nname,0,1\n"
  with_older_collection(file_with_headings, () => {
    expect run_command("export").stdout == exported
    expect report_of("add", exported + "C4,1,4\n").starts_with("3 examples saved, 1 new.\n")
    expect report_of("correct", "name,0\nname,?\n").contains("Standing again\n(1) ")
    expect run_command("remove name").stdout == "Removed name.\n2 examples saved.\n"
    expect_refusal("add -", repeated_headings, input: exported)
  })
}

test "a pasted statement means the same even if an old name ends in a half-space" {
  var collection = Collection.new()
  collection.add(rows_of("A: n=1 بعد=2 بعد\u{200c}=3"))
  for name in ["بعد\u{200c}", "بعد"] {
    expect collection.propose(Statement {
      target: "n",
      direction: :at_most,
      bound: :property(name),
    })
  }

  for saved in collection.conjectures {
    expect statement_from(" {saved.statement} ", collection) == saved.statement
  }

  expect statement_from("n <= بعد\u{200c}", collection) == collection.conjectures[1].statement
}

test "a hunch becomes a theorem, catches a miscomputed row, and is reopened" with scenarios {
  bound = "(1)   reg <= match\n        "
  rescue = "(3)   reg <= floor((n + 1) / 3) if connected\n"
    + "        rescues (2); fits 4 examples; equal in 4: P4, C5, P5, K3\n"
  rows = """
    name,n,reg,match,chordal,connected
    P4,4,1,2,yes,yes
    C5,5,2,2,no,yes
    P5,5,2,2,yes,yes
    K3,3,1,,yes,yes
    2K2,4,2,2,yes,no
    """
  with_no_collection(() => {
    expect run_command("add - --budget 0", input: rows).stdout
      == "5 examples saved, 5 new.\nNew properties: match, n, reg\nNew labels: chordal, connected\n"
        + "{no_search}0 standing, 0 refuted.\n"
    expect run_command(stating("reg<=match"))
      == CommandResult { stdout: "{bound}stated; fits 4 examples; equal in 3: C5, P5, 2K2\n" }
    expect run_command(stating("reg <= floor((n+۱)/3)")) == CommandResult {
      stdout: "(2)   reg <= floor((n + 1) / 3)\n"
        + "        stated; refuted by 2K2, where reg is 2 and the bound is 1\n{rescue}",
    }

    expect run_command("proved '(1)' 'the matching bound'").stdout
      == "{bound}proved (the matching bound); fits 4 examples; equal in 3: C5, P5, 2K2\n"
    expect_refusal(
      "add - --budget 0",
      miscomputed(["K3 breaks (1)"]),
      input: "name,n,reg,match\nC4,4,1,2\nK3,,,0\n",
    )
    expect run_command("add - --budget 0", input: "name,match\nK3,1\n").stdout
      == "5 examples saved, 0 new.\n\nNew equality cases\n{bound}now also equal in K3\n"
        + "{no_search}1 standing, 1 refuted, 1 proved.\n"
    expect run_command("list").stdout == rescue
    expect run_command("reopen 1").stdout
      == "{bound}stated; fits 5 examples; equal in 4: C5, P5, K3, 2K2\n"
  })
}

test "a trial row is removed, and its name is used again" with scenarios {
  rows = "name,dim,depth,cm\nplane,3,3,yes\ntest 1,4,4,yes\nskew lines,2,1,no\ncubic,2,2,yes\n"
  bound = "(1)   depth <= dim\n        stated; "
  with_no_collection(() => {
    expect run_command("remove plane") == no_such_file("conjectures.dat")
    expect read_file_bytes("conjectures.dat") is none
    expect run_command("add - --budget 0", input: rows).stdout
      == "4 examples saved, 4 new.\nNew properties: depth, dim\nNew labels: cm\n"
        + "{no_search}0 standing, 0 refuted.\n"
    expect run_command(stating("depth <= dim")).stdout
      == "{bound}fits 4 examples; equal in 3: plane, test 1, cubic\n"
    expect_refusal("remove 'tset 1'", "no saved example is named tset 1")
    expect run_command("remove ' test ۱ '")
      == CommandResult { stdout: "Removed test 1.\n3 examples saved.\n" }
    expect run_command("show 1").stdout == "{bound}fits 3 examples; equal in 2: plane, cubic\n"
    expect run_command("add - --budget 0", input: "name,dim,depth\ntest 1,5,2\n").stdout
      == "4 examples saved, 1 new.\n{no_search}1 standing, 0 refuted.\n"
    expect run_command("export").stdout
      == "name,depth,dim,cm\nplane,3,3,yes\nskew lines,1,2,no\ncubic,2,2,yes\ntest 1,2,5,\n"
  })
}

test "any name that a row can give can be removed" with scenarios {
  (typed, printed) = each(("يك\u{200c}", "یک\u{200e}"), ("-K3", "-K3"), ("K(2,3)", "K(2,3)"))
  with_no_collection(() => {
    _ = report_of("add", "name;dim\n{typed};1\nother;2\n")
    expect run_command("remove '{typed}'")
      == CommandResult { stdout: "Removed {printed}.\n1 example saved.\n" }
    expect run_command("export").stdout == "name,dim\nother,2\n"
  })
}

// A version that kept zero-width characters wrote this. It has R, and R with a half-space.
const file_with_twins = """
  82cec4e2e2644152817c78624364696dc1766b41314452e2808c817c78624364696dc1766b413260
  """

test "remove takes out the twin whose name was typed" with scenarios {
  with_older_collection(file_with_twins, () => {
    expect run_command("export").stdout == "name,dim\nR,1\nR\u{200c},2\n"
    expect run_command("remove 'R\u{200c}'")
      == CommandResult { stdout: "Removed R\u{200c}.\n1 example saved.\n" }
    expect run_command("export").stdout == "name,dim\nR,1\n"
  })
}

test "a twin isn't removed in place of a counterexample" with scenarios {
  with_older_collection(file_with_twins, () => {
    expect run_command(stating("dim <= 1")).stdout.contains("refuted by R\u{200c},")
    refused = run_command("remove 'R\u{200c}'")
    expect refused.exit_code == 1 and refused.stderr.contains("is the counterexample to (1)")
    expect run_command("export").stdout == "name,dim\nR,1\nR\u{200c},2\n"
  })
}

// Rows read all of these as the first, but an older program may have saved any of them.
table Spelling | typed: Str {
  standard     | "ی1"
  half_space   | "ی1\u{200c}"
  joiner_first | "\u{200d}ی1"
  marked       | "ی1\u{200e}"
  spaced       | " ی1"
  arabic       | "ي1"
  persian_one  | "ی۱"
}

test "remove takes a saved name exactly, and reads any other as rows do" (
  spellings: List<Spelling>,
  asked: Spelling,
) with scenarios {
  saved = Spelling.all.filter(one => spellings.has(one))
  meant: Spelling = if saved.has(asked) { asked } else { :standard }
  with_no_collection(() => {
    _ = store.update("conjectures.dat", may_start: true, (edit collection) => {
      collection.add(Map.of(saved, one => ("{one.typed}", rows_of("A: n={Int(one)}")["A"])))
      ""
    })

    exit_code = run_command("remove '{asked.typed}'").exit_code
    expect exit_code == if saved.has(meant) { 0 } else { 1 }
    expect store.load("conjectures.dat").examples.keys()
      == saved.filter(one => one != meant).map(one => "{one.typed}")
  })
}

test "remove takes one name, and no option of the search's" with scenarios {
  arguments = each("", "plane space", "plane --budget 0", "--without dim plane")
  with_collection(() => {
    expect run_command("remove {arguments}").exit_code == 2
    expect run_command("export").stdout == first
  })
}

test "a counterexample is only removed once it's corrected" with scenarios {
  advice =
    "so it can't be removed. If it's wrong, first `correct` its values, or erase them with `?`"
  with_collection(() => {
    expect run_command("add - --budget 0", input: second + "twin,1,2,no\n").exit_code == 0
    expect run_command(stating("depth >= 2")).exit_code == 0
    refuted = run_command("refuted")
    expect_refusal("remove 'two planes'", "two planes is the counterexample to (1), (4), {advice}")
    expect run_command("remove twin").stdout == "Removed twin.\n3 examples saved.\n"
    expect run_command("refuted") == refuted
    expect_refusal("remove 'two planes'", "two planes is the counterexample to (1), (4), {advice}")
    expect run_command("correct - --budget 0", input: "name,depth\ntwo planes,?\n").exit_code == 0
    expect run_command("remove 'two planes'").stdout == "Removed two planes.\n2 examples saved.\n"
    expect run_command("export").stdout == first
  })
}

test "conjectures and their marks outlast the last example" with scenarios {
  with_collection(() => {
    for command in ["proved 2 Bruns", stating("dim <= depth"), "remove plane"] {
      expect run_command(command).exit_code == 0
    }

    expect run_command("remove space").stdout == "Removed space.\n0 examples saved.\n"
    expect run_command("search").stdout.ends_with("1 standing, 0 refuted, 1 proved.\n")
    expect run_command("list").stdout
      == "(1)   dim <= depth\n        stated; fits 0 examples; never equal\n"
    expect run_command("theorems").stdout
      == "(2)   depth <= dim\n        proved (Bruns); fits 0 examples; never equal\n"
    copied = run_command("-c copied add - --budget 0", input: run_command("export").stdout)
    expect copied.exit_code == 0 and copied.stdout.starts_with("0 examples saved, 0 new.\n")
    expect_refusal("add -", miscomputed(["plane breaks (2)"]), input: "name,depth,dim\nplane,3,2\n")
  })
}

test "a column whose last value is removed is like one that's erased" with scenarios {
  with_collection(() => {
    expect run_command("add - --budget 0", input: "name,reg\ntrial,7\n").exit_code == 0
    expect run_command("remove trial").exit_code == 0
    expect run_command("export").stdout == first
    expect_refusal(stating("reg <= 9"), "no saved example has a value for reg")
    expect_refusal("correct -", no_such_column("reg"), input: "name,reg\nplane,1\n")
    expect run_command("add -", input: "name,reg\nplane,yes\n").stdout.contains("New labels: reg\n")
  })
}

table Concurrent  | arguments: Str {
  add             | "add second.csv"
  add_conflicting | "add mended.csv"
  correct         | "correct mended.csv"
  remove          | "remove plane"
  search          | "search"
  export          | "export"
  proved          | "proved 1 Bruns"
  reopen          | "reopen 1"
  state           | "state 'depth >= 2'"
}

test "two commands at once act as if one ran after the other" (one: Concurrent, other: Concurrent)
    with scenarios {
  with_collection(() => check_concurrent(one.arguments, other.arguments))
}

test "an addition is saved whole or not at all" with scenarios {
  with_collection(() => check_all_or_nothing("add second.csv"))
}

test "a correction, a search or a first run is saved whole or not at all" with scenarios {
  command = each("correct lower.csv", "search", "-c fresh add first.csv")
  with_collection(() => {
    write_file("lower.csv", "name,depth\nplane,1\nspace,?\n")
    check_all_or_nothing(command)
  })
}

test "a statement with its rescue, or a theorem's mark, is saved whole or not at all"
    with scenarios {
  command = each("state 'depth >= 2'", "proved 3 Herzog", "reopen 2")
  with_collection(() => {
    expect run_command("add second.csv --budget 0").exit_code == 0
    expect run_command("proved 2 Bruns").exit_code == 0
    check_all_or_nothing(command)
  })
}

test "a proof and a counterexample that arrive together take turns" with scenarios {
  with_collection(() => check_concurrent("proved 1 Bruns", "add second.csv"))
}

test "a removal is saved whole or not at all" with scenarios {
  with_collection(() => check_all_or_nothing("remove plane"))
}

test "a removal takes turns with another, or with a run that makes a counterexample of it"
    with scenarios {
  other = each("remove plane", "remove space", "state 'depth >= 3'")
  with_collection(() => check_concurrent("remove plane", other))
}
