// Collections that earlier versions of the program saved.
import codec
import server/scenarios { CommandResult, read_file_bytes, run_command, write_file }
import ../helpers { rows_of }
import ../main {
  expect_refusal, listed_ids, refusal, repeated_headings, report_of, stating, with_no_collection,
}
import ../store

// Runs a test's commands on a machine whose collection has these bytes, which are in hex.
fn with_older_collection(hex: Str, scene: fn()) {
  with_no_collection(() => {
    write_file("conjectures.dat", codec.from_hex(hex.replace("\n", "")) else panic("it's hex"))
    scene()
  })
}

// The last version without a checksum wrote this. One of its names ends in a half-space.
const unprotected_file = """
  82cec4e2e26645706c616e65817c7866456465707468c1766b41324364696dc1766b413242636dc16ae1014bd8ad
  d984d982d987e2808c817c7866456465707468c1766b41334364696dc1766b413342636dc16ae1014a74776f2070
  6c616e6573817c7866456465707468c1766b41314364696dc1766b413242636dc16ae100a3029b9605b284071857
  50287f28bac0993960c17bd44564657074684364696d4a74776f20706c616e65738407185750287f28bac0993960
  c17bd44364696d456465707468e08407185750287f28bac09939a1025f9d6ae10142636dc17bd445646570746843
  64696de0
  """

test "a collection from before checksums opens, and is protected once it's saved" with scenarios {
  with_older_collection(unprotected_file, () => {
    for command in ["list", "search --budget 0"] {
      expect run_command("{command}").exit_code == 0
      expect run_command("export").stdout
        == "name,depth,dim,cm\nplane,2,2,yes\nحلقه\u{200c},3,3,yes\ntwo planes,1,2,no\n"
      expect run_command("show 1").stdout.contains("refuted by two planes")
      expect run_command("show 3").stdout.contains("dim <= depth if cm")
    }

    var saved = read_file_bytes("conjectures.dat") else panic("it was just saved")
    saved[saved.find_last('3') else panic("an example has dim 3")] = '7'
    write_file("conjectures.dat", saved)
    expect run_command("export") == refusal(2, "conjectures.dat is damaged, or isn't a collection")
  })
}

// The last version without theorems wrote this. It has a property `not` and a label `and`.
const unmarked_file = """
  434f4e4ac502000000000000bfbdf91682cec4e2e2684141817c78684161c1766b41334162c1766b4135436e6f74
  c1766b42333043616e64c16ae1014142817c78684161c1766b41374162c1766b4134436e6f74c1766b4235364361
  6e64c16ae1014143817c78684161c1766b4231314162c1766b423133436e6f74c1766b4332303043616e64c16ae1
  004144817c78684161c1766b422d354162c1766b4139436e6f74c1766b432d393043616e64c16ae101af029b9605
  b28407185750287f28bac00ccb60c1b4ec024162e08407185750287f28bac00ccb60c29955c0c890c17bd4416141
  62e08407185750287f28bac00ccba1025f9d6ae10043616e64c29955c0f0a6c17bd44162436e6f74e08407185750
  287f28bac0993960c29955c0c890c29955c0f0a6c17bd441614162e08407185750287f28bac0993960c379b1c09e
  78c17bd4436e6f74c1b4ec004161e08407185750287f28bac00ccb60c379b1c055cac1b4ec02c17bd441614162e0
  8407185750287f28bac00ccb60c379b1c0d175c17bd4436e6f74c1b4ec024161e08407185750287f28bac09939a1
  025f9d6ae10043616e64c379b1c0d802c17bd44161c1b4ec024162e08407185750287f28bac09939a1025f9d6ae1
  0043616e64c379b1c055cac17bd44162c1b4ec024161e08407185750287f28bac0993960c29955c0f0a6c379b1c0
  d802c17bd44161c1b4ec024162e08407185750287f28bac00ccb60c29955c04ed3c379b1c055cac1b4ec00c17bd4
  41624161e08407185750287f28bac00ccb60c379b1c0d175c29955c0c890c17bd44162c17bd4436e6f744161e084
  07185750287f28bac0993960c379b1c0ddb3c1b4ec02c379b1c0ddb3c17bd44161c17bd44162436e6f74e0840718
  5750287f28bac0993960c379b1c055cac29955c04ed3c29955c0f0a6c17bd44162c1b4ec014161e0840718575028
  7f28bac0993960c379b1c055cac379b1c0ddb3c1b4ec02c17bd44162c1b4ec014161e0
  """

test "a collection from before theorems opens, and all that it prints can be pasted"
    with scenarios {
  with_older_collection(unmarked_file, () => {
    expect run_command("export").stdout
      == "name,a,b,not,and\nA,3,5,30,yes\nB,7,4,56,yes\nC,11,13,200,no\nD,-5,9,-90,yes\n"
    expect run_command("show 3").stdout.starts_with(`(3)   "not" >= b^2 if not "and"`)
    expect run_command(stating(`"not"<=(2*a)*b`)).stdout.starts_with(`(13)  "not" <= 2 * a * b`)
    expect listed_ids("list --stated") == "(13)"
    for id in 1..=15 {
      shown = run_command("show {id}").stdout.replace("stated; ", "")
      expect run_command(stating(shown.lines()[0][6..])).stdout
        == shown.replace("\n        ", "\n        stated; ")
    }

    expect_refusal("show 16", "there's no conjecture 16")
  })
}

// The last version that took repeated headings for an example wrote this. They refute `"0" >= 1`.
const file_with_headings = """
  434f4e4a5600000000000000880b6a7d82cec4e2e264424b33817c78644130c1766b41314131c1766b4133446e61
  6d65817c78644130c1766b41304131c1766b4131a1041732565a9b9605b2e0018407185750287f28bac00ccb60c1
  b4ec014130446e616d65
  """

test "an example that's already saved as name can be corrected and removed" with scenarios {
  exported = "name,0,1\nK3,1,3\nname,0,1\n"
  with_older_collection(file_with_headings, () => {
    expect run_command("export").stdout == exported
    expect report_of("add", exported + "C4,1,4\n").starts_with("3 examples saved, 1 new.\n")
    expect report_of("correct", "name,0\nname,?\n").contains("Standing again\n(1) ")
    expect run_command("remove name").stdout == "Removed name.\n2 examples saved.\n"
    expect_refusal("add -", repeated_headings, input: exported)
  })
}

// A version that kept zero-width characters wrote this. It has R, and R with a half-space.
const file_with_twins = """
  82cec4e2e2644152817c78624364696dc1766b41314452e2808c817c78624364696dc1766b413260
  """

test "remove takes out the twin whose name was typed" with scenarios {
  with_older_collection(file_with_twins, () => {
    expect run_command("export").stdout == "name,dim\nR,1\nR\u{200c},2\n"
    expect run_command("remove 'R\u{200c}'")
      == CommandResult { stdout: "Removed R\u{200c}.\n1 example saved.\n" }
    expect run_command("export").stdout == "name,dim\nR,1\n"
  })
}

test "a twin isn't removed in place of a counterexample" with scenarios {
  with_older_collection(file_with_twins, () => {
    expect run_command(stating("dim <= 1")).stdout.contains("refuted by R\u{200c},")
    refused = run_command("remove 'R\u{200c}'")
    expect refused.exit_code == 1 and refused.stderr.contains("is the counterexample to (1)")
    expect run_command("export").stdout == "name,dim\nR,1\nR\u{200c},2\n"
  })
}

// Rows read all of these as the first, but an older program may have saved any of them.
table Spelling | typed: Str {
  standard     | "ی1"
  half_space   | "ی1\u{200c}"
  joiner_first | "\u{200d}ی1"
  marked       | "ی1\u{200e}"
  spaced       | " ی1"
  arabic       | "ي1"
  persian_one  | "ی۱"
}

test "remove takes a saved name exactly, and reads any other as rows do" (
  spellings: List<Spelling>,
  asked: Spelling,
) with scenarios {
  saved = Spelling.all.filter(one => spellings.has(one))
  meant: Spelling = if saved.has(asked) { asked } else { :standard }
  with_no_collection(() => {
    _ = store.update("conjectures.dat", may_start: true, (edit collection) => {
      collection.add(Map.of(saved, one => ("{one.typed}", rows_of("A: n={Int(one)}")["A"])))
      ""
    })

    exit_code = run_command("remove '{asked.typed}'").exit_code
    expect exit_code == if saved.has(meant) { 0 } else { 1 }
    expect store.load("conjectures.dat").examples.keys()
      == saved.filter(one => one != meant).map(one => "{one.typed}")
  })
}
