// Taking an example out. older_collections.tests has the names that only an older program saved.
import server/scenarios { CommandResult, read_file_bytes, run_command }
import ../main {
  expect_refusal, first, miscomputed, no_search, no_such_column, no_such_file, report_of, second,
  stating, with_collection, with_no_collection,
}

test "a trial row is removed, and its name is used again" with scenarios {
  rows = "name,dim,depth,cm\nplane,3,3,yes\ntest 1,4,4,yes\nskew lines,2,1,no\ncubic,2,2,yes\n"
  bound = "(1)   depth <= dim\n        stated; "
  with_no_collection(() => {
    expect run_command("remove plane") == no_such_file("conjectures.dat")
    expect read_file_bytes("conjectures.dat") is none
    expect run_command("add - --budget 0", input: rows).stdout
      == "4 examples saved, 4 new.\nNew properties: depth, dim\nNew labels: cm\n"
        + "{no_search}0 standing, 0 refuted.\n"
    expect run_command(stating("depth <= dim")).stdout
      == "{bound}fits 4 examples; equal in 3: plane, test 1, cubic\n"
    expect_refusal("remove 'tset 1'", "no saved example is named tset 1")
    expect run_command("remove ' test ۱ '")
      == CommandResult { stdout: "Removed test 1.\n3 examples saved.\n" }
    expect run_command("show 1").stdout == "{bound}fits 3 examples; equal in 2: plane, cubic\n"
    expect run_command("add - --budget 0", input: "name,dim,depth\ntest 1,5,2\n").stdout
      == "4 examples saved, 1 new.\n{no_search}1 standing, 0 refuted.\n"
    expect run_command("export").stdout
      == "name,depth,dim,cm\nplane,3,3,yes\nskew lines,1,2,no\ncubic,2,2,yes\ntest 1,2,5,\n"
  })
}

test "any name that a row can give can be removed" with scenarios {
  (typed, printed) = each(("يك\u{200c}", "یک\u{200e}"), ("-K3", "-K3"), ("K(2,3)", "K(2,3)"))
  with_no_collection(() => {
    _ = report_of("add", "name;dim\n{typed};1\nother;2\n")
    expect run_command("remove '{typed}'")
      == CommandResult { stdout: "Removed {printed}.\n1 example saved.\n" }
    expect run_command("export").stdout == "name,dim\nother,2\n"
  })
}

test "remove takes one name, and no option of the search's" with scenarios {
  arguments = each("", "plane space", "plane --budget 0", "--without dim plane")
  with_collection(() => {
    expect run_command("remove {arguments}").exit_code == 2
    expect run_command("export").stdout == first
  })
}

test "a counterexample is only removed once it's corrected" with scenarios {
  advice =
    "so it can't be removed. If it's wrong, first `correct` its values, or erase them with `?`"
  with_collection(() => {
    expect run_command("add - --budget 0", input: second + "twin,1,2,no\n").exit_code == 0
    expect run_command(stating("depth >= 2")).exit_code == 0
    refuted = run_command("refuted")
    expect_refusal("remove 'two planes'", "two planes is the counterexample to (1), (4), {advice}")
    expect run_command("remove twin").stdout == "Removed twin.\n3 examples saved.\n"
    expect run_command("refuted") == refuted
    expect_refusal("remove 'two planes'", "two planes is the counterexample to (1), (4), {advice}")
    expect run_command("correct - --budget 0", input: "name,depth\ntwo planes,?\n").exit_code == 0
    expect run_command("remove 'two planes'").stdout == "Removed two planes.\n2 examples saved.\n"
    expect run_command("export").stdout == first
  })
}

test "conjectures and their marks outlast the last example" with scenarios {
  with_collection(() => {
    for command in ["proved 2 Bruns", stating("dim <= depth"), "remove plane"] {
      expect run_command(command).exit_code == 0
    }

    expect run_command("remove space").stdout == "Removed space.\n0 examples saved.\n"
    expect run_command("search").stdout.ends_with("1 standing, 0 refuted, 1 proved.\n")
    expect run_command("list").stdout
      == "(1)   dim <= depth\n        stated; fits 0 examples; never equal\n"
    expect run_command("theorems").stdout
      == "(2)   depth <= dim\n        proved (Bruns); fits 0 examples; never equal\n"
    copied = run_command("-c copied add - --budget 0", input: run_command("export").stdout)
    expect copied.exit_code == 0 and copied.stdout.starts_with("0 examples saved, 0 new.\n")
    expect_refusal("add -", miscomputed(["plane breaks (2)"]), input: "name,depth,dim\nplane,3,2\n")
  })
}

test "a column whose last value is removed is like one that's erased" with scenarios {
  with_collection(() => {
    expect run_command("add - --budget 0", input: "name,reg\ntrial,7\n").exit_code == 0
    expect run_command("remove trial").exit_code == 0
    expect run_command("export").stdout == first
    expect_refusal(stating("reg <= 9"), "no saved example has a value for reg")
    expect_refusal("correct -", no_such_column("reg"), input: "name,reg\nplane,1\n")
    expect run_command("add -", input: "name,reg\nplane,yes\n").stdout.contains("New labels: reg\n")
  })
}
