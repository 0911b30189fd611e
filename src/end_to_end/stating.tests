// Statements that the group enters.
import server/scenarios { CommandResult, run_command }
import ../main { expect_refusal, listed_ids, no_such_file, second, stating, with_collection }

test "a statement takes the next number, sharp or not, and then falls like any other"
    with scenarios {
  with_collection(() => {
    expect run_command(stating("dim<=2*depth-1")) == CommandResult {
      stdout: "(3)   dim <= 2 * depth - 1\n        stated; fits 2 examples; never equal\n",
    }

    printed = run_command("add second.csv --budget 0").stdout
    expect printed.contains("(3)   dim <= 2 * depth - 1\n        stated; refuted by two planes,")
    expect printed.contains("(5)   dim <= 2 * depth - 1 if cm\n        rescues (3);")
    expect run_command("correct mended.csv --budget 0").stdout
      .contains("(3)   dim <= 2 * depth - 1\n        stated; fits 3 examples;")
  })
}

test "a broken statement is refuted by the earliest example, and rescued once" with scenarios {
  with_collection(() => {
    expect run_command("add - --budget 0", input: second + "fat line,0,1,no\n").exit_code == 0
    refuted = "(4)   depth >= 2\n        stated; refuted by two planes, where depth is 1 and the bound is 2\n"
    rescued = "(5)   depth >= 2 if cm\n        rescues (4); fits 2 examples; equal in 1: plane\n"
    expect run_command(stating("depth >= 2")) == CommandResult { stdout: refuted + rescued }
    expect run_command(stating("depth >= (2)")) == CommandResult { stdout: refuted }

    // This one's rescue stands already.
    expect run_command(stating("depth >= dim if cm")).stdout.starts_with("(6) ")
    expect run_command(stating("depth >= dim")).stdout.lines().size == 2
    expect_refusal("show 8", "there's no conjecture 8")
  })
}

test "a statement that prints as a saved one is that one, even if a column was erased"
    with scenarios {
  with_collection(() => {
    expect run_command("proved 2 Bruns").exit_code == 0
    expect run_command("correct - --budget 0", input: "name,dim\nplane,?\nspace,?\n").exit_code == 0
    expect run_command(stating("dim<=(depth)")).stdout
      == "(1)   dim <= depth\n        stated; fits 0 examples; never equal\n"
    expect run_command(stating("depth <= dim")).stdout.contains("\n        proved (Bruns); fits 0")
    expect run_command("reopen 2").stdout.contains("\n        stated; fits 0")
    expect_refusal(stating("depth >= dim"), "no saved example has a value for dim")
  })
}

test "a statement with a mistake is refused" with scenarios {
  with_collection(() => {
    expect_refusal(
      stating("depth <= dim +"),
      "expected a property, a number or `(`, but the statement ended",
    )
    expect_refusal(stating("-depth <= dim"), "expected a property, but found `-depth <= dim`")
    for text in ["Dim <= 3", "depth <= 1 + min(dim, Dim^2)", "depth <= dim if cm and not Dim"] {
      expect_refusal(stating(text), "no saved example has a value for Dim")
    }

    for text in ["cm <= 1", "depth <= dim - cm"] {
      expect_refusal(stating(text), "cm is yes or no, so it can only be a condition")
    }

    expect_refusal(stating("depth <= 3 if dim"), "dim is a number, so it can't be a condition")
    expect run_command("-c typo state 'dim <= 3'") == no_such_file("typo")
  })
}

test "the lists can be limited to what we stated" with scenarios {
  with_collection(() => {
    expect run_command("add second.csv --budget 0").exit_code == 0
    expect run_command("list --stated").stdout == "No stated conjecture is standing.\n"
    expect run_command("refuted --stated").stdout == "No stated conjecture is refuted.\n"
    for text in ["dim <= 9", "dim >= 2", "depth >= 2", "depth >= 0"] {
      expect run_command(stating(text)).exit_code == 0
    }

    expect run_command("proved 8 trivial").exit_code == 0
    expect listed_ids("list") == "(2) (3) (5) (7) (4)" and listed_ids("list --stated") == "(5) (4)"
    expect listed_ids("refuted") == "(1) (6)" and listed_ids("refuted --stated") == "(6)"
  })
}

test "the deepest formula is saved and read back" with scenarios {
  with_collection(() => {
    text = "depth <= " + "ceil(".repeat(49) + "dim" + " / 1)".repeat(49)
    expect run_command(stating(text)).exit_code == 0
    expect run_command("show 3").stdout.starts_with("(3)   {text}\n        stated; fits 2 examples")
  })
}
