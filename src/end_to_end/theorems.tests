// Marking a conjecture as proved, and what a theorem then refuses.
import shlex
import server/scenarios { CommandResult, read_file, run_command }
import ../main { expect_refusal, miscomputed, no_such_file, second, with_collection }

test "a theorem is shown with its latest source" with scenarios {
  with_collection(() => {
    for (typed, source) in [
      ("Bruns 1.2.12", "Bruns 1.2.12"),
      (" قضیه\u{200c}ی ۳\u{200f} ", "قضیه\u{200c}ی ۳"),
    ] {
      shown =
        "(2)   depth <= dim\n        proved ({source}); fits 2 examples; equal in 2: plane, space\n"
      expect run_command(shlex.join(["proved", "(2)", typed])) == CommandResult { stdout: shown }
      expect run_command("show 2").stdout == shown
    }
  })
}

test "a theorem has to be standing, and to have a source that can be read" with scenarios {
  with_collection(() => {
    expect run_command("add second.csv --budget 2").exit_code == 0
    expect_refusal("proved 1 Bruns", "(1) is refuted by two planes")
    expect_refusal("proved 9 Bruns", "there's no conjecture 9")
    for blank in ["", "  ", "\u{200c}\u{a0}\u{200f}"] {
      expect_refusal("proved 2 '{blank}'", "the source is blank. Say where it's proved")
    }

    for source in ["a\nb", "a\t", "\u{1b}[2J", "a\u{85}b"] {
      expect_refusal(
        "proved 2 '{source}'",
        "the source has a line break or another control character",
      )
    }

    expect run_command("-c typo proved 1 Bruns") == no_such_file("typo")
    expect read_file("typo") is none
  })
}

test "rows that break a theorem are refused, and every breach is named" with scenarios {
  with_collection(() => {
    expect run_command("add - --budget 2", input: second + "gap,,2,yes\nunlabeled,0,1,\n").exit_code
      == 0
    for id in [2, 3] { expect run_command("proved {id} Bruns").exit_code == 0 }
    expect_refusal(
      "add -",
      miscomputed(["deep breaks (2)", "shallow breaks (3)"]),
      input: "name,depth,dim,cm\ndeep,3,2,yes\nfine,1,1,yes\nshallow,1,2,yes\n",
    )
    expect_refusal("correct -", miscomputed(["plane breaks (2)"]), input: "name,depth\nplane,3\n")
    for command in ["add -", "correct -"] {
      expect_refusal(
        command,
        miscomputed(["gap breaks (2)", "unlabeled breaks (3)"]),
        input: "name,depth,cm\nunlabeled,,yes\ngap,3,\n",
      )
    }

    // What counts is the example as the whole file leaves it.
    expect run_command("correct -", input: "name,depth,dim\nplane,7,7\n").exit_code == 0
  })
}

test "an example is named with each theorem that it breaks" with scenarios {
  with_collection(() => {
    expect run_command("add second.csv --budget 5").stdout.contains("(4)   dim >= 2\n")
    for id in [2, 4] { expect run_command("proved {id} Bruns").exit_code == 0 }
    expect_refusal(
      "add -",
      miscomputed(["odd breaks (2), (4)"]),
      input: "name,depth,dim\nodd,1,0\n",
    )
  })
}

test "theorems are listed and counted apart, but still have to be beaten" with scenarios {
  with_collection(() => {
    expect run_command("theorems") == CommandResult { stdout: "No theorem is recorded.\n" }
    expect run_command("proved 2 Bruns").exit_code == 0
    expect run_command("list").stdout
      == "(1)   dim <= depth\n        fits 2 examples; equal in 2: plane, space\n"
    expect run_command("add - --budget 2", input: second + "line,1,1,no\n").stdout.ends_with("""
      New equality cases
      (2)   depth <= dim
              now also equal in line

      Tried 2 formulas, and then the budget ran out.
      1 standing, 1 refuted, 1 proved.

      """)
    expect run_command("proved 3 Herzog").exit_code == 0
    expect run_command("search --budget 2").stdout.ends_with("0 standing, 1 refuted, 2 proved.\n")
    expect run_command("list").stdout == "No conjecture is standing.\n"
    expect run_command("theorems").stdout == """
      (2)   depth <= dim
              proved (Bruns); fits 4 examples; equal in 3: plane, space, line
      (3)   dim <= depth if cm
              proved (Herzog); rescues (1); fits 2 examples; equal in 2: plane, space

      """
  })
}

test "a theorem that's reopened can be refuted" with scenarios {
  with_collection(() => {
    shown = run_command("show 1")
    expect_refusal("reopen 1", "(1) isn't a theorem")
    expect run_command("proved 1 Bruns").exit_code == 0
    expect run_command("reopen '(1)'") == shown
    expect run_command("add second.csv --budget 2").stdout.ends_with("2 standing, 1 refuted.\n")
    expect_refusal("reopen 1", "(1) isn't a theorem")
    expect_refusal("reopen 4", "there's no conjecture 4")
    expect run_command("-c typo {each("reopen 1", "theorems")}").exit_code == 2
  })
}
