// What a run finds, refutes and rescues.
import server/scenarios { run_command }
import ../main { refusal, second, with_collection, with_no_collection }

test "a conjecture is refuted, rescued, and stands again after a correction" with scenarios {
  with_collection(() => {
    expect run_command("add second.csv --budget 2").stdout == """
      3 examples saved, 1 new.

      Refuted
      (1)   dim <= depth
              refuted by two planes, where dim is 2 and the bound is 1

      New conjectures
      (3)   dim <= depth if cm
              rescues (1); fits 2 examples; equal in 2: plane, space

      Tried 2 formulas, and then the budget ran out.
      2 standing, 1 refuted.

      """
    expect run_command("correct mended.csv --budget 2").stdout == """
      3 examples saved, 0 new.

      Corrected
      In two planes: depth was 1, and is now 2

      Standing again
      (1)   dim <= depth
              fits 3 examples; equal in 3: plane, space, two planes

      New equality cases
      (2)   depth <= dim
              now also equal in two planes

      Tried 2 formulas, and then the budget ran out.
      3 standing, 0 refuted.

      """
  })
}

test "neither a search nor a correction brings back what's still broken" with scenarios {
  with_collection(() => {
    expect run_command("add -", input: second + "fat line,0,1,no\n").exit_code == 0
    expect run_command("search").stdout.contains("which is all of the short ones")
    expect run_command("refuted").stdout.contains("refuted by two planes")
    printed = run_command("correct -", input: "name,depth\ntwo planes,?\n").stdout
    expect printed.contains("depth was 1, and is now missing")
    expect printed.contains("Still refuted, by another example\n(1) ")
    expect run_command("show 1").stdout.contains("refuted by fat line")
    standing = run_command("list").stdout
    expect standing.contains("depth <= dim\n")
    expect not standing.contains("dim <= depth\n") and not standing.contains("depth >= dim\n")
  })
}

test "a refuted bound doesn't return with a property that makes no difference" with scenarios {
  with_no_collection(() => {
    rows = "name,a,x\nA,-5,0\nB,7,0\nC,-3,9\nD,0,4\n"
    expect run_command("add -", input: rows).stdout.contains("(1)   x >= 0\n")
    printed = run_command("add -", input: "name,a,x\nE,,-1\n").stdout
    expect printed.contains("Refuted\n(1)   x >= 0\n")
    expect not printed.contains("x >= min(a^2, 0)")
  })
}

test "a label that arrives later rescues an old conjecture" with scenarios {
  with_collection(() => {
    expect not run_command("add -", input: "name,depth,dim\nX,1,2\n").stdout.contains("rescues")
    printed = run_command("add -", input: "name,smooth\nplane,yes\nspace,yes\nX,no\n").stdout
    expect printed.contains("New labels: smooth\n")
    expect printed.contains("dim <= depth if smooth\n        rescues (1);")
  })
}

test "leaving out a property uncovers the bounds that its identity hid" with scenarios {
  with_no_collection(() => {
    rows = "name,depth,pd,n\nA,8,8,16\nB,5,20,25\nC,23,24,47\n"
    printed = run_command("add -", input: rows).stdout
    expect printed.contains("n <= depth + pd") and not printed.contains("n >= 2 * depth\n")
    expect run_command("search --without pd").stdout.contains("n >= 2 * depth\n")
    expect run_command("search --without PD") == refusal(1, "there's no property PD")
  })
}
