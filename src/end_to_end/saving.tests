// Runs that are cut short, or that happen at the same time.
import server/scenarios { check_all_or_nothing, check_concurrent, run_command, write_file }
import ../main { with_collection }

test "an addition is saved whole or not at all" with scenarios {
  with_collection(() => check_all_or_nothing("add second.csv"))
}

test "a correction, a search or a first run is saved whole or not at all" with scenarios {
  command = each("correct lower.csv", "search", "-c fresh add first.csv")
  with_collection(() => {
    write_file("lower.csv", "name,depth\nplane,1\nspace,?\n")
    check_all_or_nothing(command)
  })
}

test "a statement with its rescue, or a theorem's mark, is saved whole or not at all"
    with scenarios {
  command = each("state 'depth >= 2'", "proved 3 Herzog", "reopen 2")
  with_collection(() => {
    expect run_command("add second.csv --budget 0").exit_code == 0
    expect run_command("proved 2 Bruns").exit_code == 0
    check_all_or_nothing(command)
  })
}

test "a removal is saved whole or not at all" with scenarios {
  with_collection(() => check_all_or_nothing("remove plane"))
}

table Concurrent  | arguments: Str {
  add             | "add second.csv"
  add_conflicting | "add mended.csv"
  correct         | "correct mended.csv"
  remove          | "remove plane"
  search          | "search"
  export          | "export"
  proved          | "proved 1 Bruns"
  reopen          | "reopen 1"
  state           | "state 'depth >= 2'"
}

test "two commands at once act as if one ran after the other" (one: Concurrent, other: Concurrent)
    with scenarios {
  with_collection(() => check_concurrent(one.arguments, other.arguments))
}

test "a proof and a counterexample that arrive together take turns" with scenarios {
  with_collection(() => check_concurrent("proved 1 Bruns", "add second.csv"))
}

test "a removal takes turns with another, or with a run that makes a counterexample of it"
    with scenarios {
  other = each("remove plane", "remove space", "state 'depth >= 3'")
  with_collection(() => check_concurrent("remove plane", other))
}
