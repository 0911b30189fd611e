// A collection's file that isn't there, or can't be believed.
import file_details
import io
import sim
import server/scenarios { read_file, read_file_bytes, remove_file, run_command, write_file }
import ../main { first, no_such_file, refusal, with_collection, with_no_collection }

const every_command: List<Str> = [
  "export",
  "list",
  "refuted",
  "show 1",
  "search",
  "add -",
  "correct -",
  "proved 1 Bruns",
  "reopen 1",
  "theorems",
  "state 'dim <= 3'",
  "remove A",
]

test "correct doesn't take a missing collection for an empty one" with scenarios {
  rows = each("name,dim\n", "name,depth\nK3,1\n")
  with_no_collection(() => {
    expect run_command("correct - --budget 0", input: rows) == no_such_file("conjectures.dat")
    expect run_command("-c typo.dat correct -", input: rows) == no_such_file("typo.dat")
    expect read_file_bytes("conjectures.dat") is none and read_file_bytes("typo.dat") is none
  })
}

test "a link to a collection that was moved isn't an empty collection" with scenarios {
  command = each("search", "remove K3", "state 'dim <= 3'", "proved 1 Bruns", "reopen 1")
  with_no_collection(() => {
    file_details.make_symlink("moved.dat", "conjectures.dat")
    expect run_command(command) == no_such_file("conjectures.dat")
    expect run_command("list") == no_such_file("conjectures.dat")
  })
}

test "only add starts a collection, however it came to be missing" with scenarios {
  path = each("typo", "link", "link_to_link", "nowhere/rings", "link_to_nowhere")
  with_no_collection(() => {
    file_details.make_symlink("moved", "link")
    file_details.make_symlink("link", "link_to_link")
    file_details.make_symlink("nowhere/rings", "link_to_nowhere")
    names = io.list_names(".")
    for command in every_command.filter(one => one != "add -") {
      for rows in ["name,dim\n", "name,dim\nA,1\n"] {
        expect run_command("-c {path} {command}", input: rows) == no_such_file(path)
        expect io.list_names(".") == names
      }
    }

    if not path.contains("nowhere") {
      expect run_command("-c {path} add -", input: first).exit_code == 0
      expect run_command("-c {path} export").stdout == first
    }
  })
}

test "a collection that's moved away during a run isn't started afresh" with scenarios {
  command = each(
    "search",
    "correct lower.csv --budget 5",
    "remove plane",
    "state 'dim <= 3'",
    "proved 1 Bruns",
    "reopen 2",
  )
  with_collection(() => {
    write_file("lower.csv", "name,depth\nplane,1\n")
    expect run_command("proved 2 Bruns").exit_code == 0
    expect run_command("add - --budget 0", input: "name,n\nplane,7\n").exit_code == 0
    saved = read_file_bytes("conjectures.dat") else panic("it was just saved")
    undisturbed = run_command(command)
    changed = read_file_bytes("conjectures.dat")
    expect changed != saved
    var outcomes = List<Str>()
    for operation in 1..=100 {
      write_file("conjectures.dat", saved)
      (ran, moved) = sim.pause_at_file_operation(
        operation,
        1m,
        () => run_command(command),
        _ => remove_file("conjectures.dat"),
      )

      if moved is none { break }  // It has been moved before each of the run's operations.
      left = read_file_bytes("conjectures.dat")
      if ran == no_such_file("conjectures.dat") {
        expect left is none
        outcomes.push("noticed")
      } else {
        expect ran == undisturbed and (left is none or left == changed)
        outcomes.push(if left is none { "already saved" } else { "too late to notice" })
      }
    }

    // `io.update` has four operations between its last look at the file and the end of its rename.
    expect outcomes.count(one => one == "too late to notice") <= 4
    outcomes.dedup()
    expect outcomes == ["noticed", "too late to notice", "already saved"]
  })
}

test "a file that isn't a collection is left alone" with scenarios {
  with_collection(() => {
    expect run_command("-c first.csv add second.csv")
      == refusal(2, "first.csv is damaged, or isn't a collection")
    expect read_file("first.csv") == first
    expect run_command("-c typo export") == no_such_file("typo")
  })
}

test "every command refuses a damaged collection, and leaves it alone" with scenarios {
  command = each(every_command)
  with_no_collection(() => {
    rows = "name,dim,depth\nA,2,2\nB,3,1\n"
    expect run_command("-c rings.dat add - --budget 0", input: rows).exit_code == 0
    whole = read_file_bytes("rings.dat") else panic("it was just saved")
    var changed = whole
    changed[whole.find_last('3') else panic("B has dim 3")] = '7'
    for damaged in [changed, copy whole[..whole.size - 1], []] {
      write_file("rings.dat", damaged)
      expect run_command("-c rings.dat {command}", input: rows)
        == refusal(2, "rings.dat is damaged, or isn't a collection")
      expect read_file_bytes("rings.dat") == damaged
    }
  })
}
