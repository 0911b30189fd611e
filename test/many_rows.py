#!/usr/bin/env python3
# Adds, corrects and removes among thousands of wide rows, and compares what the built program
# exports with a plain dictionary. Drawn tests are too small to notice a lost row or a made-up value.
import csv
import os
import random
import subprocess

NUMBERS = [f"p{i}" for i in range(20)]
LABELS = [f"label{i}" for i in range(10)]
COLUMNS = ["a", "b"] + NUMBERS + LABELS
rng = random.Random(1)
saved = {}


def run(*arguments, rows=""):
    command = [os.environ["PROGRAM"], *arguments]
    return subprocess.run(command, input=rows, text=True, capture_output=True, check=True).stdout


def drawn_row(a, b):
    row = {column: str(rng.randint(-9, 9) * rng.choice([1, 10**30])) for column in NUMBERS}
    row |= {column: rng.choice(["yes", "no"]) for column in LABELS}
    row = {column: rng.choice([cell, cell, "?", ""]) for column, cell in row.items()}
    return row | {"a": str(a), "b": str(b)}


def send(command, rows):
    """Runs the command on the program and on the dictionary, and expects them to agree."""
    lines = [["name"] + COLUMNS]
    lines += [[name] + [row[c] for c in COLUMNS] for name, row in rows.items()]
    # The budget allows just the formulas a and b.
    text = "".join(",".join(line) + "\n" for line in lines)
    report = run(command, "-", "--budget", "2", rows=text)
    kept = [
        f"In {name}: {column} is still {example[column]}"
        for name, example in saved.items()
        for column in sorted(example)
        if command == "correct" and name in rows and rows[name][column] == ""
    ]
    assert [line for line in report.splitlines() if " is still " in line] == kept
    for name, row in rows.items():
        example = saved.setdefault(name, {})
        for column, cell in row.items():
            if cell == "?" and command == "correct":
                example.pop(column, None)
            elif cell not in ("?", ""):
                example[column] = cell

    check_export(command)


def check_export(command):
    exported = [
        (row.pop("name"), {column: cell for column, cell in row.items() if cell})
        for row in csv.DictReader(run("export").splitlines())
    ]
    assert exported == list(saved.items()), f"the export is wrong after {command}"


def is_standing():
    standing = run("list")
    return " a <= b\n" in standing or " b >= a\n" in standing


send("add", {f"E{i}": drawn_row(i, i + i % 2) for i in range(2500)})
assert is_standing()

# This file fills gaps in the saved examples, and only its last row is a counterexample.
gaps = {
    name: drawn_row(0, 0) | {column: rng.choice(["?", cell]) for column, cell in example.items()}
    for name, example in saved.items()
}
send("add", gaps | {"last": drawn_row(1, 0)})
assert not is_standing() and "refuted by last," in run("refuted")

corrections = {f"E{i}": drawn_row(i, i + 1) for i in range(0, 2500, 2)}
send("correct", corrections | {"last": drawn_row(0, 0)})
assert is_standing()

# The others keep their values and their order, and a name that's used again starts afresh.
for name in ["E0", "E1250", "last"]:
    del saved[name]
    assert run("remove", name) == f"Removed {name}.\n{len(saved):,} examples saved.\n"
    check_export("remove")
send("add", {"E0": drawn_row(0, 0)})

# A refusal names every example that breaks a theorem, however many there are.
number = run("state", "a <= b").split()[0]
run("proved", number, "a book")
rows = "name,a,b\n" + "".join(f"wrong{i},1,0\n" for i in range(20000))
command = [os.environ["PROGRAM"], "add", "-"]
refused = subprocess.run(command, input=rows, text=True, capture_output=True)
assert refused.returncode == 1
assert refused.stderr.splitlines()[1:-1] == [f"  wrong{i} breaks {number}" for i in range(20000)]

# This is about as long as an argument can be.
assert run("state", "a <= " + "(" * 60000 + "b" + ")" * 60000).startswith(number)
