#!/usr/bin/env python3
# Reads the printed conjectures as a mathematician would, and checks them and their evidence with
# Python's own arithmetic. The proofs stop short of the printed text.
import os
import random
import re
import subprocess
from fractions import Fraction
from math import ceil, floor

COLUMNS = ["a", "b", "c", "d", "e", "f", "x", "y"]
rng = random.Random(1)
examples = {}


def run(*arguments, rows=""):
    command = [os.environ["PROGRAM"], *arguments]
    return subprocess.run(command, input=rows, text=True, capture_output=True, check=True).stdout


def add_batch(scale):
    rows = "name," + ",".join(COLUMNS) + "\n"
    for _ in range(20):
        values = [rng.randint(-4 * scale, 12 * scale) for _ in "abcdef"]
        values += [values[0] > values[1], rng.random() < 0.3]
        example = {column: value for column, value in zip(COLUMNS, values) if rng.random() < 0.9}
        name = f"E{len(examples)}"
        examples[name] = example
        rows += ",".join([name] + [str(example.get(column, "")) for column in COLUMNS]) + "\n"
    run("add", "-", rows=rows)


def slacks(line):
    """Returns the room in a printed inequality, for each example that it applies to."""
    statement = line.split(None, 1)[1]
    inequality, _, condition = statement.partition(" if ")
    target, sign, bound = inequality.split(None, 2)
    needed = set(re.findall(r"\w+", statement)) & set(COLUMNS)
    found = {}
    for name, example in examples.items():
        scope = {column: Fraction(value) for column, value in example.items()}
        scope.update(floor=floor, ceil=ceil)
        if needed <= example.keys() and eval(condition or "True", scope):
            gap = eval(bound.replace("^", "**"), scope) - example[target]
            found[name] = gap if sign == "<=" else -gap
    return found


def entries(command):
    lines = run(command).splitlines()
    assert len(lines) > 100, f"{command} printed too little to be a test"
    return zip(lines[::2], lines[1::2])


for scale in [1, 1, 10**30]:
    add_batch(scale)
    for line, evidence in entries("list"):
        room = slacks(line)
        equal = [name for name, slack in room.items() if slack == 0]
        expected = f"equal in {len(equal)}: " + ", ".join(equal[:5]) if equal else "never equal"
        assert min(room.values()) >= 0, line
        assert f"fits {len(room)} example" in evidence and expected in evidence, line

for line, evidence in entries("refuted"):
    assert slacks(line)[re.search(r"refuted by (\w+)", evidence)[1]] < 0, line


def drawn_formula(depth):
    """Leaves most of the grouping to precedence."""
    if depth == 0:
        return rng.choice(["b", "c", "d", "e^2", "3", "1000000000"])
    shape = rng.choice(
        ["{}+{}", "{}-{}", "{}*{}", "({})*{}", "{1}-({0})", "(-{})", "min({},{})", "max({},{})"]
        + ["floor(({})/3)", "ceil(b*({})/1000000000)", "ceil(({})/2)"]
    )
    return shape.format(drawn_formula(depth - 1), drawn_formula(rng.randrange(depth)))


# What's stated means to the program what it means to Python, and so does its printed form.
for _ in range(150):
    condition = rng.choice(["", " if x", " if not y and x"])
    typed = f"a {rng.choice(['<=', '>='])} {drawn_formula(rng.randrange(5))}{condition}"
    line, evidence = run("state", typed).splitlines()[:2]
    room = slacks(f"(0) {typed}")
    assert slacks(line) == room, typed
    broken = [name for name, slack in room.items() if slack < 0]
    assert (f"refuted by {broken[0]}," if broken else f"fits {len(room)} ex") in evidence, typed

# Pasting a statement finds the conjecture that printed it.
printed = [line for command in ["list", "refuted"] for line, _ in entries(command)]
assert len({line.split(None, 1)[1] for line in printed}) == len(printed)
for line in rng.sample(printed, 100):
    statement = line.split(None, 1)[1]
    for typed in [statement, statement.replace(" ", "  ")]:
        assert run("state", typed).splitlines()[::2] == [line]
