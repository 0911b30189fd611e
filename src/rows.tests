import ./helpers { example_of, examples_of, rows_of }

fn saved() -> Examples { examples_of("A: dim=3 cm=yes; B: dim=2") }

test "adding brings new examples and fills gaps, and may repeat what's saved" {
  expect with_additions(saved(), rows_of("B: dim=2 cm=no; C: depth=1; D:"))
    == examples_of("A: dim=3 cm=yes; B: dim=2 cm=no; C: depth=1; D:")
}

test "adding neither changes nor erases a value" {
  expect with_additions(saved(), rows_of("A: dim=4")) fails :conflict("A", "dim", _, _)
  expect with_additions(saved(), rows_of("A: dim=?")) == saved()
}

test "adding never starts an example called name, whatever its values" {
  cells = each("", "dim=?", "dim=7", "cm=1")
  expect with_additions(saved(), rows_of("A: dim=4; name: {cells}")) fails :repeated_headings
  expect with_additions(saved(), rows_of("Name: name=1; names:")).size == 4
}

test "an unknown value stays missing, however wide its row" {
  expect with_additions(saved(), rows_of("C: a=1 b=2 c=3 d=4 e=5 f=6 g=7 cm=? dim=?"))["C"]
    == example_of("a=1 b=2 c=3 d=4 e=5 f=6 g=7")
}

test "a correction replaces or erases just the values that it names" {
  expect with_corrections(saved(), rows_of("A: cm=?; B: dim=5 cm=no"))
    == examples_of("A: dim=3; B: dim=5 cm=no")
}

test "only a saved example can be corrected" {
  expect with_corrections(saved(), rows_of("a: dim=1")) fails :no_such_example("a")
}

test "only a column with a saved value can be corrected" {
  expect with_corrections(saved(), rows_of("B: dim=5 depth=1")) fails :no_such_column("depth")
  erased = with_corrections(saved(), rows_of("A: cm=?"))
  expect with_corrections(erased, rows_of(each("A: cm=?", "A: cm=no"))) fails :no_such_column("cm")
}

test "a column holds numbers or labels, and not both" {
  expect with_additions(saved(), rows_of("C: cm=1")) fails :mixed_column("cm", "C", "A")
  expect with_corrections(saved(), rows_of("B: dim=no")) fails :mixed_column("dim", "A", "B")
  expect with_corrections(saved(), rows_of("A: dim=yes; B: dim=no"))
    == examples_of("A: dim=yes cm=yes; B: dim=no")
}

test "the first mixed column is named, with its last number and its last label" {
  expect with_additions(
    saved(),
    rows_of("C: cm=1 dim=no; D: dim=yes; E: dim=4; F: cm=no"),
  ) fails :mixed_column("dim", "E", "D")
}
