import ./helpers { depth_at_least_dim, examples_of }

fn file_with(counterexample: Text?) -> List<u8> {
  checksum.with_header(encode(Saved {
    examples: examples_of("A: depth=2 dim=2; B: depth=1 dim=2"),
    conjectures: [Conjecture { statement: depth_at_least_dim(), counterexample }],
  }))
}

test "a file is refused if its conjectures disagree with its examples" {
  expect decode(file_with("B")).conjectures[0].counterexample == "B"
  expect decode(file_with(none)) fails Damaged {}
  expect decode(file_with(each("A", "Nobody"))) fails Damaged {}
}

test "a file that's cut short is refused" {
  whole = file_with("B")
  for size in 0..whole.size { expect decode(whole[..size]) fails Damaged {} }
}

test "a file is refused if any one byte of it is changed to any other" {
  whole = file_with("B")
  for at in 0..whole.size {
    for byte in 0..=255 {
      var changed = copy whole
      changed[at] = u8(byte)
      if changed != whole { expect decode(changed) fails Damaged {} }
    }
  }
}

test "a file is refused if a theorem in it is refuted" {
  examples = examples_of("B: depth=1 dim=2")
  theorem = Conjecture {
    statement: depth_at_least_dim(),
    counterexample: each("B", none),
    source: "a book",
  }

  expect decode(checksum.with_header(encode(Saved {
    examples,
    conjectures: [theorem],
  }))) fails Damaged {}
}
