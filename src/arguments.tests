import ./helpers { rows_of }

test "a pasted statement means the same even if an old name ends in a half-space" {
  var collection = Collection.new()
  collection.add(rows_of("A: n=1 بعد=2 بعد\u{200c}=3"))
  for name in ["بعد\u{200c}", "بعد"] {
    expect collection.propose(Statement {
      target: "n",
      direction: :at_most,
      bound: :property(name),
    })
  }

  for saved in collection.conjectures {
    expect statement_from(" {saved.statement} ", collection) == saved.statement
  }

  expect statement_from("n <= بعد\u{200c}", collection) == collection.conjectures[1].statement
}
