import ./helpers { depth_at_least_dim, depth_at_most_dim, rows_of }

// Returns a collection whose one conjecture, depth >= dim, was refuted by B.
fn refuted_by_b() -> Collection {
  var collection = Collection.new()
  collection.add(rows_of("A: depth=2 dim=2"))
  expect collection.propose(depth_at_least_dim())
  collection.add(rows_of("Gap: depth=0"))
  expect not collection.conjectures[0].is_refuted()
  collection.add(rows_of("B: depth=1 dim=3"))
  expect collection.conjectures[0].counterexample == "B"
  collection
}

test "a statement is accepted once, and only if it fits" {
  var collection = Collection.new()
  collection.add(rows_of("B: depth=1 dim=3"))
  expect not collection.propose(depth_at_least_dim())
  expect collection.propose(depth_at_most_dim())
  expect not collection.propose(depth_at_most_dim())
}

test "a counterexample is kept when an earlier example becomes one too" {
  var collection = refuted_by_b()
  collection.add(rows_of("Gap: dim=9"))
  collection.correct(rows_of("A: dim=9; B: dim=2"))
  expect collection.conjectures[0].counterexample == "B"
}

test "a conjecture returns when its counterexample is corrected or erased" {
  var collection = refuted_by_b()
  collection.correct(rows_of(each("B: depth=3", "B: depth=?")))
  expect not collection.conjectures[0].is_refuted()
}

test "a conjecture stays refuted after a correction if another example breaks it" {
  var collection = refuted_by_b()
  collection.add(rows_of("C: depth=0 dim=1"))
  collection.correct(rows_of("B: depth=3"))
  expect collection.conjectures[0].counterexample == "C"
}

test "a correction can refute a conjecture" {
  var collection = refuted_by_b()
  expect collection.propose(depth_at_most_dim())
  collection.correct(rows_of("A: depth=3"))
  expect collection.conjectures[1].counterexample == "A"
}

test "rows that are refused change nothing" {
  var collection = refuted_by_b()
  expect collection.add(rows_of("C: dim=1; B: depth=3")) fails :conflict(_, _, _, _)
  expect collection == refuted_by_b()
}

test "a removal keeps the other examples in order, and every conjecture as it was" {
  (name, left) = each(("A", "Gap B C"), ("Gap", "A B C"), ("C", "A Gap B"))
  var collection = refuted_by_b()
  collection.add(rows_of("C: depth=0 dim=1"))
  before = collection
  collection.remove(name)
  expect collection.examples.keys().join(" ") == left
  expect collection.examples.all((kept, example) => example == before.examples[kept])
  expect collection.conjectures == before.conjectures
}

test "a counterexample can't be removed until it's corrected, even if there's another" {
  var collection = refuted_by_b()
  if each(false, true) { collection.add(rows_of("Twin: depth=1 dim=3")) }
  before = collection
  expect collection.remove("B") fails :is_counterexample("B", [0])
  expect collection == before
  collection.correct(rows_of("B: depth=?"))
  collection.remove("B")
  expect collection.remove("B") fails :not_saved("B")
}
