import ./helpers { depth_at_least_dim, depth_at_most_dim, examples_of, rows_of }
import ./statement { Condition, Direction }

fn sample() -> Collection {
  var collection = Collection.new()
  for name in "A B C D E F".words() { collection.add(rows_of("{name}: depth=2 dim=2 cm=yes")) }
  expect collection.propose(Statement { ..depth_at_most_dim(), bound: :constant(9) })
  expect collection.propose(depth_at_least_dim())
  collection.add(rows_of("G: depth=1 dim=3 cm=no; H: dim=3"))
  expect collection.propose(depth_at_least_dim()
    .with_condition(Condition { label: "cm", answer: true }))
  collection
}

test "standing conjectures are listed with their evidence, the tightest first" {
  expect standing(sample()) == """
    (3)   depth >= dim if cm
            rescues (2); fits 6 examples; equal in 6: A, B, C, D, E and 1 more
    (1)   depth <= 9
            fits 7 examples; never equal

    """
}

test "a refuted conjecture is listed with its counterexample" {
  expect refuted(sample()) == """
    (2)   depth >= dim
            refuted by G, where depth is 1 and the bound is 3

    """
}

test "one conjecture is shown with all of its equality cases" {
  expect in_full(sample(), 2).ends_with("equal in 6: A, B, C, D, E, F\n")
}

test "an id names a conjecture that exists" {
  expect position_of(each("3", "۳"), sample()) == 2
  expect position_of(each("0", "4", "C", "-1", "99999999999999999999999"), sample()) is none
}

test "an id may be typed as it's printed" {
  expect position_of(each("(3)", " (۳) "), sample()) == 2
  expect position_of(each("(3", "3)", "((3))", "()", "(4)"), sample()) is none
}

type Status = standing | theorem | refuted
data Drawn { status: Status, is_stated: Bool }
type SomeDrawn = List<Drawn> where it.size <= 4

fn collection_of(drawn: [Drawn]) -> Collection {
  conjectures = List.filled_by(drawn.size, at => {
    direction: Direction = if drawn[at].status is :refuted { :at_least } else { :at_most }
    Conjecture {
      statement: Statement { target: "depth", direction, bound: :constant(9) },
      counterexample: if drawn[at].status is :refuted { "A" } else { none },
      source: if drawn[at].status is :theorem { "a book" } else { none },
      is_stated: drawn[at].is_stated,
    }
  })

  Collection.restore(examples_of("A: depth=1"), conjectures) else panic("they agree")
}

test "a list has all that it's asked for, or else truly says that there's none" (
  drawn: SomeDrawn,
  only_stated: Bool,
) {
  collection = collection_of(drawn)
  (status, word, printed) = each(
    (Status.standing, "standing", standing(collection, only_stated)),
    (Status.refuted, "refuted", refuted(collection, only_stated)),
  )

  wanted = drawn.count(one => one.status == status and (one.is_stated or not only_stated))
  expect printed.lines().count(line => line.starts_with("(")) == wanted
  if wanted == 0 {
    subject = if only_stated { "stated conjecture" } else { "conjecture" }
    expect printed == "No {subject} is {word}.\n"
  }
}
