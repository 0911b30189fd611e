import ./columns { properties_of }
import ./helpers { depth_at_least_dim, depth_at_most_dim, examples_of }

fn found_in(text: Str, unrefuted: [Statement] = []) -> List<Text> {
  examples = examples_of(text)
  targets = properties_of(examples)
  find_bounds(examples, unrefuted, [], targets, candidates.list(targets, 5000))
    .map(one => one.text())
}

const rings = "A: depth=5 dim=5; B: depth=3 dim=9; C: depth=8 dim=8; D: depth=0 dim=4"

test "a bound is found once, in one arrangement" {
  expect found_in(rings).has("depth <= dim")
  expect not found_in(rings).has("dim >= depth")
  expect not found_in(rings).has("depth <= dim + 1")
  expect not found_in(rings, [depth_at_most_dim()]).has("depth <= dim")
}

test "an example with a missing value doesn't stand in a bound's way" {
  expect found_in(rings + "; E: depth=50").has("depth <= dim")
}

test "properties that no example has together aren't compared" {
  expect found_in("A: depth=1; B: dim=2") == ["depth <= 1", "dim <= 2", "depth >= 1", "dim >= 2"]
}

test "the Auslander-Buchsbaum formula is found, and displaces the looser bounds" {
  // The square stays, since it's an equality for B.
  expect found_in("A: depth=3 pd=14 n=17; B: depth=20 pd=5 n=25; C: depth=7 pd=40 n=47")
    == ["n <= pd^2", "n <= depth + pd", "pd <= n - depth"]
}

test "a bound may subtract from a constant" {
  surfaces = "S: euler=2 genus=0; T: euler=0 genus=1; U: euler=-4 genus=3; V: euler=-38 genus=20"
  expect found_in(surfaces).has("euler <= 2 - 2 * genus")
  expect found_in("A: a=-3 dim=3; B: a=-9 dim=9; C: a=1 dim=4").has("dim >= 0 - a")
}

test "a short formula that's broken is tried with a label that explains why" {
  expect found_in("A: depth=5 dim=5 cm=yes; B: depth=3 dim=9 cm=no").has("dim <= depth if cm")
  expect not found_in("A: depth=5 dim=5 cm=yes; B: depth=3 dim=9").has("dim <= depth if cm")
}

test "a refuted statement is rescued, whatever the budget" {
  examples = examples_of("A: depth=5 dim=5 cm=yes; B: depth=3 dim=9 cm=no")
  found = find_bounds(examples, [], [depth_at_least_dim()], [], candidates.list([], 0))
  expect found.map(one => one.text()) == ["depth >= dim if cm"]
}
