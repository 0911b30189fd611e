// Lists the short formulas that the search tries.
import ./formula { Binary, Formula, Unary }

// A formula's length counts its properties, constants and operations, so a + b - 1 is this long.
pub const max_length = 5

// The search only divides by 2.
const unary_operations: List<Unary> = [:half_down, :half_up, :square]

// `by_length[n]` has the formulas of length n. The list is complete unless the budget ran out.
pub data Candidates { by_length: List<List<Formula>>, count: Int, is_complete: Bool }

pub spec fn Candidates.total(self) -> Int { @by_length.sum(formulas => formulas.size) }

pub spec fn Candidates.has(self, formula: Formula) -> Bool {
  any formulas in @by_length { formulas.has(formula) }
}

data BudgetSpent {}

// Returns at most `budget` formulas in these properties, shortest first.
pub fn list(properties: [Text], budget: Size) -> Candidates {
  claim result.count == result.total()
  claim if result.is_complete { result.count <= budget } else { result.count == budget }

  var by_length: List<List<Formula>> = [[]], count = 0, is_complete = true
  for length in 1..=max_length {
    var formulas = List<Formula>()
    each_of_length(length, properties, by_length, formula => {
      if count == budget { fail BudgetSpent {} }
      formulas.push(formula)
      count += 1
    }) catch BudgetSpent(_) {
      is_complete = false
    }

    by_length.push(formulas)
  }

  Candidates { by_length, count, is_complete }
}

fn each_of_length<E>(
  length: Int,
  properties: [Text],
  shorter: [List<Formula>],
  offer: fn(Formula) fails E,
) {
  if length == 1 {
    for name in properties { offer(:property(name)) }
    for n in 0..=2 { offer(:constant(n)) }
    return
  }

  for operand in shorter[length - 1] {
    for operation in unary_operations {
      if can_apply(operation, operand) { offer(:unary(operation, copy operand)) }
    }
  }

  // Sums and differences come first, so that they're the last to be cut by the budget.
  for operation in Binary.all {
    for left_length in 1..length - 1 {
      for left in shorter[left_length] {
        for right in shorter[length - 1 - left_length] {
          if can_join(operation, left, right) { offer(:binary(operation, copy left, right)) }
        }
      }
    }
  }
}

// Nested roundings and squares, as in ceil((a + 2)^2 / 2), fit by chance and tell nobody anything.
fn can_apply(operation: Unary, operand: Formula) -> Bool {
  match operand {
    :property(_) => true
    :constant(_) => false
    :unary(:square, :property(_)) => operation is not :square
    :unary(_, _) => false
    :binary(_, left, right) =>
      not is_extremum(operand) and left is not :unary(_, _) and right is not :unary(_, _)
  }
}

// Accepts one order of the operands of a sum or a product, so that b + a doesn't use up budget.
fn can_join(operation: Binary, left: Formula, right: Formula) -> Bool {
  if is_extremum(left) or is_extremum(right) or share_a_property(left, right) { return false }
  if left is :constant(n) {
    return right is not :constant(_) and match operation {
      :minus => right is not :binary(:plus | :minus, _, _)
      :times => n == 2 and not is_doubled(right)
      :plus | :least | :greatest => false
    }
  }

  match operation {
    :plus | :minus => right is not :constant(0) | :binary(:plus | :minus, _, _)
      and last_term_rank(left) < term_rank(operation, right)
      and not (left is :binary(:minus, :constant(_), _) and right is :constant(_))
    :times => right is not :constant(_) | :binary(:times, _, _)
      and not is_doubled(left)
      and last_factor(left) < right.text()
    // min(b^2, 0) is just 0, and could bring back a refuted `a >= 0` whose counterexample lacks b.
    :least | :greatest if right is :constant(0) => not is_never_negative(left)
    :least | :greatest => right is :constant(_) or left.text() < right.text()
  }
}

// A min or a max is only ever outermost, where the search can tell which side it may bound.
fn is_extremum(formula: Formula) -> Bool { formula is :binary(:least | :greatest, _, _) }

fn is_never_negative(formula: Formula) -> Bool {
  formula is :unary(:square, _) | :unary(_, :unary(:square, _))
}

fn is_doubled(formula: Formula) -> Bool { formula is :binary(:times, :constant(_), _) }

// No property is used twice. Otherwise a refuted `a <= b` could come back as `a <= b + c - c`,
// where c is missing from its counterexample.
fn share_a_property(formula: Formula, other: Formula) -> Bool {
  match formula {
    :property(name) => other.mentions(name)
    :constant(_) => false
    :unary(_, operand) => share_a_property(operand, other)
    :binary(_, left, right) => share_a_property(left, other) or share_a_property(right, other)
  }
}

// A sum lists what it adds, then what it subtracts, and then at most one constant. If it adds
// nothing else, the constant comes first, as in 2 - a - b.
fn term_rank(operation: Binary, term: Formula) -> (Int, Text) {
  if term is :constant(_) { return (2, "") }
  (if operation is :plus { 0 } else { 1 }, term.text())
}

fn last_term_rank(sum: Formula) -> (Int, Text) {
  match sum {
    :binary(operation, _, term) if operation is :plus | :minus => term_rank(operation, term)
    else => term_rank(:plus, sum)
  }
}

fn last_factor(product: Formula) -> Text {
  if product is :binary(:times, _, factor) { factor.text() } else { product.text() }
}
