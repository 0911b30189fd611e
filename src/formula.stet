// Formulas in an example's properties, worked out with integers of any size.
import big { Integer }
import bytes { Bytes }
import ./example { Example }
import ./spelling { in_formula }

pub type Formula =
  | property(Text)
  | constant(Int)
  | unary(Unary, Formula)
  | binary(Binary, Formula, Formula)

pub type Unary = half_down | half_up | square | divide_down(Divisor) | divide_up(Divisor)
pub type Binary = plus | minus | times | least | greatest

// A half is always saved as `half_down` or `half_up`, so that it has just one spelling.
pub type Divisor = Int where it >= 1 and it != 2

// What a formula means in mathematics. It has no value if a property that it names is missing.
pub spec fn Formula.exact(self, example: Example) -> Int? {
  match self {
    :property(name) => if example.values.get(name) is some(:number(n)) { n.value() } else { none }
    :constant(n) => n
    :unary(operation, operand) => operation.exact(try operand.exact(example))
    :binary(operation, left, right) =>
      operation.exact(try left.exact(example), try right.exact(example))
  }
}

spec fn Unary.exact(self, n: Int) -> Int {
  match self {
    :half_down => n.floor_div(2)
    :half_up => n - n.floor_div(2)
    :square => n * n
    :divide_down(divisor) => n.floor_div(divisor)
    :divide_up(divisor) => -(-n).floor_div(divisor)
  }
}

spec fn Binary.exact(self, a: Int, b: Int) -> Int {
  match self {
    :plus => a + b
    :minus => a - b
    :times => a * b
    :least => min(a, b)
    :greatest => max(a, b)
  }
}

pub fn Formula.evaluate(self, example: Example) -> Integer? {
  claim (result is none) == (@exact(example) is none)
  claim if result is some(n) { @exact(example) == n.value() }

  match self {
    :property(name) => if example.values.get(name) is some(:number(n)) { n } else { none }
    :constant(n) => Integer.from_int(n)
    :unary(operation, operand) => operation.apply(try operand.evaluate(example))
    :binary(operation, left, right) =>
      operation.apply(try left.evaluate(example), try right.evaluate(example))
  }
}

fn Unary.apply(self, n: Integer) -> Integer {
  claim result.value() == @exact(n.value())

  match self {
    :half_down => n.shr(1)
    :half_up => n.add_int(1).shr(1)
    :square => n.mul(n)
    :divide_down(divisor) => floor_div(n, divisor)
    :divide_up(divisor) => floor_div(n.neg(), divisor).neg()
  }
}

fn floor_div(n: Integer, divisor: Divisor) -> Integer {
  claim result.value() == n.value().floor_div(divisor)

  division = n.div_rem_floor(Integer.from_int(divisor)) else panic("a divisor isn't 0")
  division.quotient
}

fn Binary.apply(self, a: Integer, b: Integer) -> Integer {
  claim result.value() == @exact(a.value(), b.value())

  match self {
    :plus => a.add(b)
    :minus => a.sub(b)
    :times => a.mul(b)
    :least => if a.compare(b) <= 0 { a } else { b }
    :greatest => if a.compare(b) >= 0 { a } else { b }
  }
}

// A sum prints alike however it's grouped, so this groups it as the search does, from the left.
pub fn Formula.plus(self, other: Formula) -> Formula {
  claim every example: Example {
    result.exact(example) == Formula.binary(:plus, self, other).exact(example)
  }

  match other {
    :binary(operation, left, right) if operation is :plus | :minus =>
      :binary(operation, @plus(left), right)
    else => :binary(:plus, copy self, other)
  }
}

// So does a product. The search groups that from the left too, but after a leading constant.
pub fn Formula.times(self, other: Formula) -> Formula {
  claim every example: Example {
    result.exact(example) == Formula.binary(:times, self, other).exact(example)
  }

  if self is :binary(:times, :constant(n), rest) {
    return :binary(:times, :constant(n), rest.times(other))
  }

  if self is not :constant(_) and other is :binary(:times, left, right) {
    return @times(left).times(right)
  }

  :binary(:times, copy self, copy other)
}

pub fn Formula.mentions(self, property: Str) -> Bool {
  claim every example: Example {
    if result and not example.values.has(property) { @exact(example) is none }
  }

  match self {
    :property(name) => name == property
    :constant(_) => false
    :unary(_, operand) => operand.mentions(property)
    :binary(_, left, right) => left.mentions(property) or right.mentions(property)
  }
}

pub proof fn Formula.ignores_unmentioned(self, one: Example, other: Example) {
  require every column: Text {
    if @mentions(column) { one.values.get(column) == other.values.get(column) }
  }

  claim @exact(one) == @exact(other)
}

// Learning more about an example can't change a value that a formula already had there.
pub proof fn Formula.keeps_value(self, earlier: Example, later: Example) {
  require later.extends(earlier)
  claim if @exact(earlier) is not none { @exact(later) == @exact(earlier) }
}

pub Formula is Bytes

pub Formula is Shown {
  fn text(self) -> Text {
    match self {
      :property(name) => in_formula(name)
      :constant(n) => "{n}"
      :unary(:half_down, operand) => "floor({operand.as_factor()} / 2)"
      :unary(:half_up, operand) => "ceil({operand.as_factor()} / 2)"
      :unary(:divide_down(divisor), operand) => "floor({operand.as_factor()} / {divisor})"
      :unary(:divide_up(divisor), operand) => "ceil({operand.as_factor()} / {divisor})"
      :unary(:square, operand) => if operand is :property(_) {
        "{operand}^2"
      } else {
        "({operand})^2"
      }
      :binary(:plus, left, right) => "{left} + {right}"
      :binary(:minus, left, right) => "{left} - {right.as_factor()}"
      :binary(:times, left, right) => "{left.as_factor()} * {right.as_factor()}"
      :binary(:least, left, right) => "min({left}, {right})"
      :binary(:greatest, left, right) => "max({left}, {right})"
    }
  }
}

fn Formula.as_factor(self) -> Text {
  if self is :binary(:plus | :minus, _, _) { "({self})" } else { "{self}" }
}
