import ./candidates
import ./formula { Binary }
import ./helpers { example_of }

fn reprinted(text: Str) -> Text {
  parse(text).text() catch e { "{e}" }
}

fn bound(text: Str) -> Text { reprinted("x <= {text}").trim_prefix("x <= ") }

test bound {
  "a+b*c^2-1"                           => "a + b * c^2 - 1"
  "(a+b)*(c)"                           => "(a + b) * c"
  "a-(b-c)"                             => "a - (b - c)"
  "((a-b)^2*c+1)*2"                     => "((a - b)^2 * c + 1) * 2"
  "a+(b-c)"                             => "a + b - c"
  "-a^2+b"                              => "0 - a^2 + b"
  "a*(-1)"                              => "a * (0 - 1)"
  "min(-a,max (b,3^2))"                 => "min(0 - a, max(b, (3)^2))"
  "floor(2*a/3)-ceil( (a) / 02 )"       => "floor(2 * a / 3) - ceil(a / 2)"
  "ceil(1000000000/1000000000)"         => "ceil(1000000000 / 1000000000)"
  "min(reg(I),max(deg))*floor"          => "min(reg(I), max(deg)) * floor"
  `"a"+" b-c "`                         => `a + "b-c"`
  `2if not"a b"and"B"`                  => `2 if B and not "a b"`
  "\u{200c}يك\u{200c}\u{a0}−\u{200f}۱۲" => "یک\u{200e} - 12"
}

test reprinted {
  ""                                    => "expected a property, but the statement ended"
  "2 <= a"                              => "expected a property, but found `2 <= a`"
  "not <= a"                            => "expected a property, but found `not <= a`"
  "x < a"                               => "expected <= or >=, but found `< a`"
  "x + 1 <= a"                          => "expected <= or >=, but found `+ 1 <= a`"
  "x <= a <= b"                         => "expected an operation, `if` or the end, but found `<= b`"
  "x <= 2a"                             => "expected an operation, `if` or the end, but found `a`"
  "x <= 1.5"                            => "expected an operation, `if` or the end, but found `.5`"
  "x <= a)"                             => "expected an operation, `if` or the end, but found `)`"
  `x <= "min"(a, b)`                    => "expected an operation, `if` or the end, but found `(a, b)`"
  "x <= ((a) + b"                       => "expected `)`, but the statement ended"
  "x <= a * -b"                         => "expected a property, a number or `(`, but found `-b`"
  "x <= --a"                            => "expected a property, a number or `(`, but found `-a`"
  "x <= +1"                             => "expected a property, a number or `(`, but found `+1`"
  "x <= a^3"                            => "expected the exponent 2, but found `3`"
  "x <= min(a, b, c)"                   => "expected `)`, but found `, c)`"
  "x <= a / 2"                          => "a division has to be rounded, as in floor((a + b) / 2)"
  "x <= floor(a / 2 / 2)"               => "a division has to be rounded, as in floor((a + b) / 2)"
  "x <= floor(a + b / 2)"               => "expected a division such as floor((a + b) / 2), but found `+ b / 2)`"
  "x <= floor(a / 2 * b)"               => "expected `)`, but found `* b)`"
  "x <= floor(a / b)"                   => "expected a number to divide by, but found `b)`"
  "x <= ceil(a / 0)"                    => "a formula can't divide by 0"
  "x <= 1000000001"                     => "a constant can't be over 1,000,000,000"
  "x <= ceil(a / 99999999999999999999)" => "a constant can't be over 1,000,000,000"
  "x <= a^2^2"                          => "a square can't be inside a square"
  "x <= (1 + floor(a^2 / 2))^2"         => "a square can't be inside a square"
  "x <= a + min(1, x)"                  => "x is on the left, so the formula can't name it"
  `x <= "a""`                           => "a name in quotes has no closing quote"
  "x <= a if"                           => "expected a label, but the statement ended"
  "x <= a if not not cm"                => "expected a label, but found `not cm`"
  "x <= a if cm or odd"                 => "expected `and` or the end, but found `or odd`"
  "x <= a if cm and not cm"             => "both conditions are on cm"
  "x <= a if p and q and r"             => "a statement can't have over 2 conditions"
}

test "a formula may have 50 parts, and no more" {
  fifty = each(
    "a^2" + "+a".repeat(24),
    "-a^2" + "*1".repeat(23),
    "floor(".repeat(49) + "a" + "/3)".repeat(49),
    "min(a,".repeat(24) + "a^2" + ")".repeat(24),
  )
  expect parse("x <= {fifty} if p and q") succeeds
  expect parse("x <= ceil(({fifty}) / 2)") fails :too_many_parts
}

test "parentheses may nest to any depth" {
  expect bound("(".repeat(60_000) + "a" + ")".repeat(60_000)) == "a"
  expect parse("x <= " + each("(-", "(a+", "min(", "floor((").repeat(10_000)) fails :too_many_parts
}

test "every formula of the search's is read back as itself" {
  for formula in candidates.list(["a", "b", "max", "not"], 10_000).by_length.join([]) {
    expect parse("x <= {formula}").bound == formula
  }
}

// Each step pushes a formula on a stack, or replaces the last one or two.
type Step = a | b | constant(u8) | half | third | square | join(Binary)
type Steps = List<Step> where it.size <= 24

// Returns a formula in any grouping, and its text with every parenthesis.
fn built(steps: [Step]) -> (Formula, Text) {
  var stack = List<(Formula, Text)>()
  for step in steps + [:join(:times), :join(:plus)] {
    (top, text) = stack.last() else (Formula.property("c"), "c")
    (under, under_text) = stack.get(stack.size - 2) else (Formula.constant(2), "2")
    (used, next): (Int, (Formula, Text)) = match step {
      :a => (0, (:property("a"), "a"))
      :b => (0, (:property("b"), "b"))
      :constant(n) => (0, (:constant(n), "{n}"))
      :half => (1, (:unary(:half_up, top), "ceil(({text})/2)"))
      :third => (1, (:unary(:divide_down(3), top), "floor(({text})/3)"))
      :square if text.contains("^") => continue
      :square => (1, (:unary(:square, top), "({text})^2"))
      :join(operation) => (
        2,
        (
          :binary(operation, under, top),
          match operation {
            :plus => "({under_text})+({text})"
            :minus => "({under_text})-({text})"
            :times => "({under_text})*({text})"
            :least => "min({under_text},{text})"
            :greatest => "max({under_text},{text})"
          },
        ),
      )
    }

    stack.truncate(max(stack.size - used, 0))
    stack.push(next)
  }

  stack[stack.size - 1]
}

test "formulas that print alike are read as one, which has their value" (
  steps: Steps,
  a: i8,
  b: i8,
) {
  (formula, typed) = built(steps)
  read = parse("x <= {typed}").bound
  expect read.text() == formula.text()
  expect parse("x <= {formula}").bound == read
  example = example_of("a={a} b={b} c=7")
  expect read.evaluate(example) == formula.evaluate(example)
}

const name_pieces: List<Str> = [
  "a",
  "not",
  "if",
  "and",
  "min",
  "floor",
  "(",
  ")",
  "\"",
  "2",
  " ",
  "\u{a0}",
  "-",
  ",",
  "/",
  "<=",
  "^",
  "عمق",
  "\u{200c}",
  "\u{338}",
]

type Pieces = List<u8> where it.size <= 5

fn expect_name_reads_back(name: Text, other: Text) {
  if name.is_empty() or other.is_empty() or name == other { return }
  named = Formula.property(name)
  for bound in [
    named,
    :binary(:least, named, :unary(:square, named)),
    :unary(:half_down, :binary(:minus, named, named)),
  ] {
    for answer in [true, false] {
      statement = Statement { target: other, direction: :at_least, bound }
        .with_condition(Condition { label: name, answer })
        .with_condition(Condition { label: other, answer })
      expect parse(statement.text()) == statement
    }
  }
}

test "every short name is read back from a statement" {
  for first in name_pieces + [""] {
    for second in name_pieces + [""] {
      for third in name_pieces {
        expect_name_reads_back(normalized("{first}{second}{third}"), "x")
      }
    }
  }
}

test "a longer name is read back from a statement" (one: Pieces, other: Pieces, rest: Text) {
  names =
    [one, other].map(pieces => pieces.map(at => name_pieces[Int(at) % name_pieces.size]).join(""))
  expect_name_reads_back(normalized(names[0]), normalized(names[1] + rest))
}

test "whatever is accepted is printed in a form that means the same" (
  position: u8,
  inserted: Text,
) {
  var text = `"a b" <= -floor((n + 1) / 3) * min(reg(I), 2)^2 if chordal and not cm`
  text.insert(Int(position) % text.size, inserted)
  statement = parse(text) catch NotationError(_) { return }
  expect parse(statement.text()) == statement
}
