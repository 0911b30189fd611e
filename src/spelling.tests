table Piece   | typed: Str {
  space       | " "
  mark        | "\u{200f}"
  half_space  | "\u{200c}"
  latin_e     | "e"
  acute       | "\u{301}"
  alef        | "\u{627}"
  madda       | "\u{653}"
  hamza       | "\u{654}"
  arabic_yeh  | "\u{64a}"
  persian_yeh | "\u{6cc}"
  digit       | "۱"
}

// Otherwise a name that's copied from an export wouldn't find its example.
test "a saved name is spelled the same when it's typed again" (pieces: List<Piece>, rest: Text) {
  name = normalized(pieces.map(piece => piece.typed).join("") + rest)
  expect normalized(name) == name
}

test "a direction mark doesn't keep an accent from its letter" {
  expect normalized("\u{627}\u{200f}\u{653}") == "آ"
}

table Unseen        | typed: Str {
  space             | " "
  no_break_space    | "\u{a0}"
  mark              | "\u{200e}"
  zero_width_space  | "\u{200b}"
  half_space        | "\u{200c}"
  zero_width_joiner | "\u{200d}"
  word_joiner       | "\u{2060}"
  byte_order_mark   | "\u{feff}"
}

test "what can't be seen around a name makes no difference" (
  before: List<Unseen>,
  pieces: List<Piece>,
  after: List<Unseen>,
) {
  name = pieces.map(piece => piece.typed).join("")
  padded = before.map(one => one.typed).join("") + name + after.map(one => one.typed).join("")
  expect normalized(padded) == normalized(name)
}

test "inside a name, all of those count but a direction mark" {
  unseen = each(Unseen.all)
  name = "نیم{unseen.typed}گروه"
  expect normalized(name) == if unseen is :mark { "نیمگروه" } else { name }
}

test "a name that can't be misread has no quotes" {
  name =
    each("min", "floor", "max(deg)", "f(g(x))y", "|G|", "h'", "b1", "notch", "Not", "a\u{200c}b")
  expect in_formula(name) == name
}

test "a name that could be misread is quoted" {
  name = each("not", "if", "and", "(a)", "a)", "min(a", "a)(b", "a\u{a0}b", "dim\u{200c}", "K(2,3)")
  expect in_formula(name) == "\"{name}\""
}

test "a quote in a name is doubled" {
  expect in_formula(`"2"`) == `"""2"""`
  expect in_formula(`f"`) == `"f"""`
}
