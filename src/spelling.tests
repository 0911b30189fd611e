table Piece   | typed: Str {
  space       | " "
  mark        | "\u{200f}"
  latin_e     | "e"
  acute       | "\u{301}"
  alef        | "\u{627}"
  madda       | "\u{653}"
  hamza       | "\u{654}"
  arabic_yeh  | "\u{64a}"
  persian_yeh | "\u{6cc}"
  digit       | "۱"
}

// Otherwise a name that's copied from an export wouldn't find its example.
test "a saved name is spelled the same when it's typed again" (pieces: List<Piece>, rest: Text) {
  name = normalized(pieces.map(piece => piece.typed).join("") + rest)
  expect normalized(name) == name
}

test "a direction mark doesn't keep an accent from its letter" {
  expect normalized("\u{627}\u{200f}\u{653}") == "آ"
}
