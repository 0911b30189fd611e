// Text as it's typed on Persian, Arabic and English keyboards.
import unicode

// Returns one spelling for texts that differ only by the keyboard that typed them. Case is kept,
// since delta and Delta are different properties.
pub fn normalized(text: Str) -> Text {
  // The marks go first, since one can stand between a letter and its accent.
  var plain = ""
  for character in unicode.nfc(unmarked(text)).chars { plain.push_char(standard_form(character)) }
  trimmed(plain)
}

// Drops the direction marks.
pub fn unmarked(text: Str) -> Text {
  var kept = ""
  for character in text.chars {
    if not is_direction_mark(character) { kept.push_char(character) }
  }

  kept
}

pub fn trimmed(text: Str) -> Str { unicode.trim_where(text, character => is_padding(character)) }

fn is_padding(character: Char) -> Bool { character.is_space() or is_zero_width(character) }

// These are only dropped at the ends. Inside a Persian word, a half-space is part of its spelling.
fn is_zero_width(character: Char) -> Bool {
  character is '\u{200b}'..='\u{200d}' | '\u{2060}' | '\u{feff}'
}

fn standard_form(character: Char) -> Char {
  if unicode.digit_value(character) is some(digit) { return Char('0' + u8(digit)) }
  match character {
    '\u{64a}' | '\u{649}' => '\u{6cc}'  // Arabic yeh becomes Persian yeh.
    '\u{643}' => '\u{6a9}'              // Arabic kaf becomes Persian kaf.
    '\u{2212}' => '-'
    else => character
  }
}

fn is_direction_mark(character: Char) -> Bool {
  character is '\u{61c}' | '\u{200e}' | '\u{200f}' | '\u{202a}'..='\u{202e}'
    | '\u{2066}'..='\u{2069}'
}

// A terminal lays out a Persian name right to left, together with any signs, digits and Persian
// names after it, so a - b would read as b - a. A left-to-right mark after the name stops that.
pub fn in_line(name: Str) -> Text {
  is_persian = name.chars.any(character => unicode.script(character) is :arabic)
  if is_persian { "{name}\u{200e}" } else { name }
}

// Puts a column's name in quotes if it wouldn't be read back from a statement without them.
pub fn in_formula(name: Str) -> Text {
  is_plain = leading_name(name) == name and trimmed(name) == name and not is_keyword(name)
  if is_plain { in_line(name) } else { "\"" + in_line(name).replace("\"", "\"\"") + "\"" }
}

pub fn is_keyword(word: Str) -> Bool { word is "if" | "and" | "not" }

// Returns the longest name without quotes that the text starts with. That takes in parentheses if
// they close before the next space or sign, so it's all of `reg(I)`, but just the min of
// `min(a,b)`.
pub fn leading_name(text: Str) -> Str {
  if text.get(0) is some('0'..='9' | '(') { return "" }
  var scanned = 0, depth = 0, end = 0
  for character in text.chars {
    if character.is_space() or is_sign(character) { break }
    if character == '(' { depth += 1 }
    if character == ')' { depth -= 1 }
    if depth < 0 { break }
    scanned += character.utf8_size()
    if depth == 0 { end = scanned }
  }

  text[..end]
}

fn is_sign(character: Char) -> Bool {
  character is '+' | '-' | '*' | '/' | '^' | ',' | '<' | '>' | '=' | '"'
}

expect in_formula("reg(I)") == "reg(I)"
expect in_formula("a-invariant") == `"a-invariant"`
expect in_formula("2") == `"2"`
expect normalized(" \u{200f}۱۲٣\u{a0}") == "123"
expect normalized("يك") == "یک"
expect normalized("Delta") == "Delta"
