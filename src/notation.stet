// Reads a statement that's written as reports print them.
import ./formula { Formula, Unary }
import ./spelling { is_keyword, leading_name, normalized, trimmed }
import ./statement { Condition, Direction, Statement, max_conditions }

const max_constant = 1_000_000_000
const max_parts = 50

pub type NotationError =
  | expected(wanted: Text, found: Text)
  | unclosed_quote
  | large_constant
  | zero_divisor
  | unrounded_division
  | nested_square
  | too_many_parts
  | bounds_itself(property: Text)
  | too_many_conditions
  | repeated_label(label: Text)

pub NotationError is Shown {
  fn text(self) -> Text {
    match self {
      :expected(wanted, found) if found.is_empty() => "expected {wanted}, but the statement ended"
      :expected(wanted, found) => "expected {wanted}, but found `{found}`"
      :unclosed_quote => "a name in quotes has no closing quote"
      :large_constant => "a constant can't be over {max_constant.with_commas()}"
      :zero_divisor => "a formula can't divide by 0"
      :unrounded_division => "a division has to be rounded, as in floor((a + b) / 2)"
      :nested_square => "a square can't be inside a square"
      :too_many_parts => "a formula can't have over {max_parts} parts"
      :bounds_itself(property) => "{property} is on the left, so the formula can't name it"
      :too_many_conditions => "a statement can't have over {max_conditions} conditions"
      :repeated_label(label) => "both conditions are on {label}"
    }
  }
}

// Statements that print alike are read as equal values.
pub fn parse(typed: Str) -> Statement {
  text = normalized(typed)
  var reader = Reader { rest: text }
  target = reader.name("a property")
  direction = reader.direction()
  var statement = Statement { target, direction, bound: reader.sum() }
  if reader.eat_keyword("if") {
    statement = with_next_condition(statement, edit reader)
    while reader.eat_keyword("and") { statement = with_next_condition(statement, edit reader) }
    if not reader.rest.is_empty() { fail reader.expected("`and` or the end") }
  }

  if not reader.rest.is_empty() { fail reader.expected("an operation, `if` or the end") }
  if statement.bound.mentions(target) { fail NotationError.bounds_itself(target) }
  statement
}

fn with_next_condition(take statement: Statement, edit reader: Reader) -> Statement {
  answer = not reader.eat_keyword("not")
  label = reader.name("a label")
  if statement.conditions.size == max_conditions { fail NotationError.too_many_conditions }
  if statement.conditions.any(other => other.label == label) {
    fail NotationError.repeated_label(label)
  }

  statement.with_condition(Condition { label, answer })
}

// `rest` never starts with a space. A part is counted before what's inside it is read, so the limit
// on parts is also one on recursion.
type Reader { rest: Str, parts: Int = 0 }

fn Reader.direction(edit self) -> Direction {
  for direction in Direction.all {
    if @eat(direction.symbol) { return direction }
  }

  fail @expected("<= or >=")
}

fn Reader.sum(edit self) -> Formula {
  if not @rest.starts_with("-") { return @sum_after(@term()) }
  @count_part()
  @sum_after(:constant(0))
}

fn Reader.sum_after(edit self, take formula: Formula) -> Formula {
  loop {
    if @eat_operation("+") {
      formula = formula.plus(@term())
    } else if @eat_operation("-") {
      formula = :binary(:minus, formula, @term())
    } else {
      return formula
    }
  }
}

fn Reader.term(edit self) -> Formula { @term_after(@operand()) }

fn Reader.term_after(edit self, take first: Formula) -> Formula {
  var product = @power_of(first)
  while @eat_operation("*") { product = product.times(@power_of(@operand())) }
  product
}

fn Reader.power_of(edit self, take base: Formula) -> Formula {
  while @eat_operation("^") {
    exponent = @rest
    if @number() != 2 { fail NotationError.expected("the exponent 2", exponent) }
    if has_square(base) { fail NotationError.nested_square }
    base = :unary(:square, base)
  }

  base
}

fn has_square(formula: Formula) -> Bool {
  match formula {
    :property(_) | :constant(_) => false
    :unary(operation, operand) => operation is :square or has_square(operand)
    :binary(_, left, right) => has_square(left) or has_square(right)
  }
}

fn Reader.operand(edit self) -> Formula {
  if @rest.starts_with("(") { return @parenthesized() }
  @count_part()
  if @number() is some(n) { return :constant(n) }
  is_quoted = @rest.starts_with("\"")
  name = @name("a property, a number or `(`")
  if is_quoted or name is not "min" | "max" | "floor" | "ceil" or not @eat("(") {
    return :property(name)
  }

  formula = if name is "min" | "max" {
    @extremum(name == "min")
  } else {
    @quotient(name == "floor")
  }

  @require_next(")")
  formula
}

// Parentheses aren't parts, so a run of them is read by a loop, which has room for any number.
fn Reader.parenthesized(edit self) -> Formula {
  var depth = 0
  while @eat("(") { depth += 1 }
  var formula = @sum()
  @require_next(")")
  for _ in 1..depth {
    formula = @sum_after(@term_after(formula))
    @require_next(")")
  }

  formula
}

fn Reader.extremum(edit self, is_least: Bool) -> Formula {
  left = @sum()
  @require_next(",")
  :binary(if is_least { :least } else { :greatest }, left, @sum())
}

// The dividend is one term, since floor(a + b / 2) doesn't divide a.
fn Reader.quotient(edit self, rounds_down: Bool) -> Formula {
  dividend = @term()
  if not @eat("/") { fail @expected("a division such as floor((a + b) / 2)") }
  divisor = @number() else fail @expected("a number to divide by")
  operation: Unary = match divisor {
    0 => fail NotationError.zero_divisor
    2 => if rounds_down { :half_down } else { :half_up }
    else => if rounds_down { :divide_down(divisor) } else { :divide_up(divisor) }
  }

  :unary(operation, dividend)
}

const digits = ascii_set("0123456789")

fn Reader.number(edit self) -> Int? {
  size = @rest.skip(0, digits)
  if size == 0 { return none }
  n = @rest[..size].parse_digits_max(10, max_constant) else fail NotationError.large_constant
  @advance(size)
  n
}

fn Reader.name(edit self, wanted: Str) -> Text {
  if @rest.starts_with("\"") { return @quoted_name() }
  word = leading_name(@rest)
  if word.is_empty() or is_keyword(trimmed(word)) { fail @expected(wanted) }
  @advance(word.size)
  normalized(word)
}

// Two quotes in a row stand for one, as in CSV.
fn Reader.quoted_name(edit self) -> Text {
  var pieces = List<Str>(), rest = @rest
  while rest.strip_prefix("\"") is some(inside) {
    (piece, after) = inside.cut('"')
    pieces.push(piece)
    rest = after else fail NotationError.unclosed_quote
  }

  @advance(@rest.size - rest.size)
  normalized(pieces.join("\""))
}

fn Reader.eat_keyword(edit self, keyword: Str) -> Bool {
  trimmed(leading_name(@rest)) == keyword and @eat(keyword)
}

fn Reader.eat_operation(edit self, sign: Str) -> Bool {
  if not @eat(sign) { return false }
  @count_part()
  true
}

fn Reader.count_part(edit self) {
  if @parts == max_parts { fail NotationError.too_many_parts }
  @parts += 1
}

fn Reader.require_next(edit self, sign: Str) {
  if not @eat(sign) { fail @expected("`{sign}`") }
}

fn Reader.eat(edit self, token: Str) -> Bool {
  if not @rest.starts_with(token) { return false }
  @advance(token.size)
  true
}

fn Reader.advance(edit self, size: Int) { @rest = trimmed(@rest[size..]) }

fn Reader.expected(self, wanted: Str) -> NotationError {
  if @rest.starts_with("/") { :unrounded_division } else { :expected(wanted, @rest) }
}
