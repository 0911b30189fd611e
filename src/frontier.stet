// The sharpest bounds that some statements put on each property, example by example.
import big { Integer }
import ./example { Examples }
import ./formula { Formula }
import ./statement { Direction, Statement }

// A property's upper or lower side.
pub data Side { property: Text, direction: Direction }

// A number for each example in order, or none where it's missing.
pub type Column = List<Integer?>

pub type Frontier { examples: read Examples, sharpest: Map<Side, Column> }

pub fn Frontier.new(examples: Examples) -> Frontier { Frontier { examples, sharpest: Map() } }

pub fn Frontier.bounds(self, side: Side) -> Column {
  @sharpest.get(side) else List.filled(@examples.size, none)
}

// A statement also bounds each property that it adds or subtracts. So once `pd <= n - depth` is
// recorded, its rearrangement `n >= depth + pd` is nothing new.
pub fn Frontier.record(edit self, statement: Statement) {
  slacks = @examples.map((_, example) => statement.slack(example))
  for side in sides_of(statement) {
    var sharpest = @bounds(side)
    for at, slack in slacks {
      bound = @implied_bound(side, at, slack else continue)
      if is_sharper(side.direction, bound, sharpest[at]) { sharpest[at] = bound }
    }

    @sharpest[side] = sharpest
  }
}

// True if, on some example, this bounds a property more sharply than all that's been recorded.
pub fn Frontier.is_improved_by(self, statement: Statement) -> Bool {
  sides_of(statement).any(side => @is_improved_on(side, statement))
}

fn Frontier.is_improved_on(self, side: Side, statement: Statement) -> Bool {
  sharpest = @sharpest.get(side)
    else return @examples.any((_, example) => statement.slack(example) is not none)
  for at, best in sharpest {
    slack = statement.slack(@examples.value_at(at)) else continue
    if is_sharper(side.direction, @implied_bound(side, at, slack), best) { return true }
  }

  false
}

// True if, wherever this applies, each property that it bounds has a sharper bound on record.
pub fn Frontier.beats_everywhere(self, statement: Statement) -> Bool {
  sides_of(statement).all(side => @beats_on(side, statement))
}

fn Frontier.beats_on(self, side: Side, statement: Statement) -> Bool {
  for at, best in @bounds(side) {
    slack = statement.slack(@examples.value_at(at)) else continue
    bound = @implied_bound(side, at, slack)
    if not is_sharper(side.direction, best else return false, bound) { return false }
  }

  true
}

// Any bound is sharper than none at all.
pub fn is_sharper(direction: Direction, bound: Integer, other: Integer?) -> Bool {
  some(rival) = other else return true
  match direction {
    :at_most => bound.compare(rival) < 0
    :at_least => bound.compare(rival) > 0
  }
}

fn Frontier.implied_bound(self, side: Side, at: Int, slack: Integer) -> Integer {
  some(:number(value)) = @examples.value_at(at).values.get(side.property)
    else panic("a statement only has slack where its properties are known")
  match side.direction {
    :at_most => value.add(slack)
    :at_least => value.sub(slack)
  }
}

fn sides_of(statement: Statement) -> List<Side> {
  var sides: List<Side> = [Side { property: statement.target, direction: statement.direction }]
  add_terms(edit sides, statement.bound, statement.direction.opposite())
  sides
}

fn add_terms(edit sides: List<Side>, formula: Formula, direction: Direction) {
  match formula {
    :property(property) => sides.push(Side { property, direction })
    :binary(:plus, left, right) => {
      add_terms(edit sides, left, direction)
      add_terms(edit sides, right, direction)
    }
    :binary(:minus, left, right) => {
      add_terms(edit sides, left, direction)
      add_terms(edit sides, right, direction.opposite())
    }
    else => {}
  }
}
