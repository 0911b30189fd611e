// The sharpest bounds that some statements put on each property, example by example.
import big { Integer }
import ./example { Example, Examples }
import ./formula { Formula }
import ./sharpness { Side, bounds_side, has_term, is_sharper_somewhere, is_sharpest }
import ./statement { Direction, Statement }

// A number for each example in order, or none where it's missing.
pub type PerExample = List<Integer?>

pub type Frontier {
  pub readonly examples: read Examples,
  sharpest: Map<Side, PerExample> = Map(),
  pub readonly recorded: ProofOnly<List<Statement>> = proof_only([]),
}
  claim every _, kept in @sharpest { kept.size == @examples.size }
  claim covers_all(@sharpest, @recorded, @examples)

// True if none of the statements is sharper anywhere than the bounds that are kept.
spec fn covers_all(
  sharpest: Map<Side, PerExample>,
  statements: [Statement],
  examples: Examples,
) -> Bool {
  every statement in statements {
    every side: Side {
      if bounds_side(statement, side) { covers(sharpest, statement, side, examples) }
    }
  }
}

spec fn covers(
  sharpest: Map<Side, PerExample>,
  statement: Statement,
  side: Side,
  examples: Examples,
) -> Bool {
  kept = sharpest.get(side) else return false
  every at in 0..examples.size {
    if statement.exact_slack(examples.value_at(at)) is some(slack) {
      kept.get(at) is some(some(best)) and room_left(best, side, examples.value_at(at)) <= slack
    }
  }
}

// The distance from a property's value to a bound on it.
spec fn room_left(bound: Integer, side: Side, example: Example) -> Int {
  value = Formula.property(side.property).exact(example) else 0
  if side.direction is :at_most { bound.value() - value } else { value - bound.value() }
}

pub fn Frontier.new(examples: Examples) -> Frontier {
  claim identical(result.examples, examples) and result.recorded.is_empty()

  Frontier { examples }
}

pub fn Frontier.bounds(self, side: Side) -> PerExample {
  @sharpest.get(side) else List.filled(@examples.size, none)
}

// A statement also bounds each property that it adds or subtracts. So once `pd <= n - depth` is
// recorded, its rearrangement `n >= depth + pd` is nothing new.
pub fn Frontier.record(edit self, statement: Statement) {
  claim @recorded == old @recorded + [statement]
  claim identical(@examples, old @examples)

  slacks = @examples.map((_, example) => statement.slack(example))
  sides = sides_of(statement)
  for done, side in sides {
    invariant identical(@examples, old @examples) and @recorded == old @recorded
    invariant every _, kept in @sharpest { kept.size == @examples.size }
    invariant covers_all(@sharpest, @recorded, @examples)
    invariant every at in 0..done { covers(@sharpest, statement, sides[at], @examples) }

    @sharpest[side] = @tightened(side, slacks)
  }

  @recorded = proof_only(@recorded + [statement])
}

// Returns the side's bounds, with those that a statement's slacks imply wherever they're sharper.
fn Frontier.tightened(self, side: Side, slacks: PerExample) -> PerExample {
  proved require slacks.size == @examples.size
  claim result.size == @examples.size
  claim every at, slack in slacks {
    if slack is some(room) {
      result[at] is some(now) and room_left(now, side, @examples.value_at(at)) <= room.value()
    }
  }

  claim if @sharpest.get(side) is some(kept) {
    every at, bound in kept {
      if bound is some(was) {
        result[at] is some(now) and not is_sharper(side.direction, was, now)
      }
    }
  }

  var sharpest = @bounds(side)
  for at, slack in slacks {
    bound = @implied_bound(side, at, slack else continue)
    if is_sharper(side.direction, bound, sharpest[at]) { sharpest[at] = bound }
  }

  sharpest
}

// True if, on some example, this bounds a property more sharply than all that's been recorded.
pub fn Frontier.is_improved_by(self, statement: Statement) -> Bool {
  claim if result { is_sharper_somewhere(statement, @recorded, @examples) }

  sides_of(statement).any(side => @is_improved_on(side, statement))
}

fn Frontier.is_improved_on(self, side: Side, statement: Statement) -> Bool {
  claim if result and bounds_side(statement, side) {
    any _, example in @examples { is_sharpest(statement, @recorded, side, example) }
  }

  sharpest = @sharpest.get(side)
    else return @examples.any((_, example) => statement.slack(example) is not none)
  for at, best in sharpest {
    slack = statement.slack(@examples.value_at(at)) else continue
    if is_sharper(side.direction, @implied_bound(side, at, slack), best) { return true }
  }

  false
}

// True if, wherever this applies, each property that it bounds has a sharper bound on record.
pub fn Frontier.beats_everywhere(self, statement: Statement) -> Bool {
  sides_of(statement).all(side => @beats_on(side, statement))
}

fn Frontier.beats_on(self, side: Side, statement: Statement) -> Bool {
  for at, best in @bounds(side) {
    slack = statement.slack(@examples.value_at(at)) else continue
    bound = @implied_bound(side, at, slack)
    if not is_sharper(side.direction, best else return false, bound) { return false }
  }

  true
}

// Any bound is sharper than none at all.
pub fn is_sharper(direction: Direction, bound: Integer, other: Integer?) -> Bool {
  some(rival) = other else return true
  match direction {
    :at_most => bound.compare(rival) < 0
    :at_least => bound.compare(rival) > 0
  }
}

fn Frontier.implied_bound(self, side: Side, at: Int, slack: Integer) -> Integer {
  claim room_left(result, side, @examples.value_at(at)) == slack.value()

  some(:number(value)) = @examples.value_at(at).values.get(side.property)
    else panic("a statement only has slack where its properties are known")
  match side.direction {
    :at_most => value.add(slack)
    :at_least => value.sub(slack)
  }
}

fn sides_of(statement: Statement) -> List<Side> {
  claim every side: Side { result.has(side) == bounds_side(statement, side) }

  var sides: List<Side> = [Side { property: statement.target, direction: statement.direction }]
  add_terms(edit sides, statement.bound, statement.direction.opposite())
  sides
}

fn add_terms(edit sides: List<Side>, formula: Formula, direction: Direction) {
  claim every side: Side {
    sides.has(side)
      == ((old sides).has(side)
        or has_term(formula, side.property, is_subtracted: side.direction != direction))
  }

  match formula {
    :property(property) => sides.push(Side { property, direction })
    :binary(:plus, left, right) => {
      add_terms(edit sides, left, direction)
      add_terms(edit sides, right, direction)
    }
    :binary(:minus, left, right) => {
      add_terms(edit sides, left, direction)
      add_terms(edit sides, right, direction.opposite())
    }
    else => {}
  }
}
