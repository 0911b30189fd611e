// What it means for one bound to be sharper than others. The search is proved against this.
import ./example { Example, Examples }
import ./formula { Formula }
import ./statement { Direction, Statement }

// A property's upper or lower side.
pub data Side { property: Text, direction: Direction }

// A statement bounds its target, and each property that it adds or subtracts. So `a <= b - c`
// bounds a and c from above, and b from below.
pub spec fn bounds_side(statement: Statement, side: Side) -> Bool {
  is_same_way = side.direction == statement.direction
  (is_same_way and side.property == statement.target)
    or has_term(statement.bound, side.property, is_subtracted: is_same_way)
}

pub spec fn has_term(formula: Formula, property: Text, is_subtracted: Bool) -> Bool {
  match formula {
    :property(name) => name == property and not is_subtracted
    :binary(:plus, left, right) =>
      has_term(left, property, is_subtracted) or has_term(right, property, is_subtracted)
    :binary(:minus, left, right) =>
      has_term(left, property, is_subtracted) or has_term(right, property, not is_subtracted)
    else => false
  }
}

// True if the statement applies to the example, and leaves less room on this side than any rival.
pub spec fn is_sharpest(
  statement: Statement,
  rivals: [Statement],
  side: Side,
  example: Example,
) -> Bool {
  slack = statement.exact_slack(example) else return false
  bounds_side(statement, side) and every rival in rivals {
    if bounds_side(rival, side) and rival.exact_slack(example) is some(other) { slack < other }
  }
}

pub spec fn is_sharper_somewhere(
  statement: Statement,
  rivals: [Statement],
  examples: Examples,
) -> Bool {
  any side: Side {
    any _, example in examples { is_sharpest(statement, rivals, side, example) }
  }
}

// True if each statement is sharper somewhere than the unrefuted ones and those found before it.
pub spec fn each_is_sharper(
  found: [Statement],
  unrefuted: [Statement],
  examples: Examples,
) -> Bool {
  every at, statement in found {
    is_sharper_somewhere(statement, unrefuted + found[..at], examples)
  }
}

pub proof fn sharper_than_fewer(
  statement: Statement,
  rivals: [Statement],
  fewer: [Statement],
  examples: Examples,
) {
  require is_sharper_somewhere(statement, rivals, examples)
  require every rival in fewer { rivals.has(rival) }
  claim is_sharper_somewhere(statement, fewer, examples)
}
