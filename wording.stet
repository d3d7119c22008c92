// Puts a set of cases in words, as a condition that the parser can read back.

import ./covers { Block, Cover, Role }
import ./spaces { Axis, Space }

// Returns a condition that holds in each case that's inside, and in none that's outside.
internal fn condition_for(space: Space, roles: [Role]) -> Text {
  // A set that takes few blocks can have a complement that takes very many, or the reverse. So both
  // covers grow in step, and the first to be complete is used.
  var inside = Cover(space, roles, is_inverted: false)
  var outside = Cover(space, roles, is_inverted: true)
  loop {
    match (inside.extend(), outside.extend()) {
      (true, true) => {}
      (false, true) => return as_alternatives(space.axes, inside.finish())
      (true, false) => return as_rules(space.axes, outside.finish())
      (false, false) => {
        alternatives = as_alternatives(space.axes, inside.finish())
        rules = as_rules(space.axes, outside.finish())
        return if rules.size < alternatives.size { rules } else { alternatives }
      }
    }
  }
}

// Says that the case is in one of the blocks, as in `(a and b) or c`.
fn as_alternatives(axes: [Axis], blocks: [Block]) -> Text {
  if blocks.is_empty() { return "false" }
  blocks
    .map(block => {
      tests = limited_variables(axes, block).map(at => value_test(axes[at], block.positions[at]))
      if tests.is_empty() { return "true" }
      parenthesized(tests.join(" and "), tests.size > 1 and blocks.size > 1)
    })
    .join(" or ")
}

// Says that the case is in none of the blocks, as in `(a implies not b) and not c`. The conclusion
// is about the last variable, since outputs tend to be declared after inputs.
fn as_rules(axes: [Axis], blocks: [Block]) -> Text {
  if blocks.is_empty() { return "true" }
  blocks
    .map(block => {
      var variables = limited_variables(axes, block)
      last = variables.pop() else return "false"
      conclusion = value_test(axes[last], other_positions(axes[last], block.positions[last]))
      if variables.is_empty() { return conclusion }
      premises = variables.map(at => value_test(axes[at], block.positions[at]))
      parenthesized("{premises.join(" and ")} implies {conclusion}", blocks.size > 1)
    })
    .join(" and ")
}

fn parenthesized(text: Str, is_needed: Bool) -> Text {
  if is_needed { "({text})" } else { text }
}

fn limited_variables(axes: [Axis], block: Block) -> List<Size> {
  var variables = List<Size>()
  for at, axis in axes {
    if block.positions[at].size < axis.size { variables.push(at) }
  }

  variables
}

fn other_positions(axis: Axis, positions: [Size]) -> List<Size> {
  var is_listed = List.filled(axis.size, false), others = List<Size>()
  for position in positions { is_listed[position] = true }
  for position in 0..axis.size {
    if not is_listed[position] { others.push(position) }
  }

  others
}

// Says that a variable has one of these values, which are some of its values but not all.
fn value_test(axis: Axis, positions: [Size]) -> Text {
  name = axis.name
  if axis.domain is :flag {
    return if positions[0] == 1 { name } else { "not {name}" }
  }

  others = other_positions(axis, positions)
  if positions is [only] { return "{name} == {axis.domain.value_at(only)}" }
  if interval_test(name, numbers_at(axis, positions), numbers_at(axis, others)) is some(text) {
    return text
  }

  if others is [only] { return "{name} != {axis.domain.value_at(only)}" }
  if positions.size <= others.size {
    list_test(axis, positions)
  } else {
    "not {list_test(axis, others)}"
  }
}

fn list_test(axis: Axis, positions: [Size]) -> Text {
  "{axis.name} in [{positions.map(position => "{axis.domain.value_at(position)}").join(", ")}]"
}

// This is empty unless the variable's values are numbers.
fn numbers_at(axis: Axis, positions: [Size]) -> List<Int> {
  positions.filter_map(position => {
    :number(number) = axis.domain.value_at(position) else return none
    number
  })
}

// Returns none unless the chosen numbers are a single run, or all but a single run of several.
fn interval_test(name: Str, chosen: [Int], others: [Int]) -> Text? {
  if span(chosen, others) is some((low, high)) {
    if others.all(other => other > high) { return "{name} <= {high}" }
    if others.all(other => other < low) { return "{name} >= {low}" }
    return "{low} <= {name} <= {high}"
  }

  (low, high) = try span(others, chosen)
  if low < high { "({name} < {low} or {name} > {high})" } else { none }
}

// Returns the least and the greatest of some numbers, if none of the others lies between them.
fn span(numbers: [Int], others: [Int]) -> (Int, Int)? {
  low = try numbers.min()
  high = try numbers.max()
  if others.any(other => low < other < high) { none } else { (low, high) }
}
