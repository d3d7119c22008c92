// Puts a set of cases in words, as a condition that the parser can read back.

import ./covers { Block, Cover, Role }
import ./spaces { Axis, Space, Value }

// A run of this many neighboring numbers is written as a range, and never listed.
const long_run = 5

// Returns a condition that holds in each case that's inside, and in none that's outside.
internal fn condition_for(space: Space, roles: [Role]) -> Text {
  // A set that takes few blocks can have a complement that takes very many, or the reverse. So both
  // covers grow in step, and the first to be complete is used.
  var inside = Cover(space, roles, is_inverted: false)
  var outside = Cover(space, roles, is_inverted: true)
  loop {
    match (inside.extend(), outside.extend()) {
      (true, true) => {}
      (false, true) => return as_alternatives(space.axes, inside.finish())
      (true, false) => return as_rules(space.axes, outside.finish())
      (false, false) => {
        alternatives = as_alternatives(space.axes, inside.finish())
        rules = as_rules(space.axes, outside.finish())
        return if rules.size < alternatives.size { rules } else { alternatives }
      }
    }
  }
}

// Says that the case is in one of the blocks, as in `(a and b) or c`.
fn as_alternatives(axes: [Axis], blocks: [Block]) -> Text {
  if blocks.is_empty() { return "false" }
  blocks
    .map(block => {
      tests = limited_variables(axes, block).map(at => value_test(axes[at], block.positions[at]))
      if tests.is_empty() { return "true" }
      parenthesized(tests.join(" and "), tests.size > 1 and blocks.size > 1)
    })
    .join(" or ")
}

// Says that the case is in none of the blocks, as in `(a implies not b) and not c`. The conclusion
// is about the last variable, since outputs tend to be declared after inputs.
fn as_rules(axes: [Axis], blocks: [Block]) -> Text {
  if blocks.is_empty() { return "true" }
  blocks
    .map(block => {
      var variables = limited_variables(axes, block)
      last = variables.pop() else return "false"
      conclusion = value_test(axes[last], other_positions(axes[last], block.positions[last]))
      if variables.is_empty() { return conclusion }
      premises = variables.map(at => value_test(axes[at], block.positions[at]))
      parenthesized("{premises.join(" and ")} implies {conclusion}", blocks.size > 1)
    })
    .join(" and ")
}

fn parenthesized(text: Str, is_needed: Bool) -> Text {
  if is_needed { "({text})" } else { text }
}

fn limited_variables(axes: [Axis], block: Block) -> List<Size> {
  var variables = List<Size>()
  for at, axis in axes {
    if block.positions[at].size < axis.size { variables.push(at) }
  }

  variables
}

fn other_positions(axis: Axis, positions: [Size]) -> List<Size> {
  var is_listed = List.filled(axis.size, false), others = List<Size>()
  for position in positions { is_listed[position] = true }
  for position in 0..axis.size {
    if not is_listed[position] { others.push(position) }
  }

  others
}

// Says that a variable has one of these values, which are some of its values but not all.
fn value_test(axis: Axis, positions: [Size]) -> Text {
  name = axis.name
  if axis.domain is :flag {
    return if positions[0] == 1 { name } else { "not {name}" }
  }

  if positions.size == 1 { return list_test(name, values_at(axis, positions)) }
  others = other_positions(axis, positions)
  (chosen, excluded) = (numbers_at(axis, positions), numbers_at(axis, others))
  if interval_test(name, chosen, excluded) is some(text) { return text }
  if others is [only] { return "{name} != {axis.domain.value_at(only)}" }

  if positions.size <= others.size {
    if not has_long_run(chosen, excluded) { return list_test(name, values_at(axis, positions)) }
  } else if not has_long_run(excluded, chosen) {
    return "not {list_test(name, values_at(axis, others))}"
  }

  // With ranges, the side that has fewer values needn't have the shorter text.
  allowed = runs_test(name, chosen, excluded)
  ruled_out = "not {runs_test(name, excluded, chosen)}"
  if ruled_out.size < allowed.size { ruled_out } else { allowed }
}

fn has_long_run(numbers: [Int], others: [Int]) -> Bool {
  numbers.size >= long_run and runs_of(numbers.sorted(), others).any(run => run.size >= long_run)
}

// Splits ascending numbers wherever one of the others lies between them.
fn runs_of(numbers: [Int], others: [Int]) -> List<[Int]> {
  from numbers

  var follows_another = List.filled(numbers.size + 1, false)
  for other in others {
    follows_another[numbers.partition_point(number => number < other)] = true
  }

  var runs = List<[Int]>(), start = 0
  for end in 1..=numbers.size {
    if end == numbers.size or follows_another[end] {
      runs.push(numbers[start..end])
      start = end
    }
  }

  runs
}

// Writes each long run as a range, and lists the rest, as in `(1 <= x <= 9 or x in [12, 15])`.
fn runs_test(name: Str, chosen: [Int], others: [Int]) -> Text {
  least_other = others.min() else return "true"
  greatest_other = others.max() else return "true"
  ascending = chosen.sorted()
  var tests = List<Text>(), rest = List<Value>()
  for run in runs_of(ascending, others) {
    if run.size < long_run {
      for number in run { rest.push(:number(number)) }
    } else {
      (low, high) = (run[0], run[run.size - 1])
      tests.push(range_test(name, low, high, high < least_other, low > greatest_other))
    }
  }

  if not rest.is_empty() { tests.push(list_test(name, rest)) }
  parenthesized(tests.join(" or "), tests.size > 1)
}

// A bound is left out if the variable has no value beyond it.
fn range_test(name: Str, low: Int, high: Int, is_lowest: Bool, is_highest: Bool) -> Text {
  if is_lowest { return "{name} <= {high}" }
  if is_highest { return "{name} >= {low}" }
  "{low} <= {name} <= {high}"
}

fn list_test(name: Str, values: [Value]) -> Text {
  if values is [only] { return "{name} == {only}" }
  "{name} in [{values.map(value => "{value}").join(", ")}]"
}

fn values_at(axis: Axis, positions: [Size]) -> List<Value> {
  positions.map(position => axis.domain.value_at(position))
}

// This is empty unless the variable's values are numbers.
fn numbers_at(axis: Axis, positions: [Size]) -> List<Int> {
  positions.filter_map(position => {
    :number(number) = axis.domain.value_at(position) else return none
    number
  })
}

// Returns none unless the chosen numbers are a single run, or all but a single run of several.
fn interval_test(name: Str, chosen: [Int], others: [Int]) -> Text? {
  if span(chosen, others) is some((low, high)) {
    is_lowest = others.all(other => other > high)
    return range_test(name, low, high, is_lowest, is_highest: others.all(other => other < low))
  }

  (low, high) = try span(others, chosen)
  if low < high { "({name} < {low} or {name} > {high})" } else { none }
}

// Returns the least and the greatest of some numbers, if none of the others lies between them.
fn span(numbers: [Int], others: [Int]) -> (Int, Int)? {
  low = try numbers.min()
  high = try numbers.max()
  if others.any(other => low < other < high) { none } else { (low, high) }
}
