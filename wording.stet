// Puts a set of cases in words, as a condition that the parser can read back.

import ./covers { Block, Cover, Role }
import ./spaces { Axis, Space }

// A run of this many neighboring numbers is written as a range, and never listed.
const long_run = 5

// Returns a condition that holds in each case that's inside, and in none that's outside.
internal fn condition_for(space: Space, roles: [Role]) -> Text {
  // A set that takes few blocks can have a complement that takes very many, or the reverse. So both
  // covers grow in step, and the first to be complete is used.
  var inside = Cover(space, roles, is_inverted: false)
  var outside = Cover(space, roles, is_inverted: true)
  loop {
    match (inside.extend(), outside.extend()) {
      (true, true) => {}
      (false, true) => return as_alternatives(space.axes, inside.finish())
      (true, false) => return as_rules(space.axes, outside.finish())
      (false, false) => {
        alternatives = as_alternatives(space.axes, inside.finish())
        rules = as_rules(space.axes, outside.finish())
        return if rules.size < alternatives.size { rules } else { alternatives }
      }
    }
  }
}

// Says that the case is in one of the blocks, as in `(a and b) or c`.
fn as_alternatives(axes: [Axis], blocks: [Block]) -> Text {
  if blocks.is_empty() { return "false" }
  blocks
    .map(block => {
      tests = limited_variables(axes, block).map(at => value_test(axes[at], block.positions[at]))
      if tests.is_empty() { return "true" }
      parenthesized(tests.join(" and "), tests.size > 1 and blocks.size > 1)
    })
    .join(" or ")
}

// Says that the case is in none of the blocks, as in `(a implies not b) and not c`. The conclusion
// is about the last variable, since outputs tend to be declared after inputs.
fn as_rules(axes: [Axis], blocks: [Block]) -> Text {
  if blocks.is_empty() { return "true" }
  blocks
    .map(block => {
      var variables = limited_variables(axes, block)
      last = variables.pop() else return "false"
      conclusion = value_test(axes[last], other_positions(axes[last], block.positions[last]))
      if variables.is_empty() { return conclusion }
      premises = variables.map(at => value_test(axes[at], block.positions[at]))
      parenthesized("{premises.join(" and ")} implies {conclusion}", blocks.size > 1)
    })
    .join(" and ")
}

fn parenthesized(text: Str, is_needed: Bool) -> Text {
  if is_needed { "({text})" } else { text }
}

fn limited_variables(axes: [Axis], block: Block) -> List<Size> {
  var variables = List<Size>()
  for at, axis in axes {
    if block.positions[at].size < axis.size { variables.push(at) }
  }

  variables
}

// Says of each of a variable's positions whether it's one of these.
fn marked(axis: Axis, positions: [Size]) -> List<Bool> {
  var is_listed = List.filled(axis.size, false)
  for position in positions { is_listed[position] = true }
  is_listed
}

fn other_positions(axis: Axis, positions: [Size]) -> List<Size> {
  is_listed = marked(axis, positions)
  var others = List<Size>()
  for position in 0..axis.size {
    if not is_listed[position] { others.push(position) }
  }

  others
}

// Says that a variable has one of these values, which are some of its values but not all.
fn value_test(axis: Axis, positions: [Size]) -> Text {
  name = axis.name
  if axis.domain is :flag {
    return if positions[0] == 1 { name } else { "not {name}" }
  }

  if positions.size == 1 { return list_test(axis, positions) }
  others = other_positions(axis, positions)
  if interval_test(name, numbers_at(axis, positions), numbers_at(axis, others)) is some(text) {
    return text
  }

  if others is [only] { return "{name} != {axis.domain.value_at(only)}" }
  is_negated = positions.size > others.size
  listed = if is_negated { others } else { positions }
  if not has_long_run(axis, listed) {
    return if is_negated { "not {list_test(axis, listed)}" } else { list_test(axis, listed) }
  }

  // With ranges, the side that has fewer values needn't have the shorter text.
  allowed = runs_test(axis, positions)
  ruled_out = "not {runs_test(axis, others)}"
  if ruled_out.size < allowed.size { ruled_out } else { allowed }
}

fn has_long_run(axis: Axis, positions: [Size]) -> Bool {
  axis.domain is :range(_, _) | :numbers(_)
    and positions.size >= long_run
    and runs_of(axis, positions).any(run => run.positions.size >= long_run)
}

// Neighboring values of a number variable, in ascending order.
data Run { positions: List<Size>, is_lowest: Bool, is_highest: Bool }

// Groups some of a number variable's values, going by their size and not their declared order.
fn runs_of(axis: Axis, positions: [Size]) -> List<Run> {
  is_chosen = marked(axis, positions)
  var ascending = covers.all_positions(axis)
  if axis.domain is :numbers(numbers) { ascending.sort_by_int(position => numbers[position]) }

  chunks = ascending.chunks_by(position => is_chosen[position])
  var runs = List<Run>()
  for at, chunk in chunks {
    if is_chosen[chunk[0]] {
      runs.push(Run {
        positions: copy chunk,
        is_lowest: at == 0,
        is_highest: at == chunks.size - 1,
      })
    }
  }

  runs
}

// Writes each long run as a range, and lists the rest, as in `(1 <= x <= 9 or x in [12, 15])`.
fn runs_test(axis: Axis, positions: [Size]) -> Text {
  var tests = List<Text>(), rest = List<Size>()
  for run in runs_of(axis, positions) {
    if run.positions.size < long_run {
      rest.extend(run.positions)
    } else {
      numbers = numbers_at(axis, run.positions)
      tests.push(
        range_test(axis.name, numbers[0], numbers[numbers.size - 1], run.is_lowest, run.is_highest)
      )
    }
  }

  if not rest.is_empty() { tests.push(list_test(axis, rest)) }
  parenthesized(tests.join(" or "), tests.size > 1)
}

// A bound is left out if the variable has no value beyond it.
fn range_test(name: Str, low: Int, high: Int, is_lowest: Bool, is_highest: Bool) -> Text {
  if is_lowest { return "{name} <= {high}" }
  if is_highest { return "{name} >= {low}" }
  "{low} <= {name} <= {high}"
}

fn list_test(axis: Axis, positions: [Size]) -> Text {
  if positions is [only] { return "{axis.name} == {axis.domain.value_at(only)}" }
  "{axis.name} in [{positions.map(position => "{axis.domain.value_at(position)}").join(", ")}]"
}

// This is empty unless the variable's values are numbers.
fn numbers_at(axis: Axis, positions: [Size]) -> List<Int> {
  positions.filter_map(position => {
    :number(number) = axis.domain.value_at(position) else return none
    number
  })
}

// Returns none unless the chosen numbers are a single run, or all but a single run of several.
fn interval_test(name: Str, chosen: [Int], others: [Int]) -> Text? {
  if span(chosen, others) is some((low, high)) {
    is_lowest = others.all(other => other > high)
    return range_test(name, low, high, is_lowest, is_highest: others.all(other => other < low))
  }

  (low, high) = try span(others, chosen)
  if low < high { "({name} < {low} or {name} > {high})" } else { none }
}

// Returns the least and the greatest of some numbers, if none of the others lies between them.
fn span(numbers: [Int], others: [Int]) -> (Int, Int)? {
  low = try numbers.min()
  high = try numbers.max()
  if others.any(other => low < other < high) { none } else { (low, high) }
}
