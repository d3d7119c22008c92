// Puts a set of cases in words, as a condition that the parser can read back.

import ./covers { Block, Cover, Role }
import ./runs { Run, Side }
import ./spaces { Axis, Space, Value }

// A run of this many neighboring numbers is written as a range, and never listed.
const long_run = 5

// Returns a condition that holds in each case that's inside, and in none that's outside.
internal fn condition_for(space: Space, roles: [Role]) -> Text {
  // A set that takes few blocks can have a complement that takes very many, or the reverse. So both
  // covers grow in step, and the first to be complete is used.
  var inside = Cover(space, roles, is_inverted: false)
  var outside = Cover(space, roles, is_inverted: true)
  loop {
    match (inside.extend(), outside.extend()) {
      (true, true) => {}
      (false, true) => return as_alternatives(space.axes, inside.finish())
      (true, false) => return as_rules(space.axes, outside.finish())
      (false, false) => {
        alternatives = as_alternatives(space.axes, inside.finish())
        rules = as_rules(space.axes, outside.finish())
        return if rules.size < alternatives.size { rules } else { alternatives }
      }
    }
  }
}

// Says that the case is in one of the blocks, as in `(a and b) or c`.
fn as_alternatives(axes: [Axis], blocks: [Block]) -> Text {
  if blocks.is_empty() { return "false" }
  blocks
    .map(block => {
      tests = limited_variables(axes, block).map(at => value_test(axes[at], block.positions[at]))
      if tests.is_empty() { return "true" }
      parenthesized(tests.join(" and "), tests.size > 1 and blocks.size > 1)
    })
    .join(" or ")
}

// Says that the case is in none of the blocks, as in `(a implies not b) and not c`. The conclusion
// is about the last variable, since outputs tend to be declared after inputs.
fn as_rules(axes: [Axis], blocks: [Block]) -> Text {
  if blocks.is_empty() { return "true" }
  blocks
    .map(block => {
      var variables = limited_variables(axes, block)
      last = variables.pop() else return "false"
      conclusion = value_test(axes[last], other_positions(axes[last], block.positions[last]))
      if variables.is_empty() { return conclusion }
      premises = variables.map(at => value_test(axes[at], block.positions[at]))
      parenthesized("{premises.join(" and ")} implies {conclusion}", blocks.size > 1)
    })
    .join(" and ")
}

fn parenthesized(take text: Text, is_needed: Bool) -> Text {
  if is_needed { "({text})" } else { text }
}

fn limited_variables(axes: [Axis], block: Block) -> List<Size> {
  var variables = List<Size>()
  for at, axis in axes {
    if block.positions[at].size < axis.size { variables.push(at) }
  }

  variables
}

fn other_positions(axis: Axis, positions: [Size]) -> List<Size> {
  var is_listed = List.filled(axis.size, false), others = List<Size>()
  others.reserve(axis.size - positions.size)
  for position in positions { is_listed[position] = true }
  for position in 0..axis.size {
    if not is_listed[position] { others.push(position) }
  }

  others
}

// Says that a variable has one of these values, which are some of its values but not all. This is
// the one place that chooses a form, and it takes the first that fits.
fn value_test(axis: Axis, positions: [Size]) -> Text {
  name = axis.name
  if axis.domain is :flag {
    return if positions[0] == 1 { name } else { "not {name}" }
  }

  // One value needs no list or range: `x == 3`.
  if positions.size == 1 { return list_test(name, values_at(axis, positions)) }

  // Words have no order, so they're always listed: `mode in [idle, run]`, `mode != stop`.
  others = other_positions(axis, positions)
  if axis.domain is :words(_) { return shorter_list(axis, positions, others) }

  // One run is a range, however short it is: `2 <= x <= 3`, `x >= 2`.
  (allowed, ruled_out) = runs.sides_of(numbers_at(axis, positions), numbers_at(axis, others))
  if allowed.runs is [run] { return range_test(name, run) }

  // One gap is written by its ends, unless `!=` can say it: `(x < 2 or x > 3)`.
  if ruled_out.runs is [gap] and gap.size > 1 {
    return "({name} < {gap.low} or {name} > {gap.high})"
  }

  // The side with fewer values is listed, unless it has a long run: `x in [1, 5]`, `x != 3`.
  listed = if positions.size <= others.size { allowed.runs[..] } else { ruled_out.runs[..] }
  if not listed.any(is_long) { return shorter_list(axis, positions, others) }

  // Long runs are ranges: `(x <= 4 or x == 9)`. Then either side may have the shorter text.
  (positive, negative) = (runs_test(name, allowed), "not {runs_test(name, ruled_out)}")
  if negative.size < positive.size { negative } else { positive }
}

// Lists the side with fewer values, or in a tie, the values that are allowed.
fn shorter_list(axis: Axis, allowed: [Size], ruled_out: [Size]) -> Text {
  name = axis.name
  if allowed.size <= ruled_out.size { return list_test(name, values_at(axis, allowed)) }
  if ruled_out is [only] { return "{name} != {axis.domain.value_at(only)}" }
  "not {list_test(name, values_at(axis, ruled_out))}"
}

fn is_long(run: Run) -> Bool { run.size >= long_run }

// Writes each long run as a range, and then lists the rest from low to high.
fn runs_test(name: Str, side: Side) -> Text {
  var tests = side.runs.filter(is_long).map(run => range_test(name, run))
  rest = side.numbers.filter(number => not is_long(side.run_of(number))).sorted()
  if not rest.is_empty() {
    tests.push(list_test(name, rest.map(number => Value.number(number))))
  }

  parenthesized(tests.join(" or "), tests.size > 1)
}

// A bound is left out if the variable has no value beyond it.
fn range_test(name: Str, run: Run) -> Text {
  if run.is_lowest { return "{name} <= {run.high}" }
  if run.is_highest { return "{name} >= {run.low}" }
  "{run.low} <= {name} <= {run.high}"
}

fn list_test(name: Str, values: [Value]) -> Text {
  if values is [only] { return "{name} == {only}" }
  "{name} in [{values.map(value => "{value}").join(", ")}]"
}

fn values_at(axis: Axis, positions: [Size]) -> List<Value> {
  positions.map(position => axis.domain.value_at(position))
}

fn numbers_at(axis: Axis, positions: [Size]) -> List<Int> {
  match axis.domain {
    :range(low, _) => positions.map(position => low + position)
    :numbers(numbers) => positions.map(position => numbers[position])
    :flag | :words(_) => panic("only numbers have runs")
  }
}
