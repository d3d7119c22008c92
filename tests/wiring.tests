// Draws parts that each have some of six variables, in any order, and compares them with the same
// conditions written in one space.

import contracts { Contract, Fault, Space, Value, compose, merge, missing_part }
import random
import ./columns { Column, combinations, space_of }
import ./drawn_parts { all_columns, column_for, draw_condition, draw_part, joint_space }

test "separate parts combine as they would if they were written in the joint space" (seed: u64) {
  var rng = random.new(seed)
  parts = List.filled_by(rng.between(1, 4), _ => draw_part(edit rng))
  separate = parts.map(part => part.alone())
  together = parts.map(part => part.written_in(joint_space(parts)))

  expect compose(separate) == compose(together)
  expect merge(separate) == merge(together)
  expect missing_part(separate[0], separate[1..]) == missing_part(together[0], together[1..])

  expect compose(separate.reversed()) == compose(separate)
  expect compose(separate.chunks(2).map(group => compose(group))) == compose(separate)
  expect compose(separate[1..] + [missing_part(separate[0], separate[1..])])
    .can_replace(separate[0])
}

test "a replacement is judged as it would be in the joint space" (seed: u64) {
  var rng = random.new(seed)
  candidate = draw_part(edit rng)
  original = draw_part(edit rng)
  space = joint_space([candidate, original])
  refusal = candidate.written_in(space).why_not_replace(original.written_in(space))
  expect candidate.alone().why_not_replace(original.alone()) == refusal
  expect candidate.alone().can_replace(original.alone()) == (refusal is none)
}

// Puts a case to both contracts, as a user would by hand.
fn fault_at(candidate: Contract, original: Contract, space: Space, values: [Value]) -> Fault? {
  case = space.case_of(values) else panic("these values were declared")
  (ours, theirs) = (candidate.verdict(case), original.verdict(case))
  if theirs != :not_assumed and ours == :not_assumed { return :assumes_more }
  if theirs == :broken and ours != :broken { :promises_less } else { none }
}

test "every case with the values in a refusal's text has the fault that it names" (seed: u64) {
  var rng = random.new(seed)
  for _ in 0..10 {
    parts = [draw_part(edit rng), draw_part(edit rng)]
    (candidate, original) = (parts[0].alone(), parts[1].alone())
    refusal = candidate.why_not_replace(original) else continue
    (text, space) = ("{refusal},", joint_space(parts))
    fault: Fault = if text.starts_with("it assumes more") { :assumes_more } else { :promises_less }

    // A variable that the text doesn't name can have any value.
    allowed = space.variables().map(variable => {
      column = column_for(variable)
      listed = column.values.filter(value => text.contains(" {variable.name} = {value},"))
      if listed.is_empty() { column } else { Column { variable, values: listed } }
    })

    for values in combinations(allowed) {
      expect fault_at(candidate, original, space, values) == fault
    }
  }
}

test "a refusal's text leaves out each variable in turn that it can, or else none" (seed: u64) {
  var rng = random.new(seed)
  parts = [draw_part(edit rng), draw_part(edit rng)]
  var columns = all_columns()
  rng.shuffle(edit columns)

  // Each pair is compared as separate parts, and then in one space that isn't in order of name.
  for (space, contracts) in [
    (joint_space(parts), parts.map(part => part.alone())),
    (space_of(columns), parts.map(part => part.written_in(space_of(columns)))),
  ] {
    refusal = contracts[0].why_not_replace(contracts[1]) else continue
    values = refusal.case.values()
    var all = List<Text>(), staying = List<Text>(), left_out = List<Text>()
    var cases: List<List<Value>> = [values]
    for at, variable in space.variables() {
      more = cases.flat_map(case => column_for(variable).values.map(value => {
        var changed = copy case
        changed[at] = value
        changed
      }))

      all.push("{variable.name} = {values[at]}")
      if more.all(case => fault_at(contracts[0], contracts[1], space, case) == refusal.fault) {
        cases = more
        left_out.push(variable.name)
      } else {
        staying.push(all[at])
      }
    }

    opening = match refusal.fault {
      :assumes_more => "it assumes more: only the original covers"
      :promises_less => "it promises less: only the original rules out"
    }

    if all.is_empty() { all.push("the case with no variables") }
    listed = if staying.is_empty() { all } else { staying }
    expect "{refusal}" == "{opening} {listed.join(", ")}"
    expect refusal.left_out == if staying.is_empty() { [] } else { left_out }
    expect "{refusal.case}" == all.join(", ")
  }
}

test "a part judges a wider case as it would if it had those variables" (seed: u64) {
  var rng = random.new(seed)
  part = draw_part(edit rng)
  var columns = all_columns()
  rng.shuffle(edit columns)
  space = space_of(columns)
  (alone, wide) = (part.alone(), part.written_in(space))
  for _ in 0..20 {
    values = columns.map(column => column.values[rng.below(column.values.size)])
    case = space.case_of(values) else panic("these values were declared")
    expect alone.verdict(case) == wide.verdict(case)
  }
}

test "renaming changes names and nothing else" (seed: u64) {
  var rng = random.new(seed)
  part = draw_part(edit rng)
  old_names = part.columns.map(column => column.variable.name)
  var new_names = old_names + ["p", "q"]
  rng.shuffle(edit new_names)
  pairs = List<(Str, Str)>.filled_by(old_names.size, at => (old_names[at], new_names[at]))

  original = part.alone()
  renamed = original.renamed(pairs.reversed())
  expect renamed.space.variables().map(variable => variable.name) == new_names[..old_names.size]
  expect renamed.renamed(pairs.map(pair => (pair.1, pair.0))) == original
  for _ in 0..20 {
    values = part.columns.map(column => column.values[rng.below(column.values.size)])
    before = original.space.case_of(values) else panic("these values were declared")
    after = renamed.space.case_of(values) else panic("a variable lost a value")
    expect renamed.verdict(after) == original.verdict(before)
  }
}

test "a summary assumes or forbids what the original does for all hidden values" (seed: u64) {
  var rng = random.new(seed)
  part = draw_part(edit rng)
  hidden = rng.sample(part.columns, rng.between(0, part.columns.size))
  shown = part.columns.filter(column => not hidden.has(column))
  summary = part.alone().hiding(hidden.map(column => column.variable.name[..]))
  expect summary.space == space_of(shown)

  whole = part.written_in(space_of(shown + hidden))
  for outside in combinations(shown) {
    verdicts = combinations(hidden).map(inside => {
      whole.verdict(whole.space.case_of(outside + inside) else panic("these values were declared"))
    })

    verdict =
      summary.verdict(summary.space.case_of(outside) else panic("these values were declared"))
    expect (verdict != :not_assumed) == verdicts.all(each => each != :not_assumed)
    expect (verdict == :broken) == verdicts.all(each => each == :broken)
  }

  expect part.alone().can_replace(summary)
  for _ in 0..10 {
    other =
      Contract(space_of(shown), draw_condition(edit rng, shown), draw_condition(edit rng, shown))
    expect summary.can_replace(other) == part.alone().can_replace(other)
  }
}
