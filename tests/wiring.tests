// Draws parts that each have some of six variables, in any order, and compares them with the same
// conditions written in one space.

import contracts { Contract, compose, merge, missing_part }
import random
import ./columns { combinations, space_of }
import ./drawn_parts { all_columns, draw_condition, draw_part, joint_space }

test "separate parts combine as they would if they were written in the joint space" (seed: u64) {
  var rng = random.new(seed)
  parts = List.filled_by(rng.between(1, 4), _ => draw_part(edit rng))
  separate = parts.map(part => part.alone())
  together = parts.map(part => part.written_in(joint_space(parts)))

  expect compose(separate) == compose(together)
  expect merge(separate) == merge(together)
  expect missing_part(separate[0], separate[1..]) == missing_part(together[0], together[1..])

  expect compose(separate.reversed()) == compose(separate)
  expect compose(separate.chunks(2).map(group => compose(group))) == compose(separate)
  expect compose(separate[1..] + [missing_part(separate[0], separate[1..])])
    .can_replace(separate[0])
}

test "a part judges a wider case as it would if it had those variables" (seed: u64) {
  var rng = random.new(seed)
  part = draw_part(edit rng)
  var columns = all_columns()
  rng.shuffle(edit columns)
  space = space_of(columns)
  (alone, wide) = (part.alone(), part.written_in(space))
  for _ in 0..20 {
    values = columns.map(column => column.values[rng.below(column.values.size)])
    case = space.case_of(values) else panic("these values were declared")
    expect alone.verdict(case) == wide.verdict(case)
  }
}

test "renaming changes names and nothing else" (seed: u64) {
  var rng = random.new(seed)
  part = draw_part(edit rng)
  old_names = part.columns.map(column => column.variable.name)
  var new_names = old_names + ["p", "q"]
  rng.shuffle(edit new_names)
  pairs = List<(Str, Str)>.filled_by(old_names.size, at => (old_names[at], new_names[at]))

  original = part.alone()
  renamed = original.renamed(pairs.reversed())
  expect renamed.space.variables().map(variable => variable.name) == new_names[..old_names.size]
  expect renamed.renamed(pairs.map(pair => (pair.1, pair.0))) == original
  for _ in 0..20 {
    values = part.columns.map(column => column.values[rng.below(column.values.size)])
    before = original.space.case_of(values) else panic("these values were declared")
    after = renamed.space.case_of(values) else panic("a variable lost a value")
    expect renamed.verdict(after) == original.verdict(before)
  }
}

test "a summary assumes or forbids what the original does for all hidden values" (seed: u64) {
  var rng = random.new(seed)
  part = draw_part(edit rng)
  hidden = rng.sample(part.columns, rng.between(0, part.columns.size))
  shown = part.columns.filter(column => not hidden.has(column))
  summary = part.alone().hiding(hidden.map(column => column.variable.name[..]))
  expect summary.space == space_of(shown)

  whole = part.written_in(space_of(shown + hidden))
  for outside in combinations(shown) {
    verdicts = combinations(hidden).map(inside => {
      whole.verdict(whole.space.case_of(outside + inside) else panic("these values were declared"))
    })

    verdict =
      summary.verdict(summary.space.case_of(outside) else panic("these values were declared"))
    expect (verdict != :not_assumed) == verdicts.all(each => each != :not_assumed)
    expect (verdict == :broken) == verdicts.all(each => each == :broken)
  }

  expect part.alone().can_replace(summary)
  for _ in 0..10 {
    other =
      Contract(space_of(shown), draw_condition(edit rng, shown), draw_condition(edit rng, shown))
    expect summary.can_replace(other) == part.alone().can_replace(other)
  }
}
