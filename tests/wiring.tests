// Draws parts that each have some of six variables, in any order, and compares them with the same
// conditions written in one space.

import contracts { compose, merge, missing_part }
import random
import ./columns { space_of }
import ./drawn_parts { all_columns, draw_part, joint_space }

test "separate parts combine as they would if they were written in the joint space" (seed: u64) {
  var rng = random.new(seed)
  parts = List.filled_by(rng.between(1, 4), _ => draw_part(edit rng))
  separate = parts.map(part => part.alone())
  together = parts.map(part => part.written_in(joint_space(parts)))

  expect compose(separate) == compose(together)
  expect merge(separate) == merge(together)
  expect missing_part(separate[0], separate[1..]) == missing_part(together[0], together[1..])

  expect compose(separate.reversed()) == compose(separate)
  expect compose(separate.chunks(2).map(group => compose(group))) == compose(separate)
  expect compose(separate[1..] + [missing_part(separate[0], separate[1..])])
    .can_replace(separate[0])
}

test "a part judges a wider case as it would if it had those variables" (seed: u64) {
  var rng = random.new(seed)
  part = draw_part(edit rng)
  var columns = all_columns()
  rng.shuffle(edit columns)
  space = space_of(columns)
  (alone, wide) = (part.alone(), part.written_in(space))
  for _ in 0..20 {
    values = columns.map(column => column.values[rng.below(column.values.size)])
    case = space.case_of(values) else panic("these values were declared")
    expect alone.verdict(case) == wide.verdict(case)
  }
}
