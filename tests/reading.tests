// Making a contract from the text of its conditions. conditions.tests tries drawn operators.

import contracts { Contract, InvalidCondition, Space, Value, Variable, Verdict }
import random
import ./columns { combinations, space_of }
import ./drawn_spaces { draw_columns, draw_rows }
import ./helpers { in_circuit, regulator }

test "a bad condition is named in the failure" {
  expect in_circuit("true", "rial == 5") fails InvalidCondition {
    condition: "rial == 5",
    column: 1,
    ..,
  }
}

test "a name may begin with a keyword, or differ from one in its capitals" {
  name = each("android", "order", "not_a", "implies2", "inlet", "trueish", "false_", "Not", "TRUE")
  flags = Space([Variable.flag("a"), Variable.flag(name)])
  words = Space([Variable.flag("a"), Variable.words("w", ["off", name])])
  for (space, condition, values) in [
    (flags, name, [Value.flag(false), :flag(true)]),
    (words, "{name} == w", [Value.word("off"), :word(name)]),
  ] {
    named = Contract(space, "true", "{condition} or a and {condition}")
    verdicts = values.map(
      value => named.verdict(space.case_of([:flag(true), value]) else panic("no such case"))
    )
    expect verdicts == [:broken, :kept]
  }
}

test "a range with a dash, or with both bounds on one side, is refused" {
  (text, column) = each(
    ("rail in [0-3]", 10),
    ("rail in [7 - 5]", 10),
    ("rail in [5+-1]", 10),
    ("rail in [1, 3-5]", 13),
    ("supply in [9-12]", 12),
    ("supply >= 9 <= 12", 11),
  )

  (assume, promise) = each((text, "true"), ("true", text))
  expect Contract(regulator().space, assume, promise) fails InvalidCondition {
    condition: text,
    line: 1,
    column,
    ..,
  }
}

test "two plain numbers are reported after their chain's other mistakes, and before later ones" {
  space = regulator().space
  expect Contract(space, "supply >= 9 <= 12 < rial", "true") fails InvalidCondition {
    problem: "'rial' isn't a variable or a value",
    column: 21,
    ..,
  }

  expect Contract(space, "supply >= 9 <= 12 and rial", "true") fails InvalidCondition {
    problem: "a chain can't compare two plain numbers; write a range like '1 <= x <= 5'",
    column: 11,
    ..,
  }
}

test "other arithmetic and comparisons of plain numbers are accepted" {
  (text, meaning) = each(
    ("rail in [-3, 5, 99]", "rail == 5"),
    ("rail == 8 - 3", "rail == 5"),
    ("rail in [supply - 1, supply]", "supply - 1 <= rail <= supply"),
    ("10 - 1 <= supply <= 3 * 4", "9 <= supply <= 12"),
    ("1 < 2", "true"),
  )

  expect Contract(regulator().space, text, "true") == Contract(regulator().space, meaning, "true")
}

test "a contract in a drawn space means what it was told, and so does its wording" (seed: u64) {
  var rng = random.new(seed)
  columns = draw_columns(edit rng)
  assumed = draw_rows(edit rng, columns)
  promised = draw_rows(edit rng, columns)
  space = space_of(columns)
  contract = Contract(space, assumed.spelled(), promised.spelled())

  rows = combinations(columns)
  expect space.case_count == rows.size
  for row in rows {
    case = space.case_of(row) else panic("these values were declared")
    expected: Verdict = if not assumed.has(row) {
      :not_assumed
    } else if promised.has(row) {
      :kept
    } else {
      :broken
    }

    expect contract.verdict(case) == expected
  }

  expect Contract(space, contract.assumption(), contract.promise()) == contract
}
