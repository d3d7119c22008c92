// Reads and prints conditions in drawn spaces, which have more variables and longer lists of values
// than the other tests' do.

import contracts { Contract, Space, Value, Variable, Verdict }
import random
import ./columns { Column, combinations, space_of }
import ./drawn_spaces { draw_columns, draw_rows }

test "a contract in a drawn space means what it was told, and so does its wording" (seed: u64) {
  var rng = random.new(seed)
  columns = draw_columns(edit rng)
  assumed = draw_rows(edit rng, columns)
  promised = draw_rows(edit rng, columns)
  space = space_of(columns)
  contract = Contract(space, assumed.spelled(), promised.spelled())

  rows = combinations(columns)
  expect space.case_count == rows.size
  for row in rows {
    case = space.case_of(row) else panic("these values were declared")
    expected: Verdict = if not assumed.has(row) {
      :not_assumed
    } else if promised.has(row) {
      :kept
    } else {
      :broken
    }

    expect contract.verdict(case) == expected
  }

  expect Contract(space, contract.assumption(), contract.promise()) == contract
}

test "a limited contract's wording can be read without the other variables" (seed: u64) {
  var rng = random.new(seed)
  columns = draw_columns(edit rng)
  assumed = draw_rows(edit rng, columns)
  promised = draw_rows(edit rng, columns)
  variables = columns.map(column => column.variable)
  kept = rng.sample(variables, max(variables.size - rng.between(1, 2), 0))
  limited = Contract(Space(variables), assumed.spelled(), promised.spelled())
    .limited_to(kept.map(variable => variable.name[..]))

  expect Contract(Space(kept), limited.assumption(), limited.promise()) succeeds
}

// Returns a list in the text that holds five neighboring values of a number variable, if any does.
fn list_with_a_long_run(text: Str, columns: [Column]) -> Text? {
  for column in columns {
    ascending =
      column.values.filter_map(value => if value is :number(n) { n } else { none }).sorted()
    for at, piece in text.split_text("{column.variable.name} in [").list() {
      if at == 0 { continue }
      members = piece.cut(']').0.split(',').map(member => member.trim().to_int())
      var run = 0
      for number in ascending {
        run = if members.has(number) { run + 1 } else { 0 }
        if run == 5 { return "{column.variable.name} in [{piece.cut(']').0}]" }
      }
    }
  }

  none
}

test "no printed list holds five neighbors, in a drawn space" (seed: u64) {
  var rng = random.new(seed)
  columns = draw_columns(edit rng)
  space = space_of(columns)
  contract =
    Contract(space, draw_rows(edit rng, columns).spelled(), draw_rows(edit rng, columns).spelled())
  expect list_with_a_long_run("{contract}", columns) == none
}

test "no printed list holds five neighbors, for any set of twelve numbers" {
  unsorted = [30, Int.min_value(), 7, 100, -4, 8, Int.max_value(), 0, 55, 9, -20, 12]
  (variable, numbers) = each(
    (Variable.numbers("n", unsorted), copy unsorted[..]),
    (Variable.range("n", -5, 6), List<Int>.filled_by(12, at => at - 5)),
  )

  column = Column { variable, values: numbers.map(number => Value.number(number)) }
  space = Space([variable])
  for bits in 0..(1 << 12) {
    var condition = "false"
    for at, number in numbers {
      if ((bits >> at) & 1) == 1 { condition.add(" or n == {number}") }
    }

    contract = Contract(space, condition, "true")
    text = contract.assumption()
    expect list_with_a_long_run(text, [column]) == none
    expect Contract(space, text, "true") == contract
  }
}
