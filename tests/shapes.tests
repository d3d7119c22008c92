// Reads and prints conditions in drawn spaces, which have more variables and longer lists of values
// than the other tests' do.

import contracts { Contract, Space, Value, Variable, Verdict }
import random { Rng }

const max_cases = 1500

// A variable, and its values as they were drawn.
data Column { variable: Variable, values: List<Value> }

fn draw_column(edit rng: Rng, name: Str, size: Size) -> Column {
  if size == 2 and rng.chance(0.5) {
    return Column { variable: Variable.flag(name), values: [:flag(false), :flag(true)] }
  }

  numbers = rng.sample(List<Int>.filled_by(40, at => at - 20), size)
  match rng.below(3) {
    0 => Column {
      variable: Variable.numbers(name, numbers),
      values: numbers.map(number => Value.number(number)),
    }
    1 => Column {
      variable: Variable.range(name, numbers[0], numbers[0] + size - 1),
      values: List.filled_by(size, at => Value.number(numbers[0] + at)),
    }
    else => {
      words = numbers.map(number => "w{number + 20}")
      Column {
        variable: Variable.words(name, words.map(word => word[..])),
        values: words.map(word => Value.word(word)),
      }
    }
  }
}

// A space has either many variables with few values, or a few with many.
fn draw_columns(edit rng: Rng) -> List<Column> {
  most_values = [2, 4, 30][rng.below(3)]
  var columns = List<Column>(), case_count = 1
  loop {
    size = if rng.chance(0.1) { 1 } else { rng.between(2, most_values) }
    case_count *= size
    if case_count > max_cases { return columns }
    columns.push(draw_column(edit rng, "v{columns.size}", size))
  }
}

fn combinations(columns: [Column]) -> List<List<Value>> {
  var rows: List<List<Value>> = [[]]
  for column in columns {
    rows = rows.flat_map(row => column.values.map(value => row + [copy value]))
  }

  rows
}

// A pattern lists some values for each variable. A row is in the set if it matches any pattern, or
// with `is_inverted`, if it matches none.
data Rows { patterns: List<List<List<Value>>>, is_inverted: Bool }

fn draw_rows(edit rng: Rng, columns: [Column]) -> Rows {
  chance_of_any_value = rng.float()
  patterns = List.filled_by(rng.between(1, 30), _ => columns.map(column => {
    size = column.values.size
    rng.sample(
      column.values,
      if rng.chance(chance_of_any_value) { size } else { rng.between(1, (size + 1) / 2) },
    )
  }))

  Rows { patterns, is_inverted: rng.chance(0.5) }
}

fn Rows.has(self, row: [Value]) -> Bool {
  @is_inverted != @patterns.any(pattern => {
    for at, value in row {
      if not pattern[at].has(value) { return false }
    }

    true
  })
}

fn Rows.spelled(self) -> Text {
  alternatives = @patterns.map(pattern => {
    List.filled_by(pattern.size, at => one_of_test("v{at}", pattern[at])).join(" and ")
  })

  "{if @is_inverted { "not " } else { "" }}({alternatives.join(" or ")})"
}

fn one_of_test(name: Str, values: [Value]) -> Text {
  if values[0] is :flag(_) {
    return "({values.map(value => "{name} == {value}").join(" or ")})"
  }

  "{name} in [{values.map(value => "{value}").join(", ")}]"
}

test "a contract in a drawn space means what it was told, and so does its wording" (seed: u64) {
  var rng = random.new(seed)
  columns = draw_columns(edit rng)
  assumed = draw_rows(edit rng, columns)
  promised = draw_rows(edit rng, columns)
  space = Space(columns.map(column => column.variable))
  contract = Contract(space, assumed.spelled(), promised.spelled())

  rows = combinations(columns)
  expect space.case_count == rows.size
  for row in rows {
    case = space.case_of(row) else panic("these values were declared")
    expected: Verdict = if not assumed.has(row) {
      :not_assumed
    } else if promised.has(row) {
      :kept
    } else {
      :broken
    }

    expect contract.verdict(case) == expected
  }

  expect Contract(space, contract.assumption(), contract.promise()) == contract
}

test "a limited contract's wording can be read without the other variables" (seed: u64) {
  var rng = random.new(seed)
  columns = draw_columns(edit rng)
  assumed = draw_rows(edit rng, columns)
  promised = draw_rows(edit rng, columns)
  variables = columns.map(column => column.variable)
  kept = rng.sample(variables, max(variables.size - rng.between(1, 2), 0))
  limited = Contract(Space(variables), assumed.spelled(), promised.spelled())
    .limited_to(kept.map(variable => variable.name[..]))

  expect Contract(Space(kept), limited.assumption(), limited.promise()) succeeds
}

// Returns a list in the text that holds five neighboring values of a number variable, if any does.
fn list_with_a_long_run(text: Str, columns: [Column]) -> Text? {
  for column in columns {
    ascending =
      column.values.filter_map(value => if value is :number(n) { n } else { none }).sorted()
    for at, piece in text.split_text("{column.variable.name} in [").list() {
      if at == 0 { continue }
      members = piece.cut(']').0.split(',').map(member => member.trim().to_int())
      var run = 0
      for number in ascending {
        run = if members.has(number) { run + 1 } else { 0 }
        if run == 5 { return "{column.variable.name} in [{piece.cut(']').0}]" }
      }
    }
  }

  none
}

test "no printed list holds five neighbors, in a drawn space" (seed: u64) {
  var rng = random.new(seed)
  columns = draw_columns(edit rng)
  space = Space(columns.map(column => column.variable))
  contract =
    Contract(space, draw_rows(edit rng, columns).spelled(), draw_rows(edit rng, columns).spelled())
  expect list_with_a_long_run("{contract}", columns) == none
}

test "no printed list holds five neighbors, for any set of twelve numbers" {
  unsorted = [30, Int.min_value(), 7, 100, -4, 8, Int.max_value(), 0, 55, 9, -20, 12]
  (variable, numbers) = each(
    (Variable.numbers("n", unsorted), copy unsorted[..]),
    (Variable.range("n", -5, 6), List<Int>.filled_by(12, at => at - 5)),
  )

  column = Column { variable, values: numbers.map(number => Value.number(number)) }
  space = Space([variable])
  for bits in 0..(1 << 12) {
    var condition = "false"
    for at, number in numbers {
      if ((bits >> at) & 1) == 1 { condition.add(" or n == {number}") }
    }

    contract = Contract(space, condition, "true")
    text = contract.assumption()
    expect list_with_a_long_run(text, [column]) == none
    expect Contract(space, text, "true") == contract
  }
}
