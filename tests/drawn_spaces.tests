// Helpers that draw spaces with many variables or long lists of values, and sets of their cases.

import contracts { Value, Variable }
import random { Rng }
import ./columns { Column }

const max_cases = 1500

fn draw_column(edit rng: Rng, name: Str, size: Size) -> Column {
  if size == 2 and rng.chance(0.5) {
    return Column { variable: Variable.flag(name), values: [:flag(false), :flag(true)] }
  }

  numbers = rng.sample(List<Int>.filled_by(40, at => at - 20), size)
  match rng.below(3) {
    0 => Column {
      variable: Variable.numbers(name, numbers),
      values: numbers.map(number => Value.number(number)),
    }
    1 => Column {
      variable: Variable.range(name, numbers[0], numbers[0] + size - 1),
      values: List.filled_by(size, at => Value.number(numbers[0] + at)),
    }
    else => {
      words = numbers.map(number => "w{number + 20}")
      Column {
        variable: Variable.words(name, words.map(word => word[..])),
        values: words.map(word => Value.word(word)),
      }
    }
  }
}

// A space has either many variables with few values, or a few with many.
pub fn draw_columns(edit rng: Rng) -> List<Column> {
  most_values = [2, 4, 30][rng.below(3)]
  var columns = List<Column>(), case_count = 1
  loop {
    size = if rng.chance(0.1) { 1 } else { rng.between(2, most_values) }
    case_count *= size
    if case_count > max_cases { return columns }
    columns.push(draw_column(edit rng, "v{columns.size}", size))
  }
}

// A pattern lists some values for each variable. A row is in the set if it matches any pattern, or
// with `is_inverted`, if it matches none.
pub data Rows { patterns: List<List<List<Value>>>, is_inverted: Bool }

pub fn draw_rows(edit rng: Rng, columns: [Column]) -> Rows {
  chance_of_any_value = rng.float()
  patterns = List.filled_by(rng.between(1, 30), _ => columns.map(column => {
    size = column.values.size
    rng.sample(
      column.values,
      if rng.chance(chance_of_any_value) { size } else { rng.between(1, (size + 1) / 2) },
    )
  }))

  Rows { patterns, is_inverted: rng.chance(0.5) }
}

pub fn Rows.has(self, row: [Value]) -> Bool {
  @is_inverted != @patterns.any(pattern => {
    for at, value in row {
      if not pattern[at].has(value) { return false }
    }

    true
  })
}

pub fn Rows.spelled(self) -> Text {
  alternatives = @patterns.map(pattern => {
    List.filled_by(pattern.size, at => one_of_test("v{at}", pattern[at])).join(" and ")
  })

  "{if @is_inverted { "not " } else { "" }}({alternatives.join(" or ")})"
}

fn one_of_test(name: Str, values: [Value]) -> Text {
  if values[0] is :flag(_) {
    return "({values.map(value => "{name} == {value}").join(" or ")})"
  }

  "{name} in [{values.map(value => "{value}").join(", ")}]"
}
