// Helpers that draw parts, each of which has some of six variables, in any order.

import contracts { Contract, Space, Variable }
import random { Rng }
import ./columns { Column, combinations, space_of }

// These are in ASCII order of name, which isn't a dictionary's order, or that of their numbers.
pub fn all_columns() -> List<Column> {
  [
    Column { variable: Variable.range("Z", -1, 1), values: [:number(-1), :number(0), :number(1)] },
    Column { variable: Variable.flag("_b"), values: [:flag(false), :flag(true)] },
    Column { variable: Variable.words("a", ["up", "down"]), values: [:word("up"), :word("down")] },
    Column { variable: Variable.range("a10", 4, 4), values: [:number(4)] },
    Column {
      variable: Variable.numbers("a2", [7, 2, 5]),
      values: [:number(7), :number(2), :number(5)],
    },
    Column { variable: Variable.flag("b"), values: [:flag(false), :flag(true)] },
  ]
}

pub fn column_for(variable: Variable) -> Column {
  all_columns().first_where(column => column.variable == variable) else panic("it wasn't drawn")
}

pub data Part { columns: List<Column>, assume: Text, promise: Text }

pub fn draw_condition(edit rng: Rng, columns: [Column]) -> Text {
  chance = [0.1, 0.5, 0.9, 1.0][rng.below(4)]
  var condition = "false"
  for row in combinations(columns) {
    if not rng.chance(chance) { continue }
    condition.add(" or true")
    for at, value in row { condition.add(" and {columns[at].variable.name} == {value}") }
  }

  condition
}

pub fn draw_part(edit rng: Rng) -> Part {
  var columns = rng.sample(all_columns(), rng.between(0, 5))
  rng.shuffle(edit columns)
  assume = draw_condition(edit rng, columns)
  promise = draw_condition(edit rng, columns)
  Part { columns, assume, promise }
}

pub fn Part.written_in(self, space: Space) -> Contract { Contract(space, @assume, @promise) }

pub fn Part.alone(self) -> Contract { @written_in(space_of(@columns)) }

pub fn joint_space(parts: [Part]) -> Space {
  if parts.all(part => part.columns == parts[0].columns) { return space_of(parts[0].columns) }
  space_of(all_columns().filter(column => parts.any(part => part.columns.has(column))))
}
