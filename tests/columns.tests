// Variables whose values a test knows without asking the package.

import contracts { Space, Value, Variable }

// A variable, and its values in their declared order.
pub data Column { variable: Variable, values: List<Value> }

pub fn space_of(columns: [Column]) -> Space { Space(columns.map(column => column.variable)) }

pub fn combinations(columns: [Column]) -> List<List<Value>> {
  var rows: List<List<Value>> = [[]]
  for column in columns {
    rows = rows.flat_map(row => column.values.map(value => row + [copy value]))
  }

  rows
}
