// Ranges that are written wrongly, and conditions that only look as if they were.

import contracts { Contract, InvalidCondition }
import ./helpers { regulator }

test "a range with a dash, or with both bounds on one side, is refused" {
  (text, column) = each(
    ("rail in [0-3]", 10),
    ("rail in [7 - 5]", 10),
    ("rail in [5+-1]", 10),
    ("rail in [1, 3-5]", 13),
    ("supply in [9-12]", 12),
    ("supply >= 9 <= 12", 11),
  )

  (assume, promise) = each((text, "true"), ("true", text))
  expect Contract(regulator().space, assume, promise) fails InvalidCondition {
    condition: text,
    line: 1,
    column,
    ..,
  }
}

test "other arithmetic and comparisons of plain numbers are accepted" {
  (text, meaning) = each(
    ("rail in [-3, 5, 99]", "rail == 5"),
    ("rail == 8 - 3", "rail == 5"),
    ("rail in [supply - 1, supply]", "supply - 1 <= rail <= supply"),
    ("10 - 1 <= supply <= 3 * 4", "9 <= supply <= 12"),
    ("1 < 2", "true"),
  )

  expect Contract(regulator().space, text, "true") == Contract(regulator().space, meaning, "true")
}
