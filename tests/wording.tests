// Putting a contract into words.

import contracts { Contract, Space, Value, Variable, Verdict, merge }
import random
import ./columns { Column, space_of }
import ./drawn_spaces { draw_columns, draw_rows }

fn plant() -> Space {
  Space([
    Variable.range("x", -2, 5),
    Variable.numbers("baud", [96, 12, 48, 24]),
    Variable.words("mode", ["idle", "run", "stop", "park"]),
    Variable.flag("ok"),
  ])
}

test "a condition that's already simple comes back as it was written" {
  text = each(
    "true",
    "false",
    "ok",
    "not ok",
    "x == -1",
    "x != 0",
    "x <= 1",
    "x >= 0",
    "-1 <= x <= 2",
    "(x < 0 or x > 2)",
    "x in [0, 2]",
    "not x in [0, 2]",
    "baud <= 24",
    "24 <= baud <= 48",
    "mode != run",
    "mode in [idle, stop]",
    "x >= 0 and mode == run and ok",
    "x >= 0 and mode == run implies ok",
  )

  expect Contract(plant(), text, "true").assumption() == text
  expect Contract(plant(), "true", text).promise() == text
}

test "a promise doesn't repeat the assumption" {
  contract = Contract(plant(), "x > 0", "x > 0 and ok or x < 0")
  expect "{contract}" == "assume x >= 1; promise ok"
}

fn reads_back(contract: Contract) -> Bool {
  Contract(contract.space, contract.assumption(), contract.promise()) == contract
}

test "any contract reads back from its wording" (verdicts: [Verdict; 30]) {
  space = Space([
    Variable.numbers("n", [7, -1, 3, 9, 5]),
    Variable.words("w", ["a", "b", "c"]),
    Variable.range("fixed", 4, 4),
    Variable.flag("f"),
  ])

  var assume = "false", promise = "false"
  for at, verdict in verdicts {
    case = " or n == {[7, -1, 3, 9, 5][at % 5]} and w == {["a", "b", "c"][at / 5 % 3]} and f == {at >= 15}"
    if verdict != :not_assumed { assume.add(case) }
    if verdict == :kept { promise.add(case) }
  }

  expect reads_back(Contract(space, assume, promise))
}

test "every set of a variable's values reads back" (is_chosen: [Bool; 8]) {
  var chosen = List<Text>()
  for at, is_in in is_chosen {
    if is_in { chosen.push("{at - 2}") }
  }

  expect reads_back(Contract(plant(), "x in [{chosen.join(", ")}]", "x < 2 implies ok"))
}

test "the smallest space and the largest numbers read back" {
  expect reads_back(Contract(Space([]), each("true", "false"), each("true", "false")))
  space = Space([Variable.numbers("n", [Int.min_value(), 0, Int.max_value()])])
  expect reads_back(Contract(space, "n < 0", "n > 0"))
    and reads_back(Contract(space, "true", "n > 0"))
}

test "a wording whose blocks have stopped overlapping leaves out what doesn't matter" {
  var variables: List<Variable> = [Variable.range("x", 0, 59), Variable.range("y", 0, 59)]
  variables.insert(each(0..=2), Variable.flag("spare"))
  contract = Contract(Space(variables), "x <= y", "x + y <= 60")
  expect reads_back(contract) and not "{contract}".contains("spare")
}

test "two ranges print as two ranges" {
  space = Space([Variable.range("volts", 0, 300)])
  mains = merge(
    ["100 <= volts <= 127", "220 <= volts <= 240"].map(range => Contract(space, range, "true"))
  )
  expect mains.assumption() == "(100 <= volts <= 127 or 220 <= volts <= 240)"
  expect reads_back(mains)
}

test "a run of five is a range, on whichever side is shorter, and one of four is listed" {
  text = each(
    "n in [1, 2, 3, 4, 9]",
    "not n in [1, 2, 3, 4, 9]",
    "(1 <= n <= 5 or n == 9)",
    "(n <= 4 or n >= 26 or n in [7, 9])",
    "(n <= 9 or 16 <= n <= 24)",
    "not (10 <= n <= 14 or n in [2, 20, 22])",
  )

  expect Contract(Space([Variable.range("n", 0, 30)]), text, "true").assumption() == text
}

test "numbers are neighbors by size, and are listed in their declared order" {
  rates = [9600, 300, 115200, 1200, 2400, 4800, 19200, 38400, 57600, 600, 110, 230400]
  (condition, text) = each(
    ("baud in [600, 1200, 2400, 4800, 9600, 57600]", "(600 <= baud <= 9600 or baud == 57600)"),
    ("baud in [300, 9600, 57600]", "baud in [9600, 300, 57600]"),
    ("baud in [1200, 2400]", "1200 <= baud <= 2400"),
    ("not baud in [1200, 2400]", "(baud < 1200 or baud > 2400)"),

    // The values allowed have a long run, but the fewer that are ruled out have none.
    ("baud <= 2400 or baud in [115200, 19200]", "not baud in [9600, 4800, 38400, 57600, 230400]"),
  )

  expect Contract(Space([Variable.numbers("baud", rates)]), condition, "true").assumption() == text
}

test "words never make a range, and those allowed are listed in a tie" {
  months = ["jan", "feb", "mar", "apr", "may", "jun", "jul", "aug", "sep", "oct", "nov", "dec"]
  (condition, text) = each(
    ("month in [may, jan, feb, mar, apr]", "month in [jan, feb, mar, apr, may]"),
    ("month in [jun, jul, aug, sep, oct, nov, dec]", "not month in [jan, feb, mar, apr, may]"),
    ("month in [jul, aug, sep, oct, nov, dec]", "month in [jul, aug, sep, oct, nov, dec]"),
  )

  expect Contract(Space([Variable.words("month", months)]), condition, "true").assumption() == text
}

test "ranges of a variable with a million values print briefly" {
  condition = each(
    "100000 <= khz <= 300000 or 600000 <= khz <= 800000",
    "khz != 7 and (khz < 100000 or khz > 300000)",
  )

  contract = Contract(Space([Variable.range("khz", 0, 999_999)]), condition, "true")
  expect "{contract}".size < 100
  expect reads_back(contract)
}

test "ranges and a single value print briefly beside another variable" {
  space = Space([Variable.range("volts", 0, 300), Variable.flag("ok")])
  contract = Contract(
    space,
    "true",
    "ok implies (100 <= volts <= 127 or volts == 200 or 220 <= volts <= 240)",
  )
  expect "{contract}".size < 150
  expect reads_back(contract)
}

test "a wire between two bytes reads back" {
  space = Space([Variable.range("x", 0, 255), Variable.range("y", 0, 255)])
  expect reads_back(Contract(space, "true", each("x == y", "x != y", "y == x + 1")))
}

test "a limited contract's wording can be read without the other variables" (seed: u64) {
  var rng = random.new(seed)
  columns = draw_columns(edit rng)
  assumed = draw_rows(edit rng, columns)
  promised = draw_rows(edit rng, columns)
  variables = columns.map(column => column.variable)
  kept = rng.sample(variables, max(variables.size - rng.between(1, 2), 0))
  limited = Contract(Space(variables), assumed.spelled(), promised.spelled())
    .limited_to(kept.map(variable => variable.name[..]))

  expect Contract(Space(kept), limited.assumption(), limited.promise()) succeeds
}

// Returns a list in the text that holds five neighboring values of a number variable, if any does.
fn list_with_a_long_run(text: Str, columns: [Column]) -> Text? {
  for column in columns {
    ascending =
      column.values.filter_map(value => if value is :number(n) { n } else { none }).sorted()
    for at, piece in text.split_text("{column.variable.name} in [").list() {
      if at == 0 { continue }
      members = piece.cut(']').0.split(',').map(member => member.trim().to_int())
      var run = 0
      for number in ascending {
        run = if members.has(number) { run + 1 } else { 0 }
        if run == 5 { return "{column.variable.name} in [{piece.cut(']').0}]" }
      }
    }
  }

  none
}

test "no printed list holds five neighbors, in a drawn space" (seed: u64) {
  var rng = random.new(seed)
  columns = draw_columns(edit rng)
  space = space_of(columns)
  contract =
    Contract(space, draw_rows(edit rng, columns).spelled(), draw_rows(edit rng, columns).spelled())
  expect list_with_a_long_run("{contract}", columns) == none
}

test "no printed list holds five neighbors, for any set of twelve numbers" {
  unsorted = [30, Int.min_value(), 7, 100, -4, 8, Int.max_value(), 0, 55, 9, -20, 12]
  (variable, numbers) = each(
    (Variable.numbers("n", unsorted), copy unsorted[..]),
    (Variable.range("n", -5, 6), List<Int>.filled_by(12, at => at - 5)),
  )

  column = Column { variable, values: numbers.map(number => Value.number(number)) }
  space = Space([variable])
  for bits in 0..(1 << 12) {
    var condition = "false"
    for at, number in numbers {
      if ((bits >> at) & 1) == 1 { condition.add(" or n == {number}") }
    }

    contract = Contract(space, condition, "true")
    text = contract.assumption()
    expect list_with_a_long_run(text, [column]) == none
    expect Contract(space, text, "true") == contract
  }
}
