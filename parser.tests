import ./spaces { Value, Variable }

fn plant() -> Space {
  Space([
    Variable.flag("a"),
    Variable.flag("b"),
    Variable.flag("note"),
    Variable.words("mode", ["idle", "run", "stop"]),
    Variable.words("next", ["stop", "run", "park"]),
    Variable.range("x", -2, 3),
    Variable.numbers("y", [5, -1, 2]),
  ])
}

// One case of the plant, as plain values.
data Row { a: Bool, b: Bool, note: Bool, mode: Text, next: Text, x: Int, y: Int }

fn row_of(values: [Value]) -> Row {
  [:flag(a), :flag(b), :flag(note), :word(mode), :word(next), :number(x), :number(y)] =
    values else panic("not the plant")
  Row { a, b, note, mode, next, x, y }
}

// Says whether a condition agrees with the same one in Stet, in every case.
fn means(text: Str, expected: fn(Row) -> Bool) -> Bool {
  space = plant()
  condition = parse(space, text)
  for case in 0..space.case_count {
    if condition.holds(space.axes, case) != expected(row_of(space.case_at(case).values())) {
      return false
    }
  }

  true
}

// Returns the column and the problem of a condition that's refused.
fn mistake_in(text: Str) -> Text {
  space = plant()
  _ = parse(space, text) catch e { return "{e.column}: {e.problem}" }
  "accepted"
}

test "logic binds from not, the tightest, to implies" {
  expect means("true", _ => true) and means("false", _ => false)
  expect means("not a and b", r => (not r.a) and r.b)
  expect means("a or b and note", r => r.a or (r.b and r.note))
  expect means("(a or b) and note", r => (r.a or r.b) and r.note)
  expect means("a or b implies note", r => not (r.a or r.b) or r.note)
  expect means("a implies b implies note", r => not r.a or (not r.b or r.note))
  expect means("not not a", r => r.a) and means("not not not a", r => not r.a)
  expect means("not mode == run", r => r.mode != "run")
  expect means(" a\n  and\tb ", r => r.a and r.b)
}

test "words are compared by their spelling, and not by their place in a list" {
  expect means("mode == run", r => r.mode == "run")
  expect means("stop != mode", r => r.mode != "stop")
  expect means("mode == next", r => r.mode == r.next)
  expect means("mode in [idle, next]", r => r.mode == "idle" or r.mode == r.next)
  expect means("mode in []", _ => false)
}

test "two variables can be compared only if they have a word in common" {
  mode = Variable.words("mode", ["idle", "run"])
  expect parse(Space([mode, Variable.words("next", ["park", "run"])]), "mode == next") succeeds
  expect parse(
    Space([mode, Variable.words("next", ["park", "stop"])]),
    "mode == next",
  ) fails InvalidCondition { problem: "the two sides have no word in common", .. }
}

test "conditions can be compared" {
  expect means("a == (mode == run)", r => r.a == (r.mode == "run"))
  expect means("a != b", r => r.a != r.b)
  expect means("a == false", r => not r.a)
}

test "numbers are compared by their values" {
  expect means("x == y", r => r.x == r.y) and means("x != y", r => r.x != r.y)
  expect means("x < y", r => r.x < r.y) and means("x <= y", r => r.x <= r.y)
  expect means("x > y", r => r.x > r.y) and means("x>=y", r => r.x >= r.y)
  expect means("-1 <= x < y", r => -1 <= r.x < r.y)
  expect means("x in [-2, y + 1, 99]", r => r.x == -2 or r.x == r.y + 1)
}

test "every link of a chain counts" {
  expect means("0 <= x <= y <= 3", r => 0 <= r.x and r.x <= r.y and r.y <= 3)
  expect means(
    "-2 < x != 0 < y != x + 1 < 4",
    r => r.x > -2 and r.x != 0 and r.y > 0 and r.y != r.x + 1 and r.x < 3,
  )
  expect means("mode == next != run", r => r.mode == "stop" and r.next == "stop")
}

test "arithmetic binds as it does at school" {
  expect means("y - x - 1 == 2", r => r.y - r.x - 1 == 2)
  expect means("y - (x - 1) == 2", r => r.y - r.x + 1 == 2)
  expect means("1 + x * y * 2 > 4", r => 1 + r.x * r.y * 2 > 4)
  expect means("(1 + x) * -y > 0", r => (1 + r.x) * -r.y > 0)
  expect means("-x + y == 3 and a", r => r.y - r.x == 3 and r.a)
}

test "arithmetic is exact beyond 64 bits, and refused where it could overflow" {
  space = Space([Variable.numbers("n", [Int.min_value(), 1, Int.max_value()])])
  condition = parse(space, "n * n > 9223372036854775807 and n - 1 < -9223372036854775808")
  expect [0, 1, 2].map(case => condition.holds(space.axes, Size(case))) == [true, false, false]
  for text in ["n * n * n > 0", "n * n * n * 0 > 0", "n * n + n * n > 0", "-(n * n) * 4 in [0]"] {
    expect parse(space, text) fails InvalidCondition { problem: "this could overflow 128 bits", .. }
  }
}

test "either side of any comparison is refused if it could overflow" {
  space = Space([Variable.range("n", Int.min_value(), Int.min_value() + 1)])
  (text, column) = each(
    ("n * n * n < 0", 1),
    ("0 < n * n * n", 5),
    ("0 != n * n * n", 6),
    ("0 < n * n * n < 1", 5),
    ("0 < 1 < n * n * n", 9),
    ("n in [0, n * n * n]", 10),
    ("true or not (0 == 1 + -(n * n * n))", 19),
  )

  expect parse(space, text) fails InvalidCondition {
    condition: text,
    problem: "this could overflow 128 bits",
    line: 1,
    column,
  }
}

test "the left side of an empty list is refused if it could overflow" {
  expect mistake_in("x * 18446744073709551615 * 18446744073709551615 in []")
    == "1: this could overflow 128 bits"
  expect means("x * 18446744073709551615 in []", _ => false)
}

test "overflow is refused in any place of a chain or a list, however short" {
  count = each(1..=4)
  place = each(0..count)
  operands = List<Text>.filled_by(count, at => {
    if at == place { "x * 18446744073709551615 * 18446744073709551615" } else { "y" }
  })

  comparison = each("0 <= {operands.join(" != ")}", "{operands[0]} in [{operands[1..].join(", ")}]")
  text = each("", "false and ", "true or ", "not ") + comparison
  expect mistake_in(text).ends_with(": this could overflow 128 bits")
  expect mistake_in(text.replace(" * 18446744073709551615", "")) == "accepted"
}

test "a variable's largest magnitude counts, whatever its sign or its place" {
  // The cube of this is the largest that fits in an i128.
  most = 5_541_191_377_756
  excess = each(0, 1)
  n = most + excess
  variable = each(
    Variable.range("n", n - 2, n),
    Variable.range("n", -n, 2 - n),
    Variable.numbers("n", [1, n, -2]),
    Variable.numbers("n", [1, -n, 2]),
    Variable.numbers("n", [-n, 1, 2]),
    Variable.numbers("n", [1, 2, n]),
  )

  space = Space([Variable.flag("a"), variable])
  if excess == 1 {
    expect parse(space, "n * n * n != 0") fails InvalidCondition {
      problem: "this could overflow 128 bits",
      ..,
    }
  } else {
    condition = parse(space, "n * n * n != 0")
    for case in 0..space.case_count { expect condition.holds(space.axes, case) }
  }
}

test "the largest sum that fits is accepted, and one more is refused" {
  // This is 2^63 * (2^64 - 1) + (2^63 - 1), or 2^127 - 1.
  most = "9223372036854775808 * 18446744073709551615 + 9223372036854775807"
  expect means("-({most}) < x < {most}", _ => true)
  expect mistake_in("x < {most} + 1") == "5: this could overflow 128 bits"

  // Terms count by their magnitudes, even where they would cancel.
  expect mistake_in("x < {most} - 1") == "5: this could overflow 128 bits"
}

type Token =
  | flag
  | number
  | word
  | minus
  | times
  | less
  | equal
  | is_in
  | both
  | negate
  | open
  | close
  | list

test "any run of tokens is refused or can be worked out" (tokens: List<Token>) {
  spellings = ["a", "x", "mode", "-", "*", "<", "==", "in", "and", "not", "(", ")", "[y, 1]"]
  space = plant()
  condition = parse(space, tokens.map(token => spellings[Int(token)]).join(" ")) catch _ { return }
  _ = condition.holds(space.axes, 0)
}

test "a mistake is refused, with its place" {
  expect mistake_in("") == "1: expected a variable or a value"
  expect mistake_in("a and") == "6: expected a variable or a value"
  expect mistake_in("mode == rnu") == "9: 'rnu' isn't a variable or a value"
  expect mistake_in("mode == park") == "9: the two sides have no word in common"
  expect mistake_in("mode == a") == "9: the two sides are different kinds of value"
  expect mistake_in("a and mode") == "7: expected a condition"
  expect mistake_in(" mode") == "2: expected a condition"
  expect mistake_in("mode = run") == "6: expected an operator or the end"
  expect mistake_in("(a or b") == "8: expected ')'"
  expect mistake_in("mode in [idle run]") == "15: expected ',' or ']'"
  expect mistake_in("a in [b]") == "1: a condition can't come before 'in'"
  expect mistake_in("a == b == a") == "6: comparisons of conditions don't chain"
  expect mistake_in("mode < run") == "1: expected a number"
  expect mistake_in("x == run") == "6: expected a number"
  expect mistake_in("x + a > 0") == "5: expected a number"
  expect mistake_in("x + 1") == "1: expected a condition"
  expect mistake_in("x < 18446744073709551615") == "accepted"
  expect mistake_in("a == b != a") == "6: comparisons of conditions don't chain"
  expect mistake_in("(x < 1) in [a]") == "1: a condition can't come before 'in'"
  expect mistake_in("park == mode") == "9: the two sides have no word in common"
  expect mistake_in("idle == run") == "9: the two sides have no word in common"
  expect mistake_in("mode != park") == "9: the two sides have no word in common"
  expect mistake_in("mode in [idle, run, park]") == "21: the two sides have no word in common"
  expect mistake_in("x in 1") == "6: expected '['"
  expect mistake_in("a <= b") == "1: expected a number"
  expect mistake_in("a andb") == "3: expected an operator or the end"
  expect mistake_in("x < 2x") == "5: '2x' isn't a variable or a value"
  expect mistake_in("x < 18446744073709551616") == "5: this number doesn't fit in 64 bits"
}

test "a mistake's place counts lines, and columns from the start of its line" {
  (text, line, column) = each(
    ("a and\nrnu", 2, 1),
    ("rnu and\na", 1, 1),
    ("a and\n\n  b or rnu\nor b", 3, 8),
    ("a and\r\n  b and\r\n\tx", 3, 2),
    ("x <\n 1 +\n  a", 3, 3),
    ("(a or\n b\n", 3, 1),
    ("a and\n b é", 2, 4),
  )

  expect parse(plant(), text) fails InvalidCondition { condition: text, line, column, .. }
}

type Gap = space | tab | line_feed | carriage_return_and_line_feed

test "a misspelled name is found wherever it's put" (gaps: List<Gap>) {
  var text = "a", line = 1, column = 2
  for gap in gaps {
    text.add([" ", "\t", "\n", "\r\n"][Int(gap)] + "or b")
    if gap is :space | :tab {
      column += 5
    } else {
      line += 1
      column = 5
    }
  }

  text.add(" or rnu\nor b")
  expect parse(plant(), text) fails InvalidCondition { line, column: column + 4, .. }
}

test "a long condition is read, and a deep one is refused" {
  expect means("a" + " and a or a implies a".repeat(2000), _ => true)
  expect means("not ".repeat(100_001) + "a", r => not r.a)
  expect means("(not ".repeat(199) + "a" + ")".repeat(199), r => not r.a)
  expect mistake_in("(".repeat(200) + "a" + ")".repeat(200))
    == "201: the parentheses are nested too deeply"
  expect mistake_in("(".repeat(100_000)) == "201: the parentheses are nested too deeply"
}

test "the deepest conditions are worked out, with every operator at each level" {
  // Where a is true, each level has to work out the next, and is its opposite.
  logic = "(not a or a and not a != ".repeat(199) + "b" + " implies false)".repeat(199)
  space = Space([Variable.flag("a"), Variable.flag("b"), Variable.range("x", 198, 199)])
  expect [1, 3].map(case => parse(space, logic).holds(space.axes, Size(case))) == [true, false]

  arithmetic = "0 == " + "(-1 - 1 * -".repeat(199) + "x" + ")".repeat(199)
  expect [0, 4].map(case => parse(space, arithmetic).holds(space.axes, Size(case))) == [false, true]
}

// Printing what was read shows each of its parts, so the length stands for the memory that it
// takes, and for the work in each case.
fn size_when_read(space: Space, text: Str) -> Int { "{parse(space, text)}".size }

test "a long sum before a long list isn't copied for each member" {
  [short, long] = [100, 200].map(count => {
    size_when_read(plant(), "x{" + y".repeat(count)} in [0{", 1".repeat(count)}]")
  }) else panic("there are two")

  expect long <= 2 * short
}

test "comparing two variables takes no more if they have more words" {
  [few, many] = [3, 300].map(count => {
    words = List.filled_by(count, at => "w{at}")
    space = Space(["mode", "next"].map(name => Variable { name, domain: :words(words) }))
    size_when_read(space, "mode == next")
  }) else panic("there are two")

  expect many == few
}
