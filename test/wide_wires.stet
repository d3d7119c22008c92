// Prints wires between two wide values, through the built program. Each space has 2^24 cases.

import clock
import contracts { Contract, Space, Variable }
import random { Rng }

// Returns a contract's text, and how long it took to print.
fn printed(variables: [Variable], promise: Str) -> (Text, Duration) {
  contract = Contract(Space(variables), "true", promise)
  start = Clock.monotonic()
  text = "{contract}"
  (text, clock.since(start))
}

fn draw_wide(edit rng: Rng, name: Str) -> Variable {
  if rng.chance(0.7) { return Variable.range(name, 0, 2047) }
  var numbers = List<Int>.filled_by(2048, at => at)
  rng.shuffle(edit numbers)
  Variable.numbers(name, numbers)
}

// What a third variable does to a wire.
type Third = shifts | enables | is_unused

// The wire may be reversed or offset, and its variables may be in any order.
fn draw_wire(edit rng: Rng, third: Third) -> (List<Variable>, Text) {
  var variables: List<Variable> = [
    draw_wide(edit rng, "x"),
    draw_wide(edit rng, "y"),
    Variable.range("mode", 0, 3),
  ]
  rng.shuffle(edit variables)
  source = if rng.chance(0.5) { "x" } else { "2047 - x" }
  wire = "y {if rng.chance(0.5) { "==" } else { "!=" }} {source} + {rng.below(9)}"
  promise = match third {
    :shifts => "{wire} + mode"
    :enables => "mode >= 1 implies {wire}"
    :is_unused => wire
  }

  (variables, promise)
}

data TooSlowOrLong { promise: Text, time: Duration, bytes: Int }

fn main() {
  pair = [Variable.range("x", 0, 4095), Variable.range("y", 0, 4095)]
  for promise in ["x == y", "x != y", "y == x + 1"] {
    (text, time) = printed(pair, promise)
    if time >= 10s or text.size >= 130_000 {
      fail TooSlowOrLong { promise, time, bytes: text.size }
    }
  }

  // No wire should take much longer than this, which has as many cases.
  (_, usual) = printed(pair, "x <= y")
  var rng = random.new(1)
  for third in Third.all.flat_map(each => [each, each]) {
    (variables, promise) = draw_wire(edit rng, third)
    (text, time) = printed(variables, promise)
    if time > usual * 3 { fail TooSlowOrLong { promise, time, bytes: text.size } }
  }
}
