// Prints wires between two 12-bit values, through the built program.

import clock
import contracts { Contract, Space, Variable }

// Returns a contract's text, and how long it took to print.
fn printed(variables: [Variable], promise: Str) -> (Text, Duration) {
  contract = Contract(Space(variables), "true", promise)
  start = Clock.monotonic()
  text = "{contract}"
  (text, clock.since(start))
}

data TooSlowOrLong { promise: Text, time: Duration, bytes: Int }

fn main() {
  pair = [Variable.range("x", 0, 4095), Variable.range("y", 0, 4095)]
  for promise in ["x == y", "x != y", "y == x + 1"] {
    (text, time) = printed(pair, promise)
    if time >= 10s or text.size >= 130_000 {
      fail TooSlowOrLong { promise, time, bytes: text.size }
    }
  }
}
