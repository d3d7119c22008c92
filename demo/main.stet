// Designs the power stage of a clock board. The board's contract and its oscillator's are known, so
// the package works out what the regulator must do, and then judges three that are on offer.

import contracts { Contract, Space, Variable, compose, merge, missing_part }

fn main() {
  space = Space([
    Variable.range("supply", 0, 15),
    Variable.range("rail", 0, 7),
    Variable.words("clock", ["stopped", "drifting", "steady"]),
  ])

  board = Contract(space, assume: "9 <= supply <= 12", promise: "clock == steady")
  oscillator = Contract(space, assume: "4 <= rail <= 5", promise: "clock == steady")

  // The regulator isn't wired to the clock, so its contract mustn't mention that.
  function = missing_part(board, [oscillator]).limited_to(["supply", "rail"])
  Console.print("What's missing:   {function}")

  safety = Contract(space, assume: "true", promise: "rail <= 6")
  wanted = merge([function, safety])
  Console.print("With safety too:  {wanted}")
  if wanted.impossible_case(outputs: ["rail"]) is some(case) {
    Console.print("No regulator can do that, as at {case}")
    return
  }

  offers = [
    ("A", Contract(space, "supply <= 14", "4 <= rail <= 5")),
    ("B", Contract(space, "true", "3 <= rail <= 5")),
    ("C", Contract(space, "true", "rail <= 5 and (supply >= 7 implies rail == 5)")),
  ]

  for (name, offer) in offers {
    if offer.why_not_replace(wanted) is some(refusal) {
      Console.print("{name} is refused, since {refusal}")
    } else {
      works = compose([offer, copy oscillator]).can_replace(board)
      Console.print("{name} is accepted. The board meets its contract: {works}")
    }
  }
}
