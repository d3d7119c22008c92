// Runs every operation on a chain of stages, each of which depends on the one before. The argument
// is the number of variables, which have ten values each. With 8, it reaches the default limit on
// cases, and takes about a minute.

import contracts { Contract, Space, Variable, compose, merge, missing_part }
import ./checks { check }

fn main() {
  count = match Env.args() {
    [argument] => argument.to_int() else panic("expected a number of variables")
    else => 7
  }

  space = Space(List.filled_by(count, at => Variable.range("v{at}", 0, 9)))
  stages =
    List.filled_by(count - 1, at => Contract(space, "2 <= v{at} <= 7", "3 <= v{at + 1} <= 6"))
  system = Contract(space, "3 <= v0 <= 6", "2 <= v{count - 1} <= 7")

  chain = compose(stages)
  check("the chain meets the system's contract", chain.can_replace(system))
  check("the order makes no difference", chain == compose(stages.reversed()))
  check("the wording reads back", Contract(space, chain.assumption(), chain.promise()) == chain)
  check("merging keeps a viewpoint", merge(stages).can_replace(stages[0]))

  var others = copy stages
  _ = others.remove(1)
  missing = missing_part(system, others).limited_to(["v1", "v2"])
  check("the second stage is found", "{missing}" == "assume 3 <= v1 <= 6; promise 2 <= v2 <= 7")
  check("it can be built", missing.impossible_case(["v2"]) is none)
}
