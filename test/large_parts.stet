// Builds a chain from copies of one stage, each of which has only its own two variables. The
// argument is the number of variables in the joint space, which have ten values each. The default,
// which is 8, reaches the limit on cases.

import contracts { Contract, Space, Variable, compose, merge, missing_part }
import ./checks { check }

fn digits(names: [Str]) -> Space { Space(names.map(name => Variable.range(name, 0, 9))) }

fn main() {
  count = match Env.args() {
    [argument] => argument.to_int() else panic("expected a number of variables")
    else => 8
  }

  last = "v{count - 1}"
  stage = Contract(digits(["y", "x"]), "2 <= x <= 7", "3 <= y <= 6")
  stages = List.filled_by(count - 1, at => stage.renamed([("x", "v{at}"), ("y", "v{at + 1}")]))
  system = Contract(digits(["v0", last]), "3 <= v0 <= 6", "2 <= {last} <= 7")

  chain = compose(stages)
  check("the chain meets the system's contract", chain.can_replace(system))
  check("merging keeps a viewpoint", merge(stages).can_replace(stages[0]))

  inner = List.filled_by(count - 2, at => "v{at + 1}")
  summary = chain.hiding(inner.map(name => name[..]))
  check(
    "the summary is one stage",
    summary == Contract(system.space, "2 <= v0 <= 7", "3 <= {last} <= 6"),
  )
  check("the chain can replace its summary", chain.can_replace(summary))
  check(
    "renaming back changes nothing",
    chain.renamed([("v0", "w")]).renamed([("w", "v0")]) == chain,
  )

  var others = copy stages
  _ = others.remove(1)
  missing = missing_part(system, others)
  check("the second stage completes the system", stages[1].can_replace(missing))
}
