// Shortens refusals at the limit on cases. Nearly all of those come from one variable, since a
// variable is only left out once each of its values has been tried.

import contracts { Contract, Space, Variable }

fn check(candidate: Contract, original: Contract, expected: Str) {
  refusal = candidate.why_not_replace(original) else panic("it was accepted")
  if "{refusal}" != "it assumes more: only the original covers {expected}" { panic("{refusal}") }
}

fn main() {
  (on, x) = (Variable.flag("on"), Variable.range("x", 1, 50_000_000))
  space = Space([on, x])
  original = Contract(space, "true", "true")
  check(Contract(space, "on", "true"), original, "on = false")
  check(Contract(space, "on or x == 50000000", "true"), original, "on = false, x = 1")

  // The same goes for parts that each have one of the variables.
  switch = Contract(Space([on]), "on", "true")
  check(switch, Contract(Space([x]), "true", "true"), "on = false")
  check(switch, Contract(Space([x]), "x < 50000000", "true"), "on = false, x = 1")
}
