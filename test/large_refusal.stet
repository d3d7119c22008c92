// Shortens refusals at the limit on cases. Variables are only left out once each combination of
// their values has been tried, so these have one wide variable, or many narrow ones.

import contracts { Contract, Space, Variable }

fn check_assumes_more(candidate: Contract, original: Contract, expected: Str) {
  refusal = candidate.why_not_replace(original) else panic("it was accepted")
  if "{refusal}" != "it assumes more: only the original covers {expected}" { panic("{refusal}") }
}

fn main() {
  (on, x) = (Variable.flag("on"), Variable.range("x", 1, 50_000_000))
  space = Space([on, x])
  original = Contract(space, "true", "true")
  check_assumes_more(Contract(space, "on", "true"), original, "on = false")
  check_assumes_more(Contract(space, "on or x == 50000000", "true"), original, "on = false, x = 1")

  // The same goes for parts that each have one of the variables.
  switch = Contract(Space([on]), "on", "true")
  check_assumes_more(switch, Contract(Space([x]), "true", "true"), "on = false")
  check_assumes_more(switch, Contract(Space([x]), "x < 50000000", "true"), "on = false, x = 1")

  // Of 26 flags, three are newly assumed, and only the last of those is listed.
  flags = List.filled_by(26, at => Variable.flag("f{at.zero_pad(2)}"))
  early = Contract(Space(flags[..13]), "f00 and f01 and f12", "true")
  check_assumes_more(
    early,
    Contract(Space(flags[13..]), "f13 and f20 and f25", "true"),
    "f12 = false, f13 = true, f20 = true, f25 = true",
  )
}
