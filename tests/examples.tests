// Worked examples, which use the package as its callers do.

import contracts { Contract, InvalidCondition, Space, Value, Variable }
import ./helpers { in_circuit }

test "a bad condition is named in the failure" {
  expect in_circuit("true", "rial == 5") fails InvalidCondition {
    condition: "rial == 5",
    column: 1,
    ..,
  }
}

test "a name may begin with a keyword, or differ from one in its capitals" {
  name = each("android", "order", "not_a", "implies2", "inlet", "trueish", "false_", "Not", "TRUE")
  flags = Space([Variable.flag("a"), Variable.flag(name)])
  words = Space([Variable.flag("a"), Variable.words("w", ["off", name])])
  for (space, condition, values) in [
    (flags, name, [Value.flag(false), :flag(true)]),
    (words, "{name} == w", [Value.word("off"), :word(name)]),
  ] {
    named = Contract(space, "true", "{condition} or a and {condition}")
    verdicts = values.map(
      value => named.verdict(space.case_of([:flag(true), value]) else panic("no such case"))
    )
    expect verdicts == [:broken, :kept]
  }
}
