// Whether one contract can replace another. What a refusal says is in refusals.tests.

import random
import ./drawn_parts { draw_part, joint_space }
import ./helpers { circuit_regulator, in_circuit }

test "a replacement may assume less and promise more" {
  expect circuit_regulator().can_replace(circuit_regulator())
  expect in_circuit("supply >= 7", "rail == 5 and steady").can_replace(circuit_regulator())

  // It needn't make the promise where the original didn't.
  expect in_circuit("true", "supply > 8 implies rail == 5").can_replace(circuit_regulator())
}

test "a contract that assumes the impossible replaces nothing real" {
  expect not in_circuit("false", "false").can_replace(circuit_regulator())
  expect circuit_regulator().can_replace(in_circuit("false", "false"))
}

test "a replacement is judged as it would be in the joint space" (seed: u64) {
  var rng = random.new(seed)
  candidate = draw_part(edit rng)
  original = draw_part(edit rng)
  space = joint_space([candidate, original])
  refusal = candidate.written_in(space).why_not_replace(original.written_in(space))
  expect candidate.alone().why_not_replace(original.alone()) == refusal
  expect candidate.alone().can_replace(original.alone()) == (refusal is none)
}
