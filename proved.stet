// Laws about several calls. This file is only here for its proofs, and users can't import it.

import ./contracts { Contract, all_in, compose, merge, missing_part }
import ./spaces { Case }

// A case's values lead back to that case. So every case is a combination of declared values, and no
// combination is two cases.
pub proof fn values_lead_back_to_their_case(case: Case) {
  claim case.space.case_of(case.values()) == case

  if case.space.case_of(case.values()) is some(found) { spaces.values_identify_a_case(case, found) }
}

// Neither the order of the parts nor listing one twice makes a difference.
pub proof fn order_is_ignored(parts: [Contract], reordered: [Contract]) {
  require parts.size > 0, all_in(parts[0].space, parts)
  require every part in parts { reordered.has(part) }
  require every part in reordered { parts.has(part) }
  claim compose(parts) == compose(reordered)
}

// Composing two subsystems gives the same contract as composing all their parts at once.
pub proof fn grouping_is_ignored(left: [Contract], right: [Contract], all: [Contract]) {
  require left.size > 0, right.size > 0, all == left + right, all_in(all[0].space, all)
  claim compose([compose(left), compose(right)]) == compose(all)
}

// An accepted replacement for one part gives a system that can replace the old system.
pub proof fn replacing_a_part_is_safe(
  before: [Contract],
  after: [Contract],
  at: Size,
  candidate: Contract,
) {
  require at < before.size, all_in(candidate.space, before)
  require candidate.can_replace(before[at]), after == before.with_item_at(at, candidate)
  claim compose(after).can_replace(compose(before))
}

// Two contracts are equal exactly when each can replace the other. So "the same contract" in the
// laws here is neither more nor less than the same meaning.
pub proof fn equal_means_interchangeable(a: Contract, b: Contract) {
  require a.space == b.space
  claim (a == b) == (a.can_replace(b) and b.can_replace(a))
}

// A candidate meets the merged contract exactly when it meets each viewpoint.
pub proof fn merging_loses_and_adds_nothing(viewpoints: [Contract], candidate: Contract) {
  require viewpoints.size > 0, all_in(candidate.space, viewpoints)
  claim candidate.can_replace(merge(viewpoints))
    == every viewpoint in viewpoints { candidate.refines(viewpoint) }
}

// The missing part, composed with the existing ones, meets the system's contract.
pub proof fn missing_part_completes_the_system(
  system: Contract,
  existing: [Contract],
  all: [Contract],
) {
  require all_in(system.space, existing), all == existing + [missing_part(system, existing)]
  claim compose(all).can_replace(system)
}

// A candidate completes the system exactly when it can replace the missing part. So that asks for
// nothing that isn't needed.
pub proof fn missing_part_is_the_least_demanding(
  system: Contract,
  existing: [Contract],
  candidate: Contract,
  all: [Contract],
) {
  require all == existing + [candidate], all_in(system.space, all)
  claim compose(all).can_replace(system) == candidate.can_replace(missing_part(system, existing))
}
