// Laws about several calls. This file is only here for its proofs, and users can't import it.
//
// The contracts can be from different spaces. A law that takes a `space` holds whatever that is, so
// long as it has all their variables. Each call's own claims say when it succeeds.

part proofs/proved

import ./contracts { Contract, Refusal, compose, merge, missing_part, spaces_of }
import ./joining { can_join, includes, includes_all, projected }
import ./spaces { Case, Space }

// A case's values lead back to that case. So every case is a combination of declared values, and no
// combination is two cases.
pub proof fn values_lead_back_to_their_case(case: Case) {
  claim case.space.case_of(case.values()) == case

  if case.space.case_of(case.values()) is some(found) { spaces.values_identify_a_case(case, found) }
}

// Spaces can always be joined if one of them has all the variables, as when they're equal.
pub proof fn the_widest_space_joins_the_others(widest: Space, given: [Space]) {
  require given.has(widest), includes_all(widest, given)
  claim can_join(given)
}

// Neither the order of the parts nor listing one twice makes a difference.
pub proof fn order_is_ignored(parts: [Contract], reordered: [Contract]) {
  require parts.size > 0, can_join(spaces_of(parts))
  require every part in parts { reordered.has(part) }
  require every part in reordered { parts.has(part) }
  claim compose(parts) == compose(reordered)

  prove every space in spaces_of(parts) { spaces_of(reordered).has(space) }
  prove every space in spaces_of(reordered) { spaces_of(parts).has(space) }

  joining.joint_spaces_are_equal(
    compose(parts).space,
    spaces_of(parts),
    compose(reordered).space,
    spaces_of(reordered),
  )
}

// Composing two subsystems gives the same contract as composing all their parts at once.
pub proof fn grouping_is_ignored(left: [Contract], right: [Contract], all: [Contract]) {
  require left.size > 0, right.size > 0, all == left + right
  require can_join(spaces_of(left)), can_join(spaces_of(right)), can_join(spaces_of(all))
  claim compose([compose(left), compose(right)]) == compose(all)

  a = compose(left)
  b = compose(right)
  joining.groups_can_be_joined(a.space, spaces_of(left), b.space, spaces_of(right))
  grouped = compose([a, b])
  whole = compose(all)
  joining.joining_in_groups(grouped.space, a.space, spaces_of(left), b.space, spaces_of(right))
  joining.joint_spaces_are_equal(grouped.space, spaces_of(all), whole.space, spaces_of(all))

  // The whole's space has every part's variables, so both groups can be read in it.
  joining.joint_space_is_the_least(whole.space, spaces_of(all))
  composing_in(whole.space, left, a)
  composing_in(whole.space, right, b)
}

// An accepted replacement for one part gives a system that can replace the old system.
pub proof fn replacing_a_part_is_safe(
  space: Space,
  before: [Contract],
  after: [Contract],
  at: Size,
  candidate: Contract,
) {
  require includes_all(space, spaces_of(before)), includes(space, candidate.space)
  require at < before.size, after == before.with_item_at(at, candidate)
  require candidate.can_replace(before[at]) succeeds, candidate.can_replace(before[at])
  require compose(before) succeeds, compose(after) succeeds
  require can_join([compose(after).space, compose(before).space])
  claim compose(after).can_replace(compose(before))

  composing_in(space, before, compose(before))
  composing_in(space, after, compose(after))
  prove candidate.refines_in(space, before[at])
  prove compose(after).refines_in(space, compose(before))
}

// Two contracts are equal exactly when each can replace the other. So "the same contract" in the
// laws here is neither more nor less than the same meaning.
pub proof fn equal_means_interchangeable(a: Contract, b: Contract) {
  require a.space == b.space
  claim (a == b) == (a.can_replace(b) and b.can_replace(a))
}

// A candidate meets the merged contract exactly when it meets each viewpoint.
pub proof fn merging_loses_and_adds_nothing(
  space: Space,
  viewpoints: [Contract],
  candidate: Contract,
) {
  require includes_all(space, spaces_of(viewpoints)), includes(space, candidate.space)
  require merge(viewpoints) succeeds, can_join([candidate.space, merge(viewpoints).space])
  claim candidate.can_replace(merge(viewpoints))
    == every viewpoint in viewpoints { candidate.refines_in(space, viewpoint) }

  merged = merge(viewpoints)
  merging_in(space, viewpoints, merged)
  prove candidate.can_replace(merged) == candidate.refines_in(space, merged)
}

// The missing part, composed with the existing ones, meets the system's contract.
pub proof fn missing_part_completes_the_system(
  system: Contract,
  existing: [Contract],
  all: [Contract],
) {
  require can_join([system.space] + spaces_of(existing))
  require all == existing + [missing_part(system, existing)]
  claim compose(all).can_replace(system)

  missing = missing_part(system, existing)
  space = missing.space
  dividing_in(space, system, existing, missing)
  prove spaces_of(all) == spaces_of(existing) + [space]
  whole = compose(all)
  composing_in(space, all, whole)
  the_widest_space_joins_the_others(whole.space, [whole.space, system.space])
  prove whole.refines_in(space, system)
}

// A candidate completes the system exactly when it can replace the missing part. So that asks for
// nothing that isn't needed.
pub proof fn missing_part_is_the_least_demanding(
  space: Space,
  system: Contract,
  existing: [Contract],
  candidate: Contract,
  all: [Contract],
) {
  require all == existing + [candidate],
    includes_all(space, spaces_of(all)),
    includes(space, system.space)
  require compose(all) succeeds, can_join([compose(all).space, system.space])
  require missing_part(system, existing) succeeds
  require can_join([candidate.space, missing_part(system, existing).space])
  claim compose(all).can_replace(system) == candidate.can_replace(missing_part(system, existing))

  whole = compose(all)
  missing = missing_part(system, existing)
  prove spaces_of(all) == spaces_of(existing) + [candidate.space]
  composing_in(space, all, whole)
  dividing_in(space, system, existing, missing)
  prove whole.refines_in(space, system) == candidate.refines_in(space, missing)
}

// A contract says the same whatever the values of the variables that it lacks. This ties the claims
// that use `projected` to the values that a user sees.
pub proof fn only_a_contracts_own_variables_count(contract: Contract, own: Case, wider: Case) {
  require own.space == contract.space, includes(wider.space, contract.space)
  require every axis in contract.space.axes { own.get(axis.name) == wider.get(axis.name) }
  claim contract.verdict(wider) == contract.verdict(own)

  joining.projecting_keeps_values(wider, own)
}

// Both of the contracts that were compared can judge a refusal's case, and they disagree on it.
pub proof fn a_refusal_can_be_put_to_each_contract(
  candidate: Contract,
  original: Contract,
  refusal: Refusal,
) {
  require candidate.why_not_replace(original) == refusal
  claim candidate.verdict(refusal.case) != original.verdict(refusal.case)
}

pub proof fn a_subsystem_can_replace_its_summary(subsystem: Contract, hidden: [Str]) {
  require subsystem.space.declares(hidden)
  claim subsystem.can_replace(subsystem.hiding(hidden))

  summary = subsystem.hiding(hidden)
  joining.listed_variables_are_included(subsystem.space, summary.space)
  joining.projecting_to_itself_changes_nothing(subsystem.space)
  prove subsystem.refines_in(subsystem.space, summary)
}

// A summary loses nothing that could be said with the remaining variables.
pub proof fn a_summary_replaces_what_its_subsystem_does(
  subsystem: Contract,
  hidden: [Str],
  summary: Contract,
  other: Contract,
) {
  require summary == subsystem.hiding(hidden), includes(summary.space, other.space)
  claim summary.can_replace(other) == subsystem.can_replace(other)

  joining.listed_variables_are_included(subsystem.space, summary.space)
  the_widest_space_joins_the_others(subsystem.space, [subsystem.space, other.space])
  joining.projecting_to_itself_changes_nothing(subsystem.space)
  joining.projecting_to_itself_changes_nothing(summary.space)
  joining.projections_are_cases(subsystem.space, summary.space)
  joining.projecting_twice(subsystem.space, summary.space, other.space)
  prove summary.refines_in(summary.space, other) == subsystem.refines_in(subsystem.space, other)
}

pub proof fn renaming_back_changes_nothing(
  contract: Contract,
  pairs: [(Str, Str)],
  back: [(Str, Str)],
) {
  require contract.space.can_rename(pairs), back == pairs.map(pair => (pair.1, pair.0))
  claim contract.renamed(pairs).renamed(back) == contract

  renamed = contract.renamed(pairs)
  spaces.renaming_back_restores_the_variables(contract.space, pairs, renamed.space, back)
  spaces.variables_identify_a_space(renamed.renamed(back).space, contract.space)
}
