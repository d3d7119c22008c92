// Why it doesn't matter which space contracts are compared in, so long as it has their variables.

part of contracts

internal proof fn refining_is_the_same_in_a_wider_space(
  a: Contract,
  b: Contract,
  space: Space,
  wider: Space,
) {
  require includes(space, a.space), includes(space, b.space), includes(wider, space)
  claim a.refines_in(space, b) == a.refines_in(wider, b)

  joining.projecting_twice(wider, space, a.space)
  joining.projecting_twice(wider, space, b.space)
  joining.projections_are_cases(wider, space)
  joining.projecting_there_and_back(wider, space)
}

proof fn refining_is_the_same_in_any_space(a: Contract, b: Contract, joint: Space) {
  require is_joint(joint, [a.space, b.space])
  claim every space: Space {
    if includes(space, a.space) and includes(space, b.space) {
      a.refines_in(joint, b) == a.refines_in(space, b)
    }
  } by {
    refining_is_the_same_in_a_wider_space(a, b, joint, space)
  }
}

// Two tables have a fault in a case exactly when the contracts that they show do.
proof fn tables_show_the_same_faults<T: Table>(
  refusal: Refusal,
  candidate: Contract,
  original: Contract,
  ours: T,
  theirs: T,
) {
  require shows(ours, candidate, refusal.case.space), shows(theirs, original, refusal.case.space)
  claim every case in 0..refusal.case.space.case_count {
    is_faulty(refusal, case, ours, theirs)
      == candidate.has_fault(original, refusal.fault, refusal.case.space, case)
  }
}
