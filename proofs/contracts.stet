// Lemmas for replacing. It doesn't matter which space two contracts are compared in, so long as it
// has their variables, and the tables that are read there have the same faults as the contracts.

part of contracts

internal proof fn refining_is_the_same_in_a_wider_space(
  a: Contract,
  b: Contract,
  space: Space,
  wider: Space,
) {
  require includes(space, a.space), includes(space, b.space), includes(wider, space)
  claim a.refines_in(space, b) == a.refines_in(wider, b)

  joining.projecting_twice(wider, space, a.space)
  joining.projecting_twice(wider, space, b.space)
  joining.projections_are_cases(wider, space)
  joining.projecting_there_and_back(wider, space)
}

proof fn refining_is_the_same_in_any_space(a: Contract, b: Contract, joint: Space) {
  require is_joint(joint, [a.space, b.space])
  claim every space: Space {
    if includes(space, a.space) and includes(space, b.space) {
      a.refines_in(joint, b) == a.refines_in(space, b)
    }
  } by {
    refining_is_the_same_in_a_wider_space(a, b, joint, space)
  }
}

// Two tables have a fault in a case exactly when the contracts that they show do. So the same
// variables can be left out of a refusal.
proof fn tables_show_the_same_faults<T: Table>(
  space: Space,
  candidate: Contract,
  original: Contract,
  ours: T,
  theirs: T,
) {
  require shows(ours, candidate, space), shows(theirs, original, space)
  claim every fault: Fault {
    every case in 0..space.case_count {
      (fault_of(ours.exact(case), theirs.exact(case)) == fault)
        == candidate.has_fault(original, fault, space, case)
    }
  }

  claim every refusal: Refusal {
    every at in 0..space.axes.size {
      if refusal.case.space == space {
        can_leave_out(refusal, at, refusal.left_out, ours, theirs)
          == every case in 0..space.case_count {
            if refusal.case.varies_up_to(at, refusal.left_out, case) {
              candidate.has_fault(original, refusal.fault, space, case)
            }
          }
      }
    }
  }
}
