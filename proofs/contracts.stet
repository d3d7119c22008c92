// Why it doesn't matter which space contracts are compared in, so long as it has their variables.

part of contracts

internal proof fn refining_is_the_same_in_a_wider_space(
  a: Contract,
  b: Contract,
  space: Space,
  wider: Space,
) {
  require includes(space, a.space), includes(space, b.space), includes(wider, space)
  claim a.refines_in(space, b) == a.refines_in(wider, b)

  joining.projecting_twice(wider, space, a.space)
  joining.projecting_twice(wider, space, b.space)
  joining.projections_are_cases(wider, space)
  joining.projecting_there_and_back(wider, space)
  prove every case in 0..wider.case_count {
    inner = projected(wider, space, case)
    a.assumes_in(wider, case) == a.assumes_in(space, inner)
      and a.forbids_in(wider, case) == a.forbids_in(space, inner)
      and b.assumes_in(wider, case) == b.assumes_in(space, inner)
      and b.forbids_in(wider, case) == b.forbids_in(space, inner)
  }

  prove every case in 0..space.case_count {
    outer = projected(space, wider, case)
    a.assumes_in(wider, outer) == a.assumes_in(space, case)
      and a.forbids_in(wider, outer) == a.forbids_in(space, case)
      and b.assumes_in(wider, outer) == b.assumes_in(space, case)
      and b.forbids_in(wider, outer) == b.forbids_in(space, case)
  }
}

proof fn refining_is_the_same_in_any_space(a: Contract, b: Contract, joint: Space) {
  require is_joint(joint, [a.space, b.space])
  claim every space: Space {
    if includes(space, a.space) and includes(space, b.space) {
      a.refines_in(joint, b) == a.refines_in(space, b)
    }
  } by {
    joining.joint_space_is_the_least(joint, [a.space, b.space])
    prove joining.includes_all(space, [a.space, b.space])
    refining_is_the_same_in_a_wider_space(a, b, joint, space)
  }
}
