// What each call's claims say in the joint space is also true in any wider one. So calls with
// different joint spaces can be compared case by case.

part of proved

proof fn reading_through(space: Space, joint: Space, given: [Contract]) {
  require includes_all(joint, spaces_of(given))
  claim every case in 0..space.case_count { 0 <= projected(space, joint, case) < joint.case_count }

  claim every contract in given {
    every case in 0..space.case_count {
      contract.assumes_in(space, case) == contract.assumes_in(joint, projected(space, joint, case))
        and contract.forbids_in(space, case)
          == contract.forbids_in(joint, projected(space, joint, case))
    }
  } by {
    joining.projecting_twice(space, joint, contract.space)
  }

  joining.projections_are_cases(space, joint)
}

proof fn composing_in(space: Space, parts: [Contract], whole: Contract) {
  require includes_all(space, spaces_of(parts)), whole == compose(parts)
  claim includes(space, whole.space)
  claim every case in 0..space.case_count {
    is_forbidden = any part in parts { part.forbids_in(space, case) }
    is_assumed = every part in parts { part.assumes_in(space, case) }
    whole.forbids_in(space, case) == is_forbidden
      and whole.assumes_in(space, case) == (is_assumed or is_forbidden)
  }

  reading_through(space, whole.space, parts)
}

proof fn merging_in(space: Space, viewpoints: [Contract], merged: Contract) {
  require includes_all(space, spaces_of(viewpoints)), merged == merge(viewpoints)
  claim includes(space, merged.space)
  claim every case in 0..space.case_count {
    is_forbidden = any viewpoint in viewpoints { viewpoint.forbids_in(space, case) }
    is_assumed = any viewpoint in viewpoints { viewpoint.assumes_in(space, case) }
    merged.forbids_in(space, case) == is_forbidden and merged.assumes_in(space, case) == is_assumed
  }

  reading_through(space, merged.space, viewpoints)
}

proof fn dividing_in(space: Space, system: Contract, existing: [Contract], missing: Contract) {
  require includes(space, system.space), includes_all(space, spaces_of(existing))
  require missing == missing_part(system, existing)
  claim includes(space, missing.space)
  claim every case in 0..space.case_count {
    is_needed = system.assumes_in(space, case)
      and every part in existing { not part.forbids_in(space, case) }
    lets_a_part_down = any part in existing { not part.assumes_in(space, case) }
    missing.assumes_in(space, case) == is_needed
      and missing.forbids_in(space, case)
        == (is_needed and (system.forbids_in(space, case) or lets_a_part_down))
  }

  reading_through(space, missing.space, existing)
  joining.projecting_twice(space, missing.space, system.space)
}
