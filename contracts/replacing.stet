// Whether one contract can replace another, and the refusal that says why it can't.

part of contracts

// Says whether this contract assumes no more than the original, and promises no less.
pub fn Contract.can_replace(self, original: Contract) -> Bool fails DifferentSpaces {
  claim never panics
  claim succeeds == can_join([@space, original.space])
  claim if @space == original.space { succeeds and result == @refines(original) }
  claim if succeeds {
    every space: Space {
      if includes(space, @space) and includes(space, original.space) {
        result == @refines_in(space, original)
      }
    }
  }

  compare(self, original, needs_reason: false) is :accepted
}

// How a candidate falls short of the contract that it's meant to replace.
pub type Fault =
  | assumes_more   // The original's assumption holds in the case, and the candidate's doesn't.
  | promises_less  // The original forbids the case, and the candidate allows it.

// The case is whole, and `left_out` names those of its variables that the text doesn't list.
pub data Refusal { fault: Fault, case: Case, left_out: List<Text> = [] }

Refusal is Shown {
  fn text(self) -> Text {
    values = @case.text_without(@left_out)
    match @fault {
      :assumes_more => "it assumes more: only the original covers {values}"
      :promises_less => "it promises less: only the original rules out {values}"
    }
  }
}

// Says whether this contract has this fault in a case, and not the other one.
pub spec fn Contract.has_fault(
  self,
  original: Contract,
  fault: Fault,
  space: Space,
  case: Int,
) -> Bool {
  match fault {
    :assumes_more => original.assumes_in(space, case) and not @assumes_in(space, case)
    :promises_less =>
      original.forbids_in(space, case) and not @forbids_in(space, case) and @assumes_in(space, case)
  }
}

// Returns a case of the joint space that shows why this contract can't replace the original, or
// none if it can. Every case with the values in the refusal's text has the same fault.
pub fn Contract.why_not_replace(self, original: Contract) -> Refusal? fails DifferentSpaces {
  claim never panics
  claim succeeds == can_join([@space, original.space])
  claim if succeeds {
    every space: Space {
      if includes(space, @space) and includes(space, original.space) {
        (result is none) == @refines_in(space, original)
      }
    }
  }

  claim if succeeds and result is some(refusal) {
    is_joint(refusal.case.space, [@space, original.space])
      and @has_fault(original, refusal.fault, refusal.case.space, refusal.case.number)
  }

  // It's the first faulty case.
  claim if succeeds and result is some(refusal) {
    space = refusal.case.space
    every case in 0..refusal.case.number {
      (if original.assumes_in(space, case) { @assumes_in(space, case) })
        and (if original.forbids_in(space, case) { @forbids_in(space, case) })
    }
  }

  // The text is true: every case that has the values that it lists has the fault.
  claim if succeeds and result is some(refusal) {
    space = refusal.case.space
    every case in 0..space.case_count {
      is_listed = every axis in space.axes {
        refusal.left_out.has(axis.name) or axis.value_in(case) == axis.value_in(refusal.case.number)
      }

      if is_listed { @has_fault(original, refusal.fault, space, case) }
    }
  }

  // A variable is left out exactly when the fault stays, whatever it and the earlier ones that are
  // left out are changed to. But none is if every case has the fault.
  claim if succeeds and result is some(refusal) {
    space = refusal.case.space
    would_one_stay = any case in 0..space.case_count {
      not @has_fault(original, refusal.fault, space, case)
    }

    every at, axis in space.axes {
      refusal.left_out.has(axis.name)
        == (would_one_stay and every case in 0..space.case_count {
          if refusal.case.varies_up_to(at, refusal.left_out, case) {
            @has_fault(original, refusal.fault, space, case)
          }
        })
    }
  }

  :refused(refusal) = compare(self, original, needs_reason: true) else return none
  refusal
}

// A refusal is only built if it's asked for, since shortening it may try every case again.
type Outcome = accepted | refused(Refusal?)

// Reads two contracts directly if they're in one space, or else through views of their joint space.
fn compare(candidate: Contract, original: Contract, needs_reason: Bool) -> Outcome
    fails DifferentSpaces {
  proof joining.projecting_to_itself_changes_nothing(candidate.space)
  if candidate.space == original.space {
    proof refining_is_the_same_in_any_space(candidate, original, candidate.space)
    proof tables_show_the_same_faults(candidate.space, candidate, original, candidate, original)
    return compare_tables(candidate.space, candidate, original, needs_reason)
  }

  space = joining.union([candidate.space, original.space])
  proof refining_is_the_same_in_any_space(candidate, original, space)
  (ours, theirs) = (candidate.view_from(space), original.view_from(space))
  proof tables_show_the_same_faults(space, candidate, original, ours, theirs)
  compare_tables(space, ours, theirs, needs_reason)
}

fn compare_tables<T: Table>(
  space: Space,
  candidate: T,
  original: T,
  needs_reason: Bool,
) -> Outcome {
  proved require fills(candidate, space), fills(original, space)

  (case, fault) = first_fault(space, candidate, original) else return :accepted
  if not needs_reason { return :refused(none) }
  :refused(shortened(Refusal { fault, case: space.case_at(case) }, candidate, original))
}

// Returns the number of the first case that has a fault, and that fault.
fn first_fault<T: Table>(space: Space, candidate: T, original: T) -> (Size, Fault)? {
  proved require fills(candidate, space), fills(original, space)
  claim never panics
  claim if result is some((case, fault)) {
    case < space.case_count and fault_of(candidate.exact(case), original.exact(case)) == fault
  }

  claim every case in 0..(result?.0 else space.case_count) {
    fault_of(candidate.exact(case), original.exact(case)) is none
  }

  for case in 0..space.case_count {
    if fault_of(candidate.at(case), original.at(case)) is some(fault) { return (case, fault) }
  }

  none
}

table fault_of(candidate: Verdict, original: Verdict) -> Fault? {
  :not_assumed | :kept or :broken => :assumes_more
  :kept        | :broken          => :promises_less
  _            | _                => none
}
