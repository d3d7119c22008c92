// Chooses the variables that a refusal's text leaves out.

part of contracts

// Leaves out each variable in turn that can vary together with those before it that were left out,
// and still give the same fault. If that's all of them, it leaves out none.
fn shortened<T: Table>(refusal: Refusal, candidate: T, original: T) -> Refusal {
  spec space = refusal.case.space

  proved require fills(candidate, space), fills(original, space)
  proved require is_faulty(refusal, refusal.case.number, candidate, original)
  claim never panics
  claim result.fault == refusal.fault and result.case == refusal.case
  claim is_always_faulty(refusal, result.left_out, candidate, original)
  claim every at, axis in space.axes {
    result.left_out.has(axis.name)
      == (can_leave_out(refusal, at, result.left_out, candidate, original)
        and any case in 0..space.case_count { not is_faulty(refusal, case, candidate, original) })
  }

  axes = refusal.case.space.axes
  var left_out = List<Text>()
  proof spaces.varying_nothing_keeps_the_case(refusal.case)
  for at, axis in axes {
    invariant is_always_faulty(refusal, left_out, candidate, original)
    invariant left_out.size <= at
      and (left_out.size == at) == every done in 0..at { left_out.has(axes[done].name) }
    invariant every done in 0..at {
      left_out.has(axes[done].name) == can_leave_out(refusal, done, left_out, candidate, original)
    }

    names = left_out + [copy axis.name]
    proof spaces.varying_the_next(refusal.case, at, left_out, names)

    // A variable with one value adds no cases, so trying them all again would be wasted.
    if axis.size == 1 or keeps_fault(refusal, names, candidate, original) { left_out = names }
  }

  if left_out.size == axes.size { left_out.clear() }
  Refusal { ..refusal, left_out }
}

spec fn is_faulty<T: Table>(refusal: Refusal, case: Int, candidate: T, original: T) -> Bool {
  fault_of(candidate.exact(case), original.exact(case)) == refusal.fault
}

spec fn is_always_faulty<T: Table>(
  refusal: Refusal,
  names: [Text],
  candidate: T,
  original: T,
) -> Bool {
  every case in 0..refusal.case.space.case_count {
    if refusal.case.space.differs_only_in(names, case, refusal.case.number) {
      is_faulty(refusal, case, candidate, original)
    }
  }
}

spec fn can_leave_out<T: Table>(
  refusal: Refusal,
  at: Int,
  names: [Text],
  candidate: T,
  original: T,
) -> Bool {
  every case in 0..refusal.case.space.case_count {
    if refusal.case.varies_up_to(at, names, case) { is_faulty(refusal, case, candidate, original) }
  }
}

// Says whether the fault stays the same, whatever values the named variables have together.
fn keeps_fault<T: Table>(refusal: Refusal, names: [Text], candidate: T, original: T) -> Bool {
  proved require fills(candidate, refusal.case.space), fills(original, refusal.case.space)
  claim never panics
  claim result == is_always_faulty(refusal, names, candidate, original)

  from = refusal.case
  fixed = from.space.axes.filter(axis => not names.has(axis.name))
  proof spaces.varying_keeps_the_other_positions(from, names)
  var case = 0
  while case < from.space.case_count {
    invariant case >= 0 and every done in 0..min(case, from.space.case_count) {
      if from.space.differs_only_in(names, done, from.number) {
        is_faulty(refusal, done, candidate, original)
      }
    }

    // Cases with other values are skipped. The last variable that differs gives the longest jump.
    if fixed.last_where(axis => axis.position_in(case) != axis.position_in(from.number))
        is some(axis) {
      case = axis.next_case_with(axis.position_in(from.number), after: case)
    } else {
      if fault_of(candidate.at(case), original.at(case)) != refusal.fault { return false }
      case += 1
    }
  }

  true
}
