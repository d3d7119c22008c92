// Why `first_alike` tells cases apart. The positions of some of a space's variables are like some
// of a number's digits, and different digits never add up to the same offset.

part of spaces

// Says whether two cases give these variables the same values.
spec fn look_alike(axes: [Axis], a: Size, b: Size) -> Bool {
  every axis in axes { axis.position_in(a) == axis.position_in(b) }
}

// Says whether each variable's stride is beyond all that the ones before it can add to a case's
// number, and whether `limit` is beyond them all. Leaving some variables out keeps this true.
spec fn are_digits(axes: [Axis], limit: Int) -> Bool {
  last = axes.last() else return limit >= 1
  last.stride * last.size <= limit and are_digits(axes[..axes.size - 1], last.stride)
}

proof fn first_axes_are_digits(space: Space, count: Int) {
  require 0 <= count <= space.axes.size
  claim are_digits(space.axes[..count], stride_at(space.axes, space.case_count, count))

  if count > 0 { first_axes_are_digits(space, count - 1) }
}

proof fn some_digits_are_digits(axes: [Axis], limit: Int, is_kept: fn(Axis) -> Bool) {
  require are_digits(axes, limit)
  claim are_digits(axes.filter(is_kept), limit)

  if axes.last() is some(last) {
    some_digits_are_digits(axes[..axes.size - 1], last.stride, is_kept)
  }
}

proof fn offset_is_in_range(axes: [Axis], limit: Int, case: Size) {
  require are_digits(axes, limit)
  claim 0 <= offset(axes, case) < limit

  if axes.last() is some(last) {
    before = axes[..axes.size - 1]
    offset_is_in_range(before, last.stride, case)
    prove offset(axes, case) == offset(before, case) + last.position_in(case) * last.stride
    mul_monotonic(last.position_in(case) + 1, last.size, last.stride)
  }
}

proof fn alike_cases_share_their_first(axes: [Axis], a: Size, b: Size) {
  require look_alike(axes, a, b)
  claim offset(axes, a) == offset(axes, b)
}

proof fn only_alike_cases_share_their_first(axes: [Axis], limit: Int, a: Size, b: Size) {
  require are_digits(axes, limit), offset(axes, a) == offset(axes, b)
  claim look_alike(axes, a, b)

  if axes.last() is some(last) {
    before = axes[..axes.size - 1]
    offset_is_in_range(before, last.stride, a)
    offset_is_in_range(before, last.stride, b)
    prove offset(axes, a) == offset(before, a) + last.position_in(a) * last.stride
    prove offset(axes, b) == offset(before, b) + last.position_in(b) * last.stride
    index_splits(last.position_in(a), offset(before, a), last.stride)
    index_splits(last.position_in(b), offset(before, b), last.stride)
    only_alike_cases_share_their_first(before, last.stride, a, b)
  }
}

proof fn firsts_tell_cases_apart(space: Space, is_chosen: fn(Axis) -> Bool, a: Size, b: Size) {
  spec chosen = space.axes.filter(is_chosen)

  claim look_alike(chosen, a, b) == (offset(chosen, a) == offset(chosen, b))

  first_axes_are_digits(space, space.axes.size)
  some_digits_are_digits(space.axes, space.case_count, is_chosen)
  if look_alike(chosen, a, b) { alike_cases_share_their_first(chosen, a, b) }
  if offset(chosen, a) == offset(chosen, b) {
    only_alike_cases_share_their_first(chosen, space.case_count, a, b)
  }
}

internal proof fn firsts_compare_the_named(space: Space, names: [Str], named: [Axis]) {
  require named == space.axes.filter(axis => names.has(axis.name))
  claim every a in 0..space.case_count {
    every b in 0..space.case_count {
      space.agrees_on(names, a, b) == (offset(named, a) == offset(named, b))
    }
  } by {
    firsts_tell_cases_apart(space, axis => names.has(axis.name), a, b)
  }
}

internal proof fn firsts_compare_the_others(space: Space, names: [Str], others: [Axis]) {
  require others == space.axes.filter(axis => not names.has(axis.name))
  claim every a in 0..space.case_count {
    every b in 0..space.case_count {
      space.differs_only_in(names, a, b) == (offset(others, a) == offset(others, b))
    }
  } by {
    firsts_tell_cases_apart(space, axis => not names.has(axis.name), a, b)
  }
}
