// Finds the runs among a number variable's values, so that they can be written as ranges.

// The values that a test allows, or those that it rules out. The runs go from low to high.
internal data Side { numbers: List<Int>, runs: List<Run> }

// Some of a side's numbers, with none of the other side's between them. The lowest run has the
// variable's least value, and the highest has its greatest.
internal data Run { low: Int, high: Int, size: Size, is_lowest: Bool, is_highest: Bool }

// Returns the run that has one of this side's numbers.
internal fn Side.run_of(self, number: Int) -> Run {
  @runs[@runs.partition_point(run => run.high < number)]
}

// Finds the runs on both sides. Together they have each of a variable's values once.
internal fn sides_of(take allowed: List<Int>, take ruled_out: List<Int>) -> (Side, Side) {
  require not allowed.is_empty(), not ruled_out.is_empty()

  if allowed.size <= ruled_out.size { return split_both(allowed, ruled_out) }
  (fewer, more) = split_both(ruled_out, allowed)
  (more, fewer)
}

// Splits each side at the other's numbers. Sorting all the values would be simpler, but it nearly
// doubles the time to print a variable whose many numbers were declared out of order.
fn split_both(take fewer: List<Int>, take more: List<Int>) -> (Side, Side) {
  runs_of_more = split(more, dividers_among(fewer, more))
  runs_of_fewer = split(fewer, runs_of_more.map(run => run.low))
  (Side { numbers: fewer, runs: runs_of_fewer }, Side { numbers: more, runs: runs_of_more })
}

// Returns enough of the numbers to split the others at, in ascending order. The least and the
// greatest cut off the others that lie outside. Any more are only needed among those that are left.
fn dividers_among(numbers: [Int], others: [Int]) -> List<Int> {
  least = numbers.min() else panic("each side has a number")
  greatest = numbers.max() else panic("each side has a number")
  var first_between = greatest, last_between = least
  for other in others {
    if least < other < greatest {
      first_between = min(first_between, other)
      last_between = max(last_between, other)
    }
  }

  var dividers = numbers.filter(number => first_between < number < last_between)
  dividers.extend([least, greatest])
  dividers.sort()
  dividers
}

// The dividers are ascending, and include at least one number from each of the other side's runs.
fn split(numbers: [Int], dividers: [Int]) -> List<Run> {
  var runs = List.filled_by(dividers.size + 1, at => Run {
    low: Int.max_value(),
    high: Int.min_value(),
    size: 0,
    is_lowest: at == 0,
    is_highest: at == dividers.size,
  })

  for number in numbers {
    edit run = runs[dividers.partition_point(divider => divider < number)]
    if number < run.low { run.low = number }
    if number > run.high { run.high = number }
    run.size += 1
  }

  runs.retain(run => run.size > 0)
  runs
}
