// Covers a set of cases with a few blocks, as a logic minimizer does, so that it can be put in
// words. The search is greedy, so the cover isn't always the smallest.

import ./spaces { Axis, Space }

// Overlapping blocks are larger and simpler, but a set such as `a + b + c <= d` has so many that
// growing them takes quadratic time. So new blocks stop overlapping once the cover is this many
// blocks deep on average.
const max_mean_depth = 8

// Looking at an obstacle that was found earlier costs about as much as trying this many cases.
const recall_cost = 16

// An obstacle is only worth keeping if it took this many cases to find.
const long_search = 4 * recall_cost

// Whether a cover has to take in a case, has to leave it out, or may do either.
internal type Role = inside | outside | either

// Lists some positions for each variable, in ascending order, and stands for every case that's made
// from those.
internal data Block { positions: List<List<Size>> }

// A cover that's built a block at a time, so that a caller can race two of them.
internal type Cover {
  axes: [Axis],
  roles: [Role],
  avoided: Role,
  blocks: List<Block>,
  depths: List<u32>,  // How many of the blocks hold each case.
  total_depth: Int,
  next_case: Size,                   // Each wanted case before this one is covered.
  obstacles: Map<Size, List<Size>>,  // What stopped earlier blocks, by each block's first case.
}

// Starts a cover of the cases that are inside, or with `is_inverted`, of those that are outside.
internal fn Cover.new(space: Space, roles: [Role], is_inverted: Bool) -> Cover {
  require roles.size == space.case_count

  avoided: Role = if is_inverted { :inside } else { :outside }
  Cover {
    axes: space.axes,
    roles,
    avoided,
    blocks: [],
    depths: List.filled(roles.size, u32(0)),
    total_depth: 0,
    next_case: 0,
    obstacles: Map(),
  }
}

fn Cover.wants(self, case: Size) -> Bool { @roles[case] != @avoided and @roles[case] != :either }

// Adds a block and returns true, or returns false if the cover is complete already.
internal fn Cover.extend(edit self) -> Bool {
  while @next_case < @roles.size {
    case = @next_case
    @next_case += 1
    if @wants(case) and @depths[case] == 0 {
      block = @grow(case)
      block.visit(@axes, covered => @depths[covered] += 1)
      @total_depth += block.size()
      @blocks.push(block)
      return true
    }
  }

  false
}

// Returns a block around a case, as large as it can be made. Whole variables are freed first,
// since those then needn't be mentioned.
fn Cover.grow(edit self, seed: Size) -> Block {
  var block = Block { positions: @axes.map(axis => [axis.position_in(seed)]) }
  for variable, axis in @axes {
    block.positions[variable] = all_positions(axis)
    if not @fits(block) { block.positions[variable] = [axis.position_in(seed)] }
  }

  for variable, axis in @axes {
    if block.positions[variable].size == axis.size { continue }
    own = axis.position_in(seed)
    var fitting = List<Size>()
    for position in 0..axis.size {
      block.positions[variable][0] = position
      if position == own or @fits(block) { fitting.push(position) }
    }

    block.positions[variable] = fitting
  }

  block
}

fn all_positions(axis: Axis) -> List<Size> { List.filled_by(axis.size, position => position) }

fn Cover.may_overlap(self) -> Bool { @total_depth <= max_mean_depth * @roles.size }

fn Cover.can_take(self, case: Size) -> Bool {
  @roles[case] != @avoided and (@may_overlap() or @depths[case] == 0)
}

// Says whether the cover can take every case in a block.
//
// For a set such as `x != y`, each block has to rule out each value of y, by finding the one x that
// equals it. Searching afresh would take cubic time. But the blocks are nearly alike, and a case
// that can't be taken never will be, so the obstacles that took long to find are kept.
fn Cover.fits(edit self, block: Block) -> Bool {
  first = block.first_case(@axes)
  if not @can_take(first) { return false }
  size = block.size()
  if size == 1 { return true }
  if size >= recall_cost and @obstacles.get(first) is some(known) {
    recent = known.last_items(size / recall_cost)
    if recent.last_where(case => block.holds(@axes, case)) is not none { return false }
  }

  var tried = 0
  obstacle = block.find(@axes, case => {
    tried += 1
    not @can_take(case)
  }) else return true

  if tried >= long_search { @obstacles.get_or_insert(first, []).push(obstacle) }
  false
}

// Returns the blocks, less those that the others make unnecessary.
internal fn Cover.finish(take self) -> List<Block> {
  var needed = List<Block>()
  for block in @blocks {
    if block.find(@axes, case => @wants(case) and @depths[case] == 1) is none {
      block.visit(@axes, case => @depths[case] -= 1)
    } else {
      needed.push(block)
    }
  }

  needed
}

fn Block.size(self) -> Int {
  var size = 1
  for positions in @positions { size *= positions.size }
  size
}

fn Block.visit(self, axes: [Axis], action: fn(Size)) {
  _ = @find(axes, case => {
    action(case)
    false
  })
}

fn Block.first_case(self, axes: [Axis]) -> Size {
  var case = 0
  for variable, axis in axes { case += @positions[variable][0] * axis.stride }
  case
}

fn Block.holds(self, axes: [Axis], case: Size) -> Bool {
  for variable, positions in @positions {
    position = axes[variable].position_in(case)
    if positions.get(positions.partition_point(each => each < position)) != position {
      return false
    }
  }

  true
}

// Returns the block's first case that passes a test.
fn Block.find(self, axes: [Axis], passes: fn(Size) -> Bool) -> Size? {
  // These turn like an odometer's wheels, each through the positions of one variable.
  var wheels = List.filled(axes.size, 0)
  var case = @first_case(axes)
  while not passes(case) {
    var has_next = false
    for variable, positions in @positions {
      from = wheels[variable]
      has_next = from + 1 < positions.size
      wheels[variable] = if has_next { from + 1 } else { 0 }
      case += (positions[wheels[variable]] - positions[from]) * axes[variable].stride
      if has_next { break }
    }

    if not has_next { return none }
  }

  case
}
