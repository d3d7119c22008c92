// Covers a set of cases with a few blocks, as a logic minimizer does, so that it can be put in
// words. The search is greedy, so the cover isn't always the smallest.

import ./spaces { Axis, Space }

// Overlapping blocks are larger and simpler, but a set such as `a + b + c <= d` has so many that
// growing them takes quadratic time. So new blocks stop overlapping once the cover is this many
// blocks deep on average.
const max_mean_depth = 8

// Whether a cover has to take in a case, has to leave it out, or may do either.
internal type Role = inside | outside | either

// Lists some positions for each variable, and stands for every case that's made from those.
internal data Block { positions: List<List<Size>> }

// A cover that's built a block at a time, so that a caller can race two of them.
internal type Cover {
  axes: [Axis],
  roles: [Role],
  avoided: Role,
  blocks: List<Block>,
  depths: List<u32>,  // How many of the blocks hold each case.
  total_depth: Int,
  next_case: Size,  // Each wanted case before this one is covered.
}

// Starts a cover of the cases that are inside, or with `is_inverted`, of those that are outside.
internal fn Cover.new(space: Space, roles: [Role], is_inverted: Bool) -> Cover {
  require roles.size == space.case_count

  avoided: Role = if is_inverted { :inside } else { :outside }
  Cover {
    axes: space.axes,
    roles,
    avoided,
    blocks: [],
    depths: List.filled(roles.size, u32(0)),
    total_depth: 0,
    next_case: 0,
  }
}

fn Cover.wants(self, case: Size) -> Bool { @roles[case] != @avoided and @roles[case] != :either }

// Adds a block and returns true, or returns false if the cover is complete already.
internal fn Cover.extend(edit self) -> Bool {
  while @next_case < @roles.size {
    case = @next_case
    @next_case += 1
    if @wants(case) and @depths[case] == 0 {
      block = @grow(case)
      block.visit(@axes, covered => @depths[covered] += 1)
      @total_depth += block.size()
      @blocks.push(block)
      return true
    }
  }

  false
}

// Returns a block around a case, as large as it can be made. Whole variables are freed first,
// since those then needn't be mentioned.
fn Cover.grow(self, seed: Size) -> Block {
  var block = Block { positions: @axes.map(axis => [axis.position_in(seed)]) }
  for variable, axis in @axes {
    block.positions[variable] = all_positions(axis)
    if not @fits(block) { block.positions[variable] = [axis.position_in(seed)] }
  }

  for variable, axis in @axes {
    if block.positions[variable].size == axis.size { continue }
    var fitting = List<Size>()
    for position in 0..axis.size {
      block.positions[variable][0] = position
      if @fits(block) { fitting.push(position) }
    }

    block.positions[variable] = fitting
  }

  block
}

fn all_positions(axis: Axis) -> List<Size> { List.filled_by(axis.size, position => position) }

fn Cover.may_overlap(self) -> Bool { @total_depth <= max_mean_depth * @roles.size }

fn Cover.fits(self, block: Block) -> Bool {
  may_overlap = @may_overlap()
  block.all(@axes, case => @roles[case] != @avoided and (may_overlap or @depths[case] == 0))
}

// Returns the blocks, less those that the others make unnecessary.
internal fn Cover.finish(take self) -> List<Block> {
  var needed = List<Block>()
  for block in @blocks {
    if block.all(@axes, case => not @wants(case) or @depths[case] > 1) {
      block.visit(@axes, case => @depths[case] -= 1)
    } else {
      needed.push(block)
    }
  }

  needed
}

fn Block.size(self) -> Int {
  var size = 1
  for positions in @positions { size *= positions.size }
  size
}

fn Block.visit(self, axes: [Axis], action: fn(Size)) {
  _ = @all(axes, case => {
    action(case)
    true
  })
}

// Says whether each case in the block passes a test, and stops at the first that doesn't.
fn Block.all(self, axes: [Axis], passes: fn(Size) -> Bool) -> Bool {
  // These turn like an odometer's wheels, each through the positions of one variable.
  var wheels = List.filled(axes.size, 0)
  var case = 0
  for variable, axis in axes { case += @positions[variable][0] * axis.stride }

  while passes(case) {
    var has_next = false
    for variable, positions in @positions {
      from = wheels[variable]
      has_next = from + 1 < positions.size
      wheels[variable] = if has_next { from + 1 } else { 0 }
      case += (positions[wheels[variable]] - positions[from]) * axes[variable].stride
      if has_next { break }
    }

    if not has_next { return true }
  }

  false
}
