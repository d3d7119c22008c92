import random
import ./spaces { Variable }

fn grid() -> Space {
  Space([Variable.range("x", 0, 2), Variable.flag("y"), Variable.range("z", 0, 2)])
}

fn blocks_for(space: Space, roles: [Role], is_inverted: Bool) -> List<Block> {
  var cover = Cover(space, roles, is_inverted)
  while cover.extend() {}
  cover.finish()
}

fn Block.has(self, case: Int) -> Bool {
  @positions[0].has(case % 3) and @positions[1].has(case / 3 % 2) and @positions[2].has(case / 6)
}

test "a cover holds what it must, nothing it mustn't, and no spare block" (
  roles: [Role; 18],
  is_inverted: Bool,
) {
  blocks = blocks_for(grid(), roles, is_inverted)
  wanted: Role = if is_inverted { :outside } else { :inside }
  var alone = Set<Int>()
  for case, role in roles {
    if role == :either { continue }
    holders = blocks.count(block => block.has(case))
    expect (holders > 0) == (role == wanted)
    if holders == 1 and blocks.find_where(block => block.has(case)) is some(at) { alone.add(at) }
  }

  expect alone.size == blocks.size
}

test "a block grows over the cases that don't matter" {
  roles = List<Role>.filled_by(18, case => if case % 3 == 2 {
    :outside
  } else if case == 0 {
    :inside
  } else {
    :either
  })

  expect blocks_for(grid(), roles, false) == [Block { positions: [[0, 1], [0, 1], [0, 1, 2]] }]
}

test "a cover that has stopped overlapping is still exact" {
  space = Space([Variable.range("x", 0, 99), Variable.range("y", 0, 99)])
  roles =
    List<Role>.filled_by(10_000, case => if case % 100 <= case / 100 { :inside } else { :outside })
  var cover = Cover(space, roles, is_inverted: false)
  while cover.extend() {}
  expect not cover.may_overlap() and cover.total_depth <= (max_mean_depth + 2) * 10_000

  var covered = List.filled(10_000, Role.outside)
  for block in cover.finish() {
    for x in block.positions[0] {
      for y in block.positions[1] { covered[100 * y + x] = :inside }
    }
  }

  expect covered == roles
}

test "the obstacles that a cover keeps don't change its blocks" (seed: u64) {
  var rng = random.new(seed)
  var variables: List<Variable> = [
    Variable.range("x", 0, 79),
    Variable.range("y", 0, 11),
    Variable.flag("z"),
  ]
  rng.shuffle(edit variables)
  space = Space(variables)

  // With few cases outside, it takes a long search to find each.
  var roles = List.filled(space.case_count, Role.inside)
  for _ in 0..rng.between(10, 60) { roles[rng.below(roles.size)] = :outside }

  var forgetful = Cover(space, roles, is_inverted: false)
  while forgetful.extend() { forgetful.obstacles.clear() }
  expect blocks_for(space, roles, is_inverted: false) == forgetful.finish()
}
