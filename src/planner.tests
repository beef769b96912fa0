import random
import ./helpers { cell, double_spiral, example_shape, random_shape, squares }
import ./rules

test "planning backward can finish where planning forward doesn't" {
  start = squares(".###/.###/.###/.###")
  target = squares("..##/.##/.#.##/####/..#")
  expect not builder.build(start, target).is_complete()
  expect make(start, target).is_complete()
}

test "the plan is no longer than building in either direction" (seed: u32) {
  var rng = random.new(seed)
  start = random_shape(edit rng, 10, is_thin: false)
  target = random_shape(edit rng, 10, is_thin: false)
  for built in [builder.build(start, target), builder.build(target, start)] {
    if built.is_complete() {
      expect make(start, target).move_count() <= built.move_count()
    }
  }
}

test "shapes that can't be built directly are unwound first" {
  spiral = double_spiral()
  other = each(
    squares("###################/###################"),
    Set.of(spiral.map(it => cell(it.y, it.x))),
  )
  expect shorter_way(spiral, other) is none
  expect make(spiral, other).is_complete() and make(other, spiral).is_complete()
}

type RobotSize = Int where 2 <= it <= 30

test "a robot of two modules or more reaches its target" (
  seed: u32,
  size: RobotSize,
  is_thin: (Bool, Bool),
) {
  var rng = random.new(seed)
  start = random_shape(edit rng, size, is_thin.0)
  expect make(start, random_shape(edit rng, size, is_thin.1)).is_complete()
}

// Every shape of this size that includes the square at 0, 0.
fn all_shapes(size: Int) -> List<Set<Cell>> {
  var shapes: List<Set<Cell>> = [Set.of([cell(0, 0)])]
  for _ in 1..size {
    var larger = List<Set<Cell>>()
    for shape in shapes {
      for next in shape.keys().flat_map(module => module.neighbors().map(it => it)) {
        if not shape.has(next) { larger.push_unique(shape.union(Set.of([next]))) }
      }
    }

    shapes = larger
  }

  shapes
}

test "every shape of four modules can become every other that it overlaps" {
  shapes = all_shapes(4)
  expect shapes.size == 19 * 4
  for start in shapes {
    for target in shapes { expect make(start, target).is_complete() }
  }
}

test "a lone module is stuck unless it's already there" {
  expect not make(squares("#"), squares(".#")).is_complete()
  expect make(squares(".#"), squares(".#")).is_complete()
}

test "the target grows no tail when unwinding the start is enough" {
  plan = make(double_spiral(), example_shape("house.txt"))
  expect plan.is_complete()
  expect plan.trips.all(trip => trip[trip.size - 1].x <= 13)  // That's the house's right edge.
}

test "a stuck plan is the attempt that went forward from the start" {
  (start, target) = (example_shape("house.txt"), double_spiral())
  for (from, to) in [(start, target), (target, start)] {
    stuck = make(from, to, may_unwind: false)
    expect not stuck.is_complete() and stuck.trips == builder.build(from, to).trips
  }

  expect not make(start, target, may_unwind: false).trips.is_empty()
}

data Step { from: Cell, to: Cell, after: Set<Cell> }

// Tries every module in every direction.
fn all_steps(shape: Set<Cell>) -> List<Step> {
  var steps = List<Step>()
  for from in shape {
    still = grid.without(shape, from)
    if not rules.holds_together(still) { continue }
    for to in from.surroundings() {
      if rules.can_move(still, from, to) {
        steps.push(Step { from, to, after: still.union(Set.of([to])) })
      }
    }
  }

  steps
}

// Plays every move and every two moves. No plan for where they lead may be worse than they are.
fn check_nearby_targets(start: Set<Cell>, may_unwind: Bool) {
  var ways: List<(Set<Cell>, Int, Int)> = [(start, 0, 0)]
  for first in all_steps(start) {
    ways.push((first.after, 1, 1))
    for second in all_steps(first.after) {
      ways.push((second.after, 2, if second.from == first.to { 1 } else { 2 }))
    }
  }

  for (target, moves, trips) in ways {
    plan = make(start, target, may_unwind)
    expect plan.is_complete() and (plan.move_count(), plan.trips.size) <= (moves, trips)
  }
}

test "a pair that's at most two moves apart takes the fewest moves, and then the fewest trips" (
  seed: u32,
  size: RobotSize,
  is_thin: Bool,
  may_unwind: Bool,
) {
  var rng = random.new(seed)
  check_nearby_targets(random_shape(edit rng, size, is_thin), may_unwind)
}

test "every shape of up to five modules gets to each that's near it in the fewest moves" {
  for start in all_shapes(each(1..=5)) { check_nearby_targets(start, may_unwind: false) }
}
