import random
import ./helpers { cell, random_shape, show_of, squares }
import ./planner

test "a complete plan takes one line" {
  var plan = Plan(squares("/##"), squares(".#/.#"))
  plan.add([cell(0, 1), cell(1, 0)])
  expect summary(show_of([plan]), losses: []) == "Complete: 1 move in 1 trip."
}

test "an unfinished plan shows what's left to do" {
  expect summary(show_of([Plan(squares("/.###"), squares("/...#/...#/...#"))]), losses: []) == """
    Stuck after 0 moves in 0 trips, with 2 squares unfilled.
    The planner found no way to bring another module to a square that's safe to fill.

    oo#
    ..+
    ..+

    # in place   o out of place   + unfilled
    """
}

test "a stuck show totals its acts, and gives the map of the last one played" {
  var first = Plan(squares("/##"), squares(".#/.#")), second = Plan(first.target, squares("/..##"))
  first.add([cell(0, 1), cell(1, 0)])
  second.add([cell(1, 0), cell(2, 1), cell(1, 2)])
  expect summary(show_of([first, second], unplayed: 1), losses: []) == """
    Stuck after 3 moves in 2 trips, with 2 squares unfilled.
    Act 1, 0.txt to 1.txt: 1 move in 1 trip.
    Act 2, 1.txt to 2.txt: stuck after 2 moves in 1 trip.
    The planner found no way to bring another module to a square that's safe to fill.

    o++
    o

    # in place   o out of place   + unfilled
    """
}

type RobotSize = Int where 2 <= it <= 12

test "the map shows where the modules are after the last trip" (seed: u32, size: RobotSize) {
  var rng = random.new(seed)
  start = random_shape(edit rng, size, is_thin: true)
  target = random_shape(edit rng, size, is_thin: true)
  var plan = Plan(start, target)
  for trip in planner.make(start, target).trips {
    plan.add(trip)
    both = plan.occupied.union(target)
    corner = cell(both.map(it => it.x).min() else 0, both.map(it => it.y).min() else 0)
    rows = map(plan).replace("\n", "/")
    modules = squares(rows.replace("o", "#")).map(it => it.shifted(corner.x, corner.y))
    goals = squares(rows.replace("+", "#")).map(it => it.shifted(corner.x, corner.y))
    expect Set.of(modules) == plan.occupied and Set.of(goals) == target
    expect plan.is_complete()
      or headline(show_of([plan])).contains(", with {rows.count("+")} square")
  }
}
