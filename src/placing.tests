import random
import ./helpers { double_spiral, random_shape, squares }

fn moved(cells: Set<Cell>, dx: Int, dy: Int) -> Set<Cell> {
  Set.of(cells.map(cell => Cell { x: cell.x + dx, y: cell.y + dy }))
}

// Tries every shift, from the top left, for the one that brings the centers nearest.
fn plain_middle(start: Set<Cell>, drawn: Set<Cell>) -> Shift {
  var found = Shift { dx: 0, dy: 0 }, least = Int.max_value()
  for dy in -60..=60 {
    for dx in -60..=60 {
      x = drawn.keys().sum(cell => cell.x + dx) - start.keys().sum(cell => cell.x)
      y = drawn.keys().sum(cell => cell.y + dy) - start.keys().sum(cell => cell.y)
      if x * x + y * y < least {
        least = x * x + y * y
        found = Shift { dx, dy }
      }
    }
  }

  found
}

fn plain_place(start: Set<Cell>, drawn: Set<Cell>, may_unwind: Bool) -> Place {
  center = plain_middle(start, drawn)
  var found = Place {
    shift: center,
    plan: planner.make(start, moved(drawn, center.dx, center.dy), may_unwind),
  }

  for dy in center.dy - 1..=center.dy + 1 {
    for dx in center.dx - 1..=center.dx + 1 {
      plan = planner.make(start, moved(drawn, dx, dy), may_unwind)
      is_better = not found.plan.is_complete() or plan.move_count() < found.plan.move_count()
      if plan.is_complete() and is_better { found = Place { shift: Shift { dx, dy }, plan } }
    }
  }

  found
}

type RobotSize = Int where 1 <= it <= 10
type Offset = Int where -20 <= it <= 20

test "the place is the one that a plain search finds" (
  seed: u32,
  size: RobotSize,
  offset: (Offset, Offset),
  may_unwind: Bool,
) {
  var rng = random.new(seed)
  start = moved(random_shape(edit rng, size, is_thin: false), offset.0, offset.1)
  drawn = random_shape(edit rng, size, is_thin: true)
  expect place(start, drawn, may_unwind) == plain_place(start, drawn, may_unwind)
}

test "halves go left and up, whichever way the target is shifted" {
  expect middle(squares("##"), squares("#/#")) == Shift { dx: 0, dy: -1 }
  expect middle(squares("#/#"), squares("##")) == Shift { dx: -1, dy: 0 }
  expect middle(squares("///...##"), squares("#/#")) == Shift { dx: 3, dy: 2 }
  expect middle(squares("#/#"), squares("///...##")) == Shift { dx: -4, dy: -3 }
}

test "a lone module doesn't have to move" {
  found = place(squares("#"), squares("//.....#"), may_unwind: true)
  expect found.shift == Shift { dx: -5, dy: -2 } and found.plan.is_complete()
}

test "a place that's stuck loses to one that's complete, however few its moves" {
  (flat, upright) = (squares("##"), squares("#/#"))
  stuck = Place { shift: Shift { dx: 0, dy: 0 }, plan: Plan(flat, upright) }
  complete = Place { shift: Shift { dx: 1, dy: 0 }, plan: planner.make(flat, moved(upright, 1, 0)) }
  expect best([stuck, complete]) == complete
}

test "if no place is complete, the middle is taken" {
  start = double_spiral()
  drawn = Set.of(start.map(cell => Cell { x: cell.y, y: cell.x }))
  found = place(start, drawn, may_unwind: false)
  expect not found.plan.is_complete() and found.shift == plain_middle(start, drawn)
  expect found == plain_place(start, drawn, may_unwind: false)
}

type LargeSize = Int where 500 <= it <= 1000

// To plan any other place for such a shape would take longer than a test is given.
test "a shape that's placed by itself stays put with no wait, wherever it's drawn" (
  seed: u32,
  size: LargeSize,
  offset: (i16, i16),
  may_unwind: Bool,
) {
  var rng = random.new(seed)
  start = random_shape(edit rng, size, is_thin: true)
  var drawn = moved(start, offset.0, offset.1).keys()
  rng.shuffle(edit drawn)
  expect place(start, Set.of(drawn), may_unwind)
    == Place { shift: Shift { dx: -Int(offset.0), dy: -Int(offset.1) }, plan: Plan(start, start) }
}
