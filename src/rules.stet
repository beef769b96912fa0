// What a module may do. `still` is always the modules that stay where they are.
//
// The spec functions state the rules, and the code below them is proved to follow those.
import ./grid { Cell }

// Whether two squares share an edge.
pub spec fn touches(a: Cell, b: Cell) -> Bool { (a.x - b.x).abs() + (a.y - b.y).abs() == 1 }

// Whether no module on this side of a border touches one on the other side.
spec fn cuts_no_joint(side: Set<Cell>, cells: Set<Cell>) -> Bool {
  every a in cells {
    every b in cells {
      if touches(a, b) { side.has(a) == side.has(b) }
    }
  }
}

// No border can be drawn between two of the modules without cutting a joint.
pub spec fn is_one_piece(cells: Set<Cell>) -> Bool {
  every side: Set<Cell> {
    if cuts_no_joint(side, cells) {
      every a in cells {
        every b in cells { side.has(a) == side.has(b) }
      }
    }
  }
}

// A module that lands beside one piece makes one larger piece.
pub proof fn landing_joins(still: Set<Cell>, landing: Cell, after: Set<Cell>) {
  require is_one_piece(still), any other in still { touches(other, landing) }
  require every cell: Cell { after.has(cell) == (still.has(cell) or cell == landing) }
  claim is_one_piece(after)

  // A border that cuts no joint has all the still modules on one side, and so the landing too.
  prove every side: Set<Cell> {
    if cuts_no_joint(side, after) { cuts_no_joint(side, still) }
  }
}

// One step to a free square, along two modules that are side by side.
pub spec fn is_slide(still: Set<Cell>, from: Cell, to: Cell) -> Bool {
  touches(from, to) and not still.has(to) and any first in still {
    any second in still {
      first != to
        and second != from
        and touches(first, from)
        and touches(second, to)
        and touches(first, second)
    }
  }
}

// A diagonal step to a free square, with a module to swing around on one side and room on the
// other.
pub spec fn is_swing(still: Set<Cell>, from: Cell, to: Cell) -> Bool {
  (from.x - to.x).abs() == 1
    and (from.y - to.y).abs() == 1
    and not still.has(to)
    and still.has(Cell { x: from.x, y: to.y }) != still.has(Cell { x: to.x, y: from.y })
}

pub fn can_move(still: Set<Cell>, from: Cell, to: Cell) -> Bool {
  claim result == (is_slide(still, from, to) or is_swing(still, from, to))

  // A module never lands on another, and never drifts free.
  claim if result {
    not still.has(to) and any other in still { touches(other, to) }
  }

  if still.has(to) { return false }
  match ((to.x - from.x).abs(), (to.y - from.y).abs()) {
    (1, 0) => has_both(still, from, to, 0, 1) or has_both(still, from, to, 0, -1)
    (0, 1) => has_both(still, from, to, 1, 0) or has_both(still, from, to, -1, 0)
    (1, 1) => still.has(Cell { x: from.x, y: to.y }) != still.has(Cell { x: to.x, y: from.y })
    else => false
  }
}

// Whether both squares have a module on the side that dx and dy point to.
fn has_both(still: Set<Cell>, a: Cell, b: Cell, dx: Int, dy: Int) -> Bool {
  still.has(a.shifted(dx, dy)) and still.has(b.shifted(dx, dy))
}

// This doesn't use the searches in grid.stet, so that it can catch the planner's mistakes.
pub fn holds_together(cells: Set<Cell>) -> Bool {
  claim result == is_one_piece(cells)

  if cells.is_empty() { return true }
  first = cells.key_at(0)
  var reached = Set.of([first]), next = 0
  while next < reached.size {
    invariant every cell in reached { cells.has(cell) and is_joined(cells, first, cell) }
    invariant reached.has(first) and 0 <= next <= reached.size
    invariant every i in 0..next { has_neighbors(reached, cells, reached.key_at(i)) }

    cell = reached.key_at(next)
    for side, neighbor in cell.neighbors() {
      invariant every other in reached { cells.has(other) and is_joined(cells, first, other) }
      invariant reached.has(first) and next < reached.size and reached.key_at(next) == cell
      invariant every i in 0..next { has_neighbors(reached, cells, reached.key_at(i)) }
      invariant every done in cell.neighbors()[..side] {
        if cells.has(done) { reached.has(done) }
      }

      if cells.has(neighbor) { reached.add(neighbor) }
    }

    next += 1
  }

  // If any module wasn't reached, this border divides the robot without cutting a joint.
  prove cuts_no_joint(reached, cells)
  reached.has_all(cells)
}

spec fn is_joined(cells: Set<Cell>, a: Cell, b: Cell) -> Bool {
  every side: Set<Cell> {
    if cuts_no_joint(side, cells) { side.has(a) == side.has(b) }
  }
}

spec fn has_neighbors(reached: Set<Cell>, cells: Set<Cell>, cell: Cell) -> Bool {
  every other in cells {
    if touches(cell, other) { reached.has(other) }
  }
}
