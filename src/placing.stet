// Chooses where to build a target, so that the robot doesn't have to travel.
import ./grid { Cell }
import ./plan { Plan }
import ./planner

// How many squares right and down from where the target is drawn.
pub data Shift { dx: Int, dy: Int }

pub fn Shift.apply(self, cells: Set<Cell>) -> Set<Cell> {
  Set.of(cells.map(cell => cell.shifted(@dx, @dy)))
}

pub data Place { shift: Shift, plan: Plan }

// Plans for the middle place and the eight around it, and returns the best.
pub fn place(start: Set<Cell>, drawn: Set<Cell>, may_unwind: Bool) -> Place {
  best(candidates(middle(start, drawn)).map(shift => {
    Place { shift, plan: planner.make(start, shift.apply(drawn), may_unwind) }
  }))
}

// Brings the mean of the drawn squares nearest to that of the start's.
fn middle(start: Set<Cell>, drawn: Set<Cell>) -> Shift {
  require start.size == drawn.size > 0

  (to, from) = (start.keys(), drawn.keys())
  Shift {
    dx: nearest(to.sum(cell => cell.x) - from.sum(cell => cell.x), start.size),
    dy: nearest(to.sum(cell => cell.y) - from.sum(cell => cell.y), start.size),
  }
}

// The whole number that's nearest to total / count. A half goes to the lower one.
fn nearest(total: Int, count: Int) -> Int {
  require count > 0

  (2 * total - count).ceil_div(2 * count)
}

// In the order that ties are broken: the middle, then the highest, then the leftmost.
fn candidates(center: Shift) -> List<Shift> {
  [(0, 0), (-1, -1), (0, -1), (1, -1), (-1, 0), (1, 0), (-1, 1), (0, 1), (1, 1)].map(
    ((dx, dy)) => Shift { dx: center.dx + dx, dy: center.dy + dy }
  )
}

// The first of those that are complete in the fewest moves, or if none is complete, the first.
fn best(places: [Place]) -> Place {
  places.filter(it => it.plan.is_complete()).min_by(it => it.plan.move_count()) else places[0]
}
