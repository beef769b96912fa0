// Chooses where to build a target, so that the robot doesn't have to travel.
import ./grid { Cell }
import ./plan { Plan }
import ./planner

// How many squares right and down from where the target is drawn.
pub data Shift { dx: Int, dy: Int }

// Whether `placed` is the drawn shape with every square shifted alike, and nothing more.
pub spec fn is_shifted(drawn: Set<Cell>, shift: Shift, placed: Set<Cell>) -> Bool {
  (every from in drawn {
    any to in placed { leads_to(from, shift, to) }
  })
    and every to in placed {
      any from in drawn { leads_to(from, shift, to) }
    }
}

spec fn leads_to(from: Cell, shift: Shift, to: Cell) -> Bool {
  to.x == from.x + shift.dx and to.y == from.y + shift.dy
}

pub fn Shift.apply(self, cells: Set<Cell>) -> Set<Cell> {
  claim is_shifted(cells, self, result)

  Set.of(cells.map(cell => cell.shifted(@dx, @dy)))
}

pub data Place { shift: Shift, plan: Plan }

fn Place.new(start: Set<Cell>, drawn: Set<Cell>, shift: Shift, may_unwind: Bool) -> Place {
  claim result.plan.start == start and is_shifted(drawn, result.shift, result.plan.target)

  Place { shift, plan: planner.make(start, shift.apply(drawn), may_unwind) }
}

// Plans for the middle place and the eight around it, and returns the best.
pub fn place(start: Set<Cell>, drawn: Set<Cell>, may_unwind: Bool) -> Place {
  claim result.plan.start == start and is_shifted(drawn, result.shift, result.plan.target)

  // No place can beat a middle one that needs no moves.
  center = middle(start, drawn)
  shifts: List<Shift> = if center.apply(drawn) == start { [center] } else { candidates(center) }
  best(shifts.map(shift => Place(start, drawn, shift, may_unwind)))
}

// Brings the mean of the drawn squares nearest to that of the start's.
fn middle(start: Set<Cell>, drawn: Set<Cell>) -> Shift {
  require start.size == drawn.size > 0

  (to, from) = (start.keys(), drawn.keys())
  Shift {
    dx: nearest(to.sum(cell => cell.x) - from.sum(cell => cell.x), start.size),
    dy: nearest(to.sum(cell => cell.y) - from.sum(cell => cell.y), start.size),
  }
}

// The whole number that's nearest to total / count. A half goes to the lower one.
fn nearest(total: Int, count: Int) -> Int {
  require count > 0
  claim -count <= 2 * (result * count - total) < count

  (2 * total - count).ceil_div(2 * count)
}

// In the order that ties are broken: the middle, then the highest, then the leftmost.
fn candidates(center: Shift) -> List<Shift> {
  [(0, 0), (-1, -1), (0, -1), (1, -1), (-1, 0), (1, 0), (-1, 1), (0, 1), (1, 1)].map(
    ((dx, dy)) => Shift { dx: center.dx + dx, dy: center.dy + dy }
  )
}

// The first of those that are complete in the fewest moves, or if none is complete, the first.
fn best(places: [Place]) -> Place {
  claim any place in places { identical(place, result) }
  claim every other in places {
    if other.plan.is_complete() {
      result.plan.is_complete() and result.plan.move_count() <= other.plan.move_count()
    }
  }

  places.filter(it => it.plan.is_complete()).min_by(it => it.plan.move_count()) else places[0]
}
