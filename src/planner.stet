// Chooses among the ways to get from the start to the target.
import ./builder
import ./grid { Cell }
import ./plan { Plan, Trip }
import ./shortcut
import ./unwinder

// Tries four ways in turn, and takes the first that gives a plan:
// 1. The best plan of at most two moves.
// 2. Building one shape from the other, in whichever direction finishes in fewer moves.
// 3. If it may, the same after unwinding the shapes.
// 4. Building from the start as far as that goes. Only this one gives a plan that's stuck.
pub fn make(start: Set<Cell>, target: Set<Cell>, may_unwind: Bool = true) -> Plan {
  claim result.start == start and result.target == target

  // If two moves or fewer can do it, no way has fewer moves, or as many in fewer trips.
  claim every way: List<Trip> {
    if shortcut.moves(way) <= 2 and shortcut.is_way(start, target, way) {
      result.is_complete() and shortcut.is_no_worse(result.trips, way)
    }
  }

  if shortcut.find(start, target) is some(best) { return best }
  trips = shorter_way(start, target)
    else (if may_unwind { unwound_way(start, target) } else { none })
    else builder.build(start, target).trips
  var plan = Plan(start, target)
  for trip in trips {
    plan.add(trip) catch e { panic("the planner broke a rule: {e.name}") }
  }

  plan
}

// Every move can be undone, so a plan from the target to the start works too, if it's played
// backward. It's sometimes shorter, and sometimes the only one of the two that finishes.
fn shorter_way(start: Set<Cell>, target: Set<Cell>) -> List<Trip>? {
  forward = builder.build(start, target)
  backward = builder.build(target, start)
  is_backward_better = backward.is_complete()
    and (not forward.is_complete() or backward.move_count() < forward.move_count())

  if is_backward_better { return undone(backward.trips) }
  if forward.is_complete() { forward.trips } else { none }
}

// Unwinds either shape or both, twice as far each time, until one can be built from the other. The
// plan ends by undoing the target's unwinding.
fn unwound_way(start: Set<Cell>, target: Set<Cell>) -> List<Trip>? {
  var length = 1
  loop {
    for (start_length, target_length) in [(length, 0), (0, length), (length, length)] {
      opening = unwinder.unwind(start, start_length)
      ending = unwinder.unwind(target, target_length)
      if shorter_way(opening.occupied, ending.occupied) is some(middle) {
        return opening.trips + middle + undone(ending.trips)
      }
    }

    if length >= start.size { return none }
    length *= 2
  }
}

fn undone(trips: [Trip]) -> List<Trip> { trips.reversed().map(trip => trip.reversed()) }
