// Finds the best plan for two shapes that are at most two moves apart.
import ./grid { Cell }
import ./plan { Plan, Trip }

// The plan with the fewest moves, and then the fewest trips, or none if it would take more than
// two.
pub fn find(start: Set<Cell>, target: Set<Cell>) -> Plan? {
  for trips in candidates(start.difference(target).keys(), target.difference(start).keys()) {
    if completed(start, target, trips) is some(plan) { return plan }
  }

  none
}

// Every way that two moves or fewer might empty and fill just these squares, best first.
fn candidates(emptied: [Cell], filled: [Cell]) -> List<List<Trip>> {
  match (emptied, filled) {
    ([], []) => [[]]
    ([from], [to]) => {
      var ways: List<List<Trip>> = [[[from, to]]]
      for stop in from.surroundings() { ways.push([[from, stop, to]]) }

      // Or another module goes there, and this one takes its place.
      for other in from.surroundings() { ways.push([[other, to], [from, other]]) }
      ways
    }
    ([a, b], [c, d]) => [[[a, c], [b, d]], [[b, d], [a, c]], [[a, d], [b, c]], [[b, c], [a, d]]]
    else => []
  }
}

// The plan of these trips, if they're legal and reach the target.
fn completed(start: Set<Cell>, target: Set<Cell>, trips: [Trip]) -> Plan? {
  var plan = Plan(start, target)
  for trip in trips {
    plan.add(trip) catch _ { return none }
  }

  if plan.is_complete() { plan } else { none }
}
