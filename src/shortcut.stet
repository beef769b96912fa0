// Finds the best plan for two shapes that are at most two moves apart.
import ./grid { Cell }
import ./plan { Plan, Trip, is_legal, replayed }

// Whether these trips are legal, and turn the start into the target.
pub spec fn is_way(start: Set<Cell>, target: Set<Cell>, trips: [Trip]) -> Bool {
  (every i in 0..trips.size { is_legal(replayed(start, trips[..i]), trips[i]) })
    and replayed(start, trips) == target
}

pub spec fn moves(trips: [Trip]) -> Int { trips.sum(trip => trip.size - 1) }

// Fewer moves, or as many in no more trips.
pub spec fn is_no_worse(trips: [Trip], other: [Trip]) -> Bool {
  moves(trips) < moves(other) or moves(trips) == moves(other) and trips.size <= other.size
}

// The plan with the fewest moves, and then the fewest trips, or none if it would take more than
// two.
pub fn find(start: Set<Cell>, target: Set<Cell>) -> Plan? {
  claim if result is some(plan) { plan.start == start and plan.target == target }
  claim every way: List<Trip> {
    if moves(way) <= 2 and is_way(start, target, way) {
      result is some(plan) and plan.is_complete() and is_no_worse(plan.trips, way)
    }
  }

  (emptied, filled) = (start.difference(target).keys(), target.difference(start).keys())
  ways = candidates(emptied, filled)
  prove every way: List<Trip> {
    if moves(way) <= 2 and is_way(start, target, way) {
      any listed in ways { is_way(start, target, listed) and is_no_worse(listed, way) }
    }
  } by {
    none_is_missed(start, target, emptied, filled, ways, way)
  }

  for i, trips in ways {
    invariant every tried in 0..i { not is_way(start, target, ways[tried]) }

    if completed(start, target, trips) is some(plan) { return plan }
  }

  none
}

// Every way that two moves or fewer might empty and fill just these squares, best first.
fn candidates(emptied: [Cell], filled: [Cell]) -> List<List<Trip>> {
  claim every i in 0..result.size {
    every later in i..result.size { is_no_worse(result[i], result[later]) }
  }

  claim every way: List<Trip> {
    if is_candidate(emptied, filled, way) { result.has(way) }
  }

  match (emptied, filled) {
    ([], []) => [[]]
    ([from], [to]) => {
      var ways: List<List<Trip>> = [[[from, to]]]
      for stop in from.surroundings() { ways.push([[from, stop, to]]) }

      // Or another module goes there, and this one takes its place.
      for other in from.surroundings() { ways.push([[other, to], [from, other]]) }
      ways
    }
    ([a, b], [c, d]) => [[[a, c], [b, d]], [[b, d], [a, c]], [[a, d], [b, c]], [[b, c], [a, d]]]
    else => []
  }
}

// The plan of these trips, if they're legal and reach the target.
fn completed(start: Set<Cell>, target: Set<Cell>, trips: [Trip]) -> Plan? {
  claim (result is not none) == is_way(start, target, trips)
  claim if result is some(plan) {
    plan.start == start and plan.target == target and plan.trips == trips and plan.is_complete()
  }

  var plan = Plan(start, target)
  for i, trip in trips {
    invariant identical(plan.start, start) and plan.target == target and plan.trips == trips[..i]

    plan.add(trip) catch _ { return none }
  }

  if plan.is_complete() { plan } else { none }
}

// The rest of this file proves that the candidates leave out no way that matters.

spec fn is_candidate(emptied: [Cell], filled: [Cell], way: [Trip]) -> Bool {
  match way {
    [] => emptied.is_empty() and filled.is_empty()
    [[from, to]] => emptied == [from] and filled == [to]
    [[from, stop, to]] => emptied == [from] and filled == [to] and is_near(from, stop)
    [[a, c], [b, d]] if d == a => emptied == [b] and filled == [c] and is_near(b, a)
    [[a, c], [b, d]] => is_pair(emptied, a, b) and is_pair(filled, c, d)
    else => false
  }
}

spec fn is_pair(cells: [Cell], a: Cell, b: Cell) -> Bool { cells == [a, b] or cells == [b, a] }

spec fn is_near(a: Cell, b: Cell) -> Bool {
  a != b and (a.x - b.x).abs() <= 1 and (a.y - b.y).abs() <= 1
}

// Whether the list has each square that's in `shape` but not in `other`, just once.
spec fn lists_extras(cells: [Cell], shape: Set<Cell>, other: Set<Cell>) -> Bool {
  (every cell: Cell { cells.has(cell) == (shape.has(cell) and not other.has(cell)) })
    and every i in 0..cells.size {
      every earlier in 0..i { cells[earlier] != cells[i] }
    }
}

proof fn none_is_missed(
  start: Set<Cell>,
  target: Set<Cell>,
  emptied: [Cell],
  filled: [Cell],
  ways: [List<Trip>],
  way: [Trip],
) {
  require lists_extras(emptied, start, target), lists_extras(filled, target, start)
  require every other: List<Trip> {
    if is_candidate(emptied, filled, other) { ways.has(other) }
  }

  require moves(way) <= 2 and is_way(start, target, way)
  claim any listed in ways { is_way(start, target, listed) and is_no_worse(listed, way) }

  if start == target {
    prove is_candidate(emptied, filled, []) and is_way(start, target, [])
  } else {
    match way {
      [trip] => one_trip_fits(start, target, emptied, filled, trip)
      [first, second] if first[1] == second[0] => {
        // One module makes both moves, and could make them in one trip.
        prove first.size == 2 and second.size == 2
        joined: Trip = [first[0], first[1], second[1]]
        trips_join(start, target, first, second, joined)

        // So it's found as that one trip.
        one_trip_fits(start, target, emptied, filled, joined)
        prove ways.has([joined]) and is_no_worse([joined], way)
      }
      [first, second] => two_trips_fit(start, target, emptied, filled, first, second)
      else => {}
    }
  }
}

proof fn trips_join(start: Set<Cell>, target: Set<Cell>, first: Trip, second: Trip, joined: Trip) {
  require first.size == 2 and second.size == 2 and first[1] == second[0]
  require joined == [first[0], first[1], second[1]] and is_way(start, target, [first, second])
  claim is_way(start, target, [joined])

  prove is_legal(start, first)
  prove is_legal(plan.after_trip(start, first), second)
  prove grid.without(plan.after_trip(start, first), second[0]) == grid.without(start, first[0])
  prove is_legal(start, joined)
}

proof fn one_trip_fits(
  start: Set<Cell>,
  target: Set<Cell>,
  emptied: [Cell],
  filled: [Cell],
  trip: Trip,
) {
  require lists_extras(emptied, start, target), lists_extras(filled, target, start)
  require start != target and trip.size <= 3 and is_way(start, target, [trip])
  claim is_candidate(emptied, filled, [trip])

  prove is_legal(start, trip) and plan.after_trip(start, trip) == target

  (from, to) = (trip[0], trip[trip.size - 1])
  prove from != to and not start.has(to) and is_near(from, trip[1])
  lists_both(emptied, from, from)
  lists_both(filled, to, to)
}

proof fn two_trips_fit(
  start: Set<Cell>,
  target: Set<Cell>,
  emptied: [Cell],
  filled: [Cell],
  first: Trip,
  second: Trip,
) {
  require lists_extras(emptied, start, target), lists_extras(filled, target, start)
  require first.size == 2 and second.size == 2 and first[1] != second[0]
  require is_way(start, target, [first, second])
  claim is_candidate(emptied, filled, [first, second])

  prove is_legal(start, first)

  between = plan.after_trip(start, first)
  prove is_legal(between, second)
  prove replayed(start, [first]) == between
  prove plan.after_trip(between, second) == target
  prove is_near(first[0], first[1]) and is_near(second[0], second[1])
  prove start.has(first[0])
    and not start.has(first[1])
    and start.has(second[0])
    and first[0] != second[0]
  prove not between.has(second[1])
  if second[1] == first[0] {
    lists_both(emptied, second[0], second[0])
    lists_both(filled, first[1], first[1])
  } else {
    lists_both(emptied, first[0], second[0])
    lists_both(filled, first[1], second[1])
  }
}

proof fn lists_both(cells: [Cell], a: Cell, b: Cell) {
  require every cell: Cell { cells.has(cell) == (cell == a or cell == b) }
  require every i in 0..cells.size {
    every earlier in 0..i { cells[earlier] != cells[i] }
  }

  claim if a == b { cells == [a] } else { is_pair(cells, a, b) }
}
