// A plan is a list of trips, each of which has been checked against the rules. The planner only
// proposes trips, so it can be changed freely without putting the rules at risk.
import ./grid { Cell }
import ./rules { is_one_piece, is_slide, is_swing, touches }

// The squares where one module stops, from where it begins to where it ends. It makes one move from
// each to the next, and all the other modules stay still.
pub type Trip = List<Cell> where it.size >= 2

pub type Violation = no_module | comes_apart | illegal_move

pub type Plan {
  pub readonly start: Set<Cell>,
  pub readonly target: Set<Cell>,
  pub readonly trips: List<Trip>,
  pub readonly occupied: Set<Cell>,  // after the last trip
}
  claim identical(@occupied, replayed(@start, @trips))
  claim every i in 0..@trips.size { is_legal(replayed(@start, @trips[..i]), @trips[i]) }

  // No module is lost, and no two end up in one square.
  claim @occupied.size == @start.size

  // The module that moved is never left behind, so the whole robot is one piece after each trip.
  claim @trips.is_empty() or is_one_piece(@occupied)

pub spec fn is_legal(occupied: Set<Cell>, trip: Trip) -> Bool {
  still = grid.without(occupied, trip[0])
  occupied.has(trip[0]) and is_one_piece(still) and every i in 1..trip.size {
    is_slide(still, trip[i - 1], trip[i]) or is_swing(still, trip[i - 1], trip[i])
  }
}

pub spec fn replayed(start: Set<Cell>, trips: [Trip]) -> Set<Cell> {
  trip = trips.last() else return start
  after_trip(replayed(start, trips[..trips.size - 1]), trip)
}

// The squares that are occupied once the trip has been made.
pub fn after_trip(occupied: Set<Cell>, trip: Trip) -> Set<Cell> {
  claim every cell: Cell {
    result.has(cell) == (cell == trip[trip.size - 1] or occupied.has(cell) and cell != trip[0])
  }

  var after = grid.without(occupied, trip[0])
  after.add(trip[trip.size - 1])
  after
}

// Every square that the module passes through: its stops, and the corner of each swing.
pub fn swept(occupied: Set<Cell>, trip: Trip) -> List<Cell> {
  claim result.first() == trip.first() and result.last() == trip.last()

  // It goes edge to edge, and never through another module.
  claim if is_legal(occupied, trip) { is_clear_path(grid.without(occupied, trip[0]), result) }

  // It visits each stop in turn, with no detour.
  claim if is_legal(occupied, trip) { visits_stops(result, trip) }

  still = grid.without(occupied, trip[0])
  var path: List<Cell> = [trip[0]]
  for i in 1..trip.size {
    invariant path.first() == trip.first() and path.last() == trip[i - 1]
    invariant if is_legal(occupied, trip) {
      path.size == steps_to(trip, i - 1) + 1 and every stop in 0..i {
        steps_to(trip, stop) < path.size and path[steps_to(trip, stop)] == trip[stop]
      }
    }

    (from, to) = (trip[i - 1], trip[i])
    if from.x != to.x and from.y != to.y {
      corner = Cell { x: from.x, y: to.y }
      path.push(if still.has(corner) { Cell { x: to.x, y: from.y } } else { corner })
    }

    path.push(to)
  }

  path
}

pub spec fn is_clear_path(still: Set<Cell>, path: [Cell]) -> Bool {
  every i in 1..path.size { touches(path[i - 1], path[i]) and not still.has(path[i]) }
}

pub spec fn visits_stops(path: [Cell], trip: [Cell]) -> Bool {
  path.size == steps_to(trip, trip.size - 1) + 1
    and every stop in 0..trip.size { path.get(steps_to(trip, stop)) == trip[stop] }
}

// How many edges the module has crossed at this stop: one for each slide, and two for each swing.
spec fn steps_to(trip: [Cell], stop: Int) -> Int {
  claim result >= 0

  if not (0 < stop < trip.size) { return 0 }
  steps_to(trip, stop - 1) + if touches(trip[stop - 1], trip[stop]) { 1 } else { 2 }
}

pub fn Plan.new(start: Set<Cell>, target: Set<Cell>) -> Plan {
  claim result.start == start and result.target == target and result.trips.is_empty()

  Plan { start, target, trips: [], occupied: start }
}

pub fn Plan.add(edit self, trip: Trip) {
  claim succeeds == is_legal(old @occupied, trip)
  claim if fails { identical(self, old self) } else { @trips == old @trips + [trip] }
  claim @start == old @start and @target == old @target

  if not @occupied.has(trip[0]) { fail Violation.no_module }
  still = grid.without(@occupied, trip[0])
  if not rules.holds_together(still) { fail Violation.comes_apart }
  for i in 1..trip.size {
    if not rules.can_move(still, trip[i - 1], trip[i]) { fail Violation.illegal_move }
  }

  @occupied = after_trip(@occupied, trip)
  @trips.push(trip)

  // The last move ends beside a module that stayed still.
  proof rules.landing_joins(still, trip[trip.size - 1], @occupied)
}

pub fn Plan.is_complete(self) -> Bool {
  claim result == every cell: Cell { replayed(@start, @trips).has(cell) == @target.has(cell) }

  @occupied == @target
}

// The target's squares that have no module after the last trip.
pub fn Plan.unfilled(self) -> Set<Cell> { @target.difference(@occupied) }

pub fn Plan.move_count(self) -> Int { @trips.sum(trip => trip.size - 1) }
