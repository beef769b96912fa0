// Routes a module over the surface of the others.
import ./grid { Cell }
import ./plan { Trip }
import ./rules

// The movers that aren't walled off from all of the goals, which are empty squares. This one search
// saves a failed search from each of the others.
pub fn with_access(robot: Set<Cell>, movers: [Cell], goals: Set<Cell>) -> List<Cell> {
  near = grid.padded(robot)
  air = grid.distances(goals.keys(), cell => near.has(cell) and not robot.has(cell))
  movers.filter(mover => mover.neighbors().any(cell => air.has(cell)))
}

// A trip for the first of the movers that can get to one of the goals.
pub fn first_route(robot: Set<Cell>, movers: [Cell], goals: Set<Cell>) -> Trip? {
  for mover in with_access(robot, movers, goals) {
    if route(grid.without(robot, mover), mover, cell => goals.has(cell)) is some(trip) {
      return trip
    }
  }

  none
}

// The trip with the fewest moves from `from` to any other square that is a goal.
pub fn route(still: Set<Cell>, from: Cell, is_goal: fn(Cell) -> Bool) -> Trip? {
  var came_from = Map.of_pairs([(from, from)]), next = 0
  while next < came_from.size {
    cell = came_from.key_at(next)
    for to in cell.surroundings() {
      if not rules.can_move(still, cell, to) or came_from.has(to) { continue }
      came_from[to] = cell
      if is_goal(to) { return trace_back(came_from, from, to) }
    }

    next += 1
  }

  none
}

fn trace_back(came_from: Map<Cell, Cell>, from: Cell, to: Cell) -> Trip {
  var stops: List<Cell> = [to], cell = to
  while cell != from {
    cell = came_from[cell]
    stops.push(cell)
  }

  stops.reversed()
}
