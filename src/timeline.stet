// Works out which module is where at each moment of a plan. Time is in ticks, and a moving module
// crosses one square in each.
import ./grid { Cell }
import ./plan { Plan }

const ticks_between_trips = 2

pub data Waypoint { tick: Int, cell: Cell }

// One trip, as straight runs between the squares where it begins, turns and ends.
pub data Leg {
  module: Int,  // its position in the plan's start
  waypoints: List<Waypoint>,
}

pub fn Leg.first(self) -> Waypoint { @waypoints[0] }
pub fn Leg.last(self) -> Waypoint { @waypoints[@waypoints.size - 1] }

pub fn legs(checked: Plan) -> List<Leg> {
  var found = List<Leg>(), occupied = checked.start, places = checked.start.keys(), tick = 0
  for trip in checked.trips {
    module = places.find(trip[0]) else panic("a checked trip begins at a module")
    leg = Leg { module, waypoints: turns(plan.swept(occupied, trip), tick) }
    occupied = plan.after_trip(occupied, trip)
    places[module] = leg.last().cell
    tick = leg.last().tick + ticks_between_trips
    found.push(leg)
  }

  found
}

fn turns(path: [Cell], first_tick: Int) -> List<Waypoint> {
  var waypoints = List<Waypoint>()
  for i, cell in path {
    is_straight = 0 < i < path.size - 1
      and path[i + 1] == cell.shifted(cell.x - path[i - 1].x, cell.y - path[i - 1].y)

    if not is_straight { waypoints.push(Waypoint { tick: first_tick + i, cell }) }
  }

  waypoints
}
