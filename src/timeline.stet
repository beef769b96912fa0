// Works out which module is where at each moment of a show. Time is in ticks, which count from the
// beginning of each act, and a moving module crosses one square in each.
import ./grid { Cell }
import ./plan { Plan, Trip, replayed }
import ./show { Show }

const ticks_between_trips = 2

pub data Waypoint { tick: Int, cell: Cell }

// One trip, as straight runs between the squares where it begins, turns and ends.
pub data Leg {
  module: Int,  // its position in the first act's start
  waypoints: List<Waypoint>,
}

pub fn Leg.first(self) -> Waypoint { @waypoints[0] }
pub fn Leg.last(self) -> Waypoint { @waypoints[@waypoints.size - 1] }

// One act.
pub data Scene {
  homes: List<Cell>,  // where each module is as it begins
  legs: List<Leg>,
}

pub fn Scene.ticks(self) -> Int { @legs.last().map(leg => leg.last().tick) else 0 }

pub fn scenes(played: Show) -> List<Scene> {
  claim result.size == played.acts.size
  claim every i in 0..result.size {
    shows_plan(result[i].homes, result[i].legs, played.acts[i].plan)
  }

  // No module jumps between two acts.
  claim every i in 1..result.size {
    result[i].homes == places_after(result[i - 1].homes, result[i - 1].legs)
  }

  var found = List<Scene>(), places = played.acts[0].plan.start.keys()
  for done, act in played.acts {
    invariant found.size == done
    invariant every i in 0..done {
      shows_plan(found[i].homes, found[i].legs, played.acts[i].plan)
    }

    invariant every i in 1..done {
      found[i].homes == places_after(found[i - 1].homes, found[i - 1].legs)
    }

    invariant if done > 0 {
      places == places_after(found[done - 1].homes, found[done - 1].legs)
    }

    invariant if done < played.acts.size { fills_once(places, played.acts[done].plan.start) }

    homes = copy places
    found.push(Scene { homes, legs: legs(act.plan, edit places) })
  }

  found
}

spec fn shows_plan(homes: [Cell], shown: [Leg], checked: Plan) -> Bool {
  // There's a leg for each trip, which shows its moves and nothing else.
  shown.size == checked.trips.size
    and (every i in 0..shown.size {
      shows_trip(shown[i], replayed(checked.start, checked.trips[..i]), checked.trips[i])
    })
    // Only one module moves at a time, and it sets off from where it was last seen.
    and takes_turns(shown)
    and (every i in 0..shown.size { begins_at_module(shown[i], places_after(homes, shown[..i])) })
    // Between legs, each square that the plan occupies has just one module, and no other has any.
    and every i in 0..=shown.size {
      fills_once(places_after(homes, shown[..i]), replayed(checked.start, checked.trips[..i]))
    }
}

// `places` has each module's square, and follows it to the end of the plan.
fn legs(checked: Plan, edit places: List<Cell>) -> List<Leg> {
  spec homes = old places

  proved require fills_once(places, checked.start)
  claim shows_plan(homes, result, checked)
  claim places == places_after(homes, result) and fills_once(places, checked.occupied)

  var found = List<Leg>(), occupied = checked.start, tick = 0
  for done, trip in checked.trips {
    invariant found.size == done and places == places_after(homes, found)
    invariant identical(occupied, replayed(checked.start, checked.trips[..done]))
    invariant takes_turns(found)
    invariant if found.last() is some(last) {
      last.waypoints.last() is some(end) and end.tick < tick
    } else {
      tick == 0
    }

    invariant every i in 0..done { begins_at_module(found[i], places_after(homes, found[..i])) }
    invariant fills_once(places, occupied)
    invariant every i in 0..=done {
      fills_once(places_after(homes, found[..i]), replayed(checked.start, checked.trips[..i]))
    }

    module = places.find(trip[0]) else panic("a checked trip begins at a module")
    leg = Leg { module, waypoints: turns(plan.swept(occupied, trip), tick) }
    occupied = plan.after_trip(occupied, trip)
    places[module] = leg.last().cell
    tick = leg.last().tick + ticks_between_trips
    found.push(leg)
  }

  found
}

fn turns(path: [Cell], first_tick: Int) -> List<Waypoint> {
  claim if not path.is_empty() { traces(result, path, first_tick) }

  var waypoints = List<Waypoint>()
  for i, cell in path {
    invariant if i > 0 {
      done = waypoints[waypoints.size - 1].tick - first_tick
      0 <= done < i
        and (i < path.size or done == i - 1)
        and waypoints[0] == Waypoint { tick: first_tick, cell: path[0] }
        and waypoints[waypoints.size - 1].cell == path[done]
        and every at in done + 1..i { goes_straight(path, at) }
    }

    is_straight = 0 < i < path.size - 1
      and path[i + 1] == cell.shifted(cell.x - path[i - 1].x, cell.y - path[i - 1].y)

    if not is_straight {
      waypoints.push(Waypoint { tick: first_tick + i, cell })
      prove if i > 0 {
        is_run(waypoints[waypoints.size - 2], waypoints[waypoints.size - 1], path, first_tick)
      } by {
        straight_run(waypoints[waypoints.size - 2], waypoints[waypoints.size - 1], path, first_tick)
      }
    }
  }

  waypoints
}

// The leg goes edge to edge through each of the trip's stops, with no detour, and never through
// another module.
spec fn shows_trip(leg: Leg, occupied: Set<Cell>, trip: Trip) -> Bool {
  leg.waypoints.first() is some(first) and any path: List<Cell> {
    traces(leg.waypoints, path, first.tick)
      and plan.visits_stops(path, trip)
      and plan.is_clear_path(grid.without(occupied, trip[0]), path)
  }
}

// The first leg begins at tick 0, and each of the others after the one before it has ended.
spec fn takes_turns(legs: [Leg]) -> Bool {
  every i in 0..legs.size {
    legs[i].waypoints.first() is some(first)
      and if i == 0 {
        first.tick == 0
      } else {
        legs[i - 1].waypoints.last() is some(previous) and previous.tick < first.tick
      }
  }
}

spec fn begins_at_module(leg: Leg, places: [Cell]) -> Bool {
  leg.waypoints.first() is some(first) and places.get(leg.module) == first.cell
}

// Where each module is, by its number, once these legs have been shown.
spec fn places_after(homes: [Cell], legs: [Leg]) -> [Cell] {
  claim result.size == homes.size

  leg = legs.last() else return homes
  before = places_after(homes, legs[..legs.size - 1])
  end = leg.waypoints.last() else return before
  if 0 <= leg.module < before.size { before.with_item_at(leg.module, end.cell) } else { before }
}

spec fn fills_once(places: [Cell], occupied: Set<Cell>) -> Bool {
  (every cell: Cell { places.has(cell) == occupied.has(cell) }) and every i in 0..places.size {
    every j in 0..i { places[i] != places[j] }
  }
}

// A module that moves evenly from each waypoint to the next goes along the whole path, a square in
// each tick.
spec fn traces(waypoints: [Waypoint], path: [Cell], first_tick: Int) -> Bool {
  waypoints.first() is some(first)
    and waypoints.last() is some(last)
    and first.tick == first_tick
    and last.tick == first_tick + path.size - 1
    and first.cell == path.first()
    and last.cell == path.last()
    and every i in 1..waypoints.size { is_run(waypoints[i - 1], waypoints[i], path, first_tick) }
}

spec fn is_run(from: Waypoint, to: Waypoint, path: [Cell], first_tick: Int) -> Bool {
  from.tick < to.tick and every tick in from.tick..=to.tick {
    path.get(tick - first_tick) is some(cell) and is_shown_at(from, to, tick, cell)
  }
}

// Whether moving evenly between two waypoints, as a browser does, puts a module on this square.
spec fn is_shown_at(from: Waypoint, to: Waypoint, tick: Int, cell: Cell) -> Bool {
  (elapsed, whole) = (tick - from.tick, to.tick - from.tick)
  (cell.x - from.cell.x) * whole == (to.cell.x - from.cell.x) * elapsed
    and (cell.y - from.cell.y) * whole == (to.cell.y - from.cell.y) * elapsed
}

spec fn goes_straight(path: [Cell], at: Int) -> Bool {
  0 < at < path.size - 1
    and path[at + 1].x - path[at].x == path[at].x - path[at - 1].x
    and path[at + 1].y - path[at].y == path[at].y - path[at - 1].y
}

// Leaving out the squares where the path goes straight on doesn't change where the module is shown.
proof fn straight_run(from: Waypoint, to: Waypoint, path: [Cell], first_tick: Int) {
  require first_tick <= from.tick < to.tick < first_tick + path.size
  require from.cell == path[from.tick - first_tick], to.cell == path[to.tick - first_tick]
  require every at in from.tick - first_tick + 1..to.tick - first_tick { goes_straight(path, at) }
  claim is_run(from, to, path, first_tick)

  start = from.tick - first_tick
  prove every tick in from.tick..=to.tick {
    is_shown_at(from, to, tick, path[tick - first_tick])
  } by {
    even_steps(path, start, tick - from.tick)
    even_steps(path, start, to.tick - from.tick)
  }
}

proof fn even_steps(path: [Cell], start: Int, count: Int) {
  require 0 <= start < path.size - 1, 0 <= count < path.size - start
  require every at in start + 1..start + count { goes_straight(path, at) }
  claim path[start + count].x - path[start].x == count * (path[start + 1].x - path[start].x)
  claim path[start + count].y - path[start].y == count * (path[start + 1].y - path[start].y)

  if count >= 2 {
    even_steps(path, start, count - 1)
    even_steps(path, start, count - 2)
  }
}
