// Grows the target outward from where the robot overlaps it, one trip at a time.
import ./bottlenecks
import ./grid { Cell }
import ./plan { Plan, Trip }
import ./surface

// How far the robot has got.
data Progress {
  robot: Set<Cell>,
  target: Set<Cell>,
  placed: Set<Cell>,  // the modules that are on target squares
  core: Set<Cell>,    // the largest piece of those, which the rest of the target is built onto
  free: List<Cell>,   // the modules that can leave, beginning with the farthest from the core
}

fn Progress.new(robot: Set<Cell>, target: Set<Cell>) -> Progress {
  placed = robot.intersection(target)
  core = grid.pieces(placed).max_by(piece => piece.size) else Set()
  Progress { robot, target, placed, core, free: bottlenecks.farthest_free(robot, core.keys()) }
}

// The empty target squares that are safe to fill. One isn't safe if it's the last way to or from
// another square that still has to be filled or emptied.
fn Progress.safe_vacancies(self, leaving: Cell? = none) -> Set<Cell> {
  walls = @placed.filter(cell => cell != leaving)
  both = @robot.union(@target)
  doorways = bottlenecks.between(both.difference(walls), grid.padded(both).difference(walls))
  @target.difference(@robot).difference(doorways)
}

fn Progress.beside_core(self, cells: Set<Cell>, leaving: Cell? = none) -> Set<Cell> {
  cells.filter(cell => cell.neighbors().any(side => @core.has(side) and side != leaving))
}

// A trip that takes a module from outside the target to a square of it. The most enclosed squares
// beside the core come first. Just filling the nearest would grow long arms, which later trips have
// to go around.
fn Progress.delivery(self) -> Trip? {
  movers = @free.filter(cell => not @target.has(cell))
  safe = @safe_vacancies()
  frontier = @beside_core(safe)
  most = frontier.map(cell => @enclosure(cell)).max()
  surface.first_route(@robot, movers, frontier.filter(cell => @enclosure(cell) == most))
    else surface.first_route(@robot, movers, frontier)
    else surface.first_route(@robot, movers, safe)
}

fn Progress.enclosure(self, cell: Cell) -> Int { cell.surroundings().count(it => @robot.has(it)) }

// A trip that moves a module from one target square to another, to release the modules that are out
// of place. Those may be holding a part of the robot that's apart from the core, so such parts go
// first. Or they may be walled in, so next comes a tunnel toward them.
fn Progress.rearrangement(self, pinned: Set<Cell>) -> Trip? {
  depths = grid.distances(@robot.difference(@target).keys(), cell => @robot.has(cell))
  movers = @free
    .filter(cell => @placed.has(cell) and not pinned.has(cell))
    .sorted_by(cell => if @core.has(cell) { depths[cell] } else { 0 })

  for mover in surface.with_access(@robot, movers, @target.difference(@robot)) {
    goals = @beside_core(@safe_vacancies(leaving: mover), leaving: mover)
    if surface.first_route(@robot, [mover], goals) is some(trip) { return trip }
  }

  none
}

// A trip that extends the robot by one square toward a target that it doesn't overlap yet.
fn Progress.stride(self) -> Trip? {
  (head, goal) = grid.closest_pair(@robot, @target)
  nearer = head.neighbors().filter(cell => cell.distance(goal) < head.distance(goal))
  movers = bottlenecks.farthest_free(@robot, [head]).filter(module => module != head)
  surface.first_route(@robot, movers, Set.of(nearer))
}

fn Progress.next_trip(self, pinned: Set<Cell>) -> Trip? {
  if @placed.is_empty() { @stride() } else { @delivery() else @rearrangement(pinned) }
}

// Adds trips until the plan is complete, or no trip would help. This always ends: a stride shortens
// the gap, a delivery places a module, and a rearrangement pins one for good.
pub fn build(start: Set<Cell>, target: Set<Cell>) -> Plan {
  var plan = Plan(start, target), pinned = Set<Cell>()
  while not plan.is_complete() {
    progress = Progress(plan.occupied, target)
    trip = progress.next_trip(pinned) else break
    if target.has(trip[0]) { pinned.add(trip[trip.size - 1]) }
    plan.add(trip) catch e { panic("the builder broke a rule: {e.name}") }
  }

  plan
}
