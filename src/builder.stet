// Grows the target outward from where the robot overlaps it, one trip at a time.
import ./bottlenecks
import ./grid { Cell }
import ./plan { Plan, Trip }
import ./surface

// How far the robot has got.
data Progress {
  robot: Set<Cell>,
  target: Set<Cell>,
  placed: Set<Cell>,  // the modules that are on target squares
  core: Set<Cell>,    // the largest piece of those, which the rest of the target is built onto
  free: List<Cell>,   // the modules that can leave, beginning with the farthest from the core
}

fn Progress.new(robot: Set<Cell>, target: Set<Cell>) -> Progress {
  placed = robot.intersection(target)
  core = grid.pieces(placed).max_by(piece => piece.size) else Set()
  Progress { robot, target, placed, core, free: farthest_free(robot, core.keys()) }
}

// Taking the farthest modules first keeps the rest of the robot compact.
fn farthest_free(robot: Set<Cell>, from: [Cell]) -> List<Cell> {
  free = bottlenecks.free_modules(robot)
  grid.distances(from, cell => robot.has(cell)).keys().reversed().filter(cell => free.has(cell))
}

// The empty target squares beside the core that are safe to fill. One isn't safe if it's the last
// way to or from another square that still has to be filled or emptied.
fn Progress.safe_vacancies(self) -> Set<Cell> {
  both = @robot.union(@target)
  doorways = bottlenecks.between(both.difference(@placed), grid.padded(both).difference(@placed))
  @target.filter(cell => {
    not @robot.has(cell) and not doorways.has(cell) and cell.neighbors().any(it => @core.has(it))
  })
}

// A trip that takes a module from outside the target to a square of it.
fn Progress.delivery(self) -> Trip? {
  surface.first_route(@robot, @free.filter(cell => not @target.has(cell)), @safe_vacancies())
}

// A trip that extends the robot by one square toward a target that it doesn't overlap yet.
fn Progress.stride(self) -> Trip? {
  (head, goal) = grid.closest_pair(@robot, @target)
  nearer = head.neighbors().filter(cell => cell.distance(goal) < head.distance(goal))
  movers = farthest_free(@robot, [head]).filter(module => module != head)
  surface.first_route(@robot, movers, Set.of(nearer))
}

// Adds trips until the plan is complete, or no trip would help.
pub fn build(edit plan: Plan) {
  while not plan.is_complete() {
    progress = Progress(plan.occupied, plan.target)
    trip =
      (if progress.placed.is_empty() { progress.stride() } else { progress.delivery() }) else return
    plan.add(trip) catch e { panic("the builder broke a rule: {e.name}") }
  }
}
