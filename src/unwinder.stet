// Pulls a tangled shape out into a straight tail, one module at a time. A shape that's been pulled
// out all the way is a line, and any line can be rebuilt into any other.
import ./bottlenecks
import ./grid { Cell }
import ./plan { Plan, Trip }
import ./surface

// A plan that moves `length` of the modules into a tail on the shape's right, or as many as it can.
// It has no target.
pub fn unwind(shape: Set<Cell>, length: Int) -> Plan {
  var plan = Plan(shape, Set())
  root = shape.keys().max_by(cell => cell.x) else panic("a shape has at least one module")
  var tip = root
  while tip.x - root.x < length {
    next = tip.shifted(1, 0)
    movers = bottlenecks.farthest_free(plan.occupied, [root])
      .filter(cell => cell.x <= root.x and cell != root)

    trip = surface.first_route(plan.occupied, movers, Set.of([next]))
      else loosening(plan.occupied, movers, root)
      else break

    plan.add(trip) catch e { panic("the unwinder broke a rule: {e.name}") }
    if plan.occupied.has(next) { tip = next }
  }

  plan
}

// When every free module is shut in a hole, this moves one within its hole. That soon closes a
// loop, which frees a module on the outside. Each such trip lowers the sum of the modules'
// distances from the root, so they can't go on forever.
fn loosening(robot: Set<Cell>, movers: [Cell], root: Cell) -> Trip? {
  total = grid.distances([root], cell => robot.has(cell)).values().sum()
  for mover in movers {
    still = grid.without(robot, mover)
    depths = grid.distances([root], cell => still.has(cell))
    allowance = total - depths.values().sum()
    trip = surface.route(still, mover, cell => {
      cell.neighbors().any(side => depths.get(side) is some(depth) and depth + 1 < allowance)
    })

    if trip is not none { return trip }
  }

  none
}
