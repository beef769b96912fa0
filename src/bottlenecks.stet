// Finds the squares that a set can't spare, by Tarjan's depth-first search for cut vertices.
import ./grid { Cell }

// A square on the search's current path.
data Visit {
  cell: Cell,
  order: Int,      // how many squares were visited before this one
  earliest: Int,   // the lowest order that this square's subtree touches
  marks: Int,      // the marked squares in its subtree, counting itself
  tried: Int = 0,  // how many of its neighbors have been looked at
}

// The squares whose removal would cut two other `marked` squares off from each other.
pub fn between(marked: Set<Cell>, within: Set<Cell>) -> Set<Cell> {
  var found = Set<Cell>(), orders = Map<Cell, Int>()
  for root in marked {
    if not orders.has(root) { search(root, marked, within, edit orders, edit found) }
  }

  found
}

// The modules that can leave without splitting the rest.
pub fn free_modules(robot: Set<Cell>) -> Set<Cell> { robot.difference(between(robot, robot)) }

// The free modules, beginning with the farthest through the robot from the given ones. Taking them
// in this order keeps the rest of the robot compact.
pub fn farthest_free(robot: Set<Cell>, from: [Cell]) -> List<Cell> {
  free = free_modules(robot)
  grid.distances(from, cell => robot.has(cell)).keys().reversed().filter(cell => free.has(cell))
}

// The root is marked, so a subtree that can only be reached through its parent needs just one mark
// to make that parent a bottleneck. The root itself needs two such subtrees.
fn search(
  root: Cell,
  marked: Set<Cell>,
  within: Set<Cell>,
  edit orders: Map<Cell, Int>,
  edit found: Set<Cell>,
) {
  var path: List<Visit> = [begin_visit(root, marked, edit orders)], branches = 0
  while path.pop() is some(visit) {
    if visit.cell.neighbors().get(visit.tried) is some(neighbor) {
      order = orders.get(neighbor)
      earliest = min(visit.earliest, order else visit.earliest)
      path.push(Visit { ..visit, earliest, tried: visit.tried + 1 })
      if order is none and within.has(neighbor) {
        path.push(begin_visit(neighbor, marked, edit orders))
      }
    } else if edit path.last() is some(parent) {
      parent.earliest = min(parent.earliest, visit.earliest)
      parent.marks += visit.marks
      if visit.marks > 0 and visit.earliest >= parent.order {
        if parent.cell == root { branches += 1 } else { found.add(parent.cell) }
      }
    }
  }

  if branches > 1 { found.add(root) }
}

fn begin_visit(cell: Cell, marked: Set<Cell>, edit orders: Map<Cell, Int>) -> Visit {
  order = orders.size
  orders[cell] = order
  Visit { cell, order, earliest: order, marks: if marked.has(cell) { 1 } else { 0 } }
}
