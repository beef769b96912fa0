// Takes away the modules that a drawing has too many of.
import ./bottlenecks
import ./drawing { Drawing }
import ./grid { Cell }
import ./rules

// How many modules were taken from a drawing.
pub data Loss { name: Text, modules: Int }

// The shapes that stand for a show's drawings.
pub data Fitted {
  start: Drawing,
  targets: List<Drawing>,
  losses: List<Loss>,  // in the order given, and only one for a drawing that's given twice
}

// Trims each drawing to the size of the smallest.
pub fn fit(start: Drawing, targets: [Drawing]) -> Fitted {
  // Every shape ends with as many modules as the smallest drawing has.
  claim result.start.cells.size == start.cells.size
    or any target in targets { result.start.cells.size == target.cells.size }
  claim result.targets.size == targets.size
    and every shape in result.targets { shape.cells.size == result.start.cells.size }

  claim stands_for(result.start, start, result.losses)
  claim every i in 0..targets.size { stands_for(result.targets[i], targets[i], result.losses) }
  claim if sizes_agree(start, targets) {
    identical(result.start, start)
      and (every i in 0..targets.size { identical(result.targets[i], targets[i]) })
      and result.losses.is_empty()
  }

  size = min(start.cells.size, targets.map(target => target.cells.size).min() else start.cells.size)
  var losses = List<Loss>()
  Fitted {
    start: trim(start, size, edit losses),
    targets: targets.map(target => trim(target, size, edit losses)),
    losses,
  }
}

pub spec fn sizes_agree(start: Drawing, targets: [Drawing]) -> Bool {
  every target in targets { target.cells.size == start.cells.size }
}

// The shape is the drawing itself, or else one piece of it, and then what it lost is listed.
spec fn stands_for(shape: Drawing, drawn: Drawing, losses: [Loss]) -> Bool {
  identical(shape, drawn)
    or shape.name == drawn.name
      and shape.cells.size < drawn.cells.size
      and drawn.cells.has_all(shape.cells)
      and rules.is_one_piece(shape.cells)
      and any loss in losses {
        loss.name == drawn.name and loss.modules == drawn.cells.size - shape.cells.size
      }
}

fn trim(drawn: Drawing, size: Int, edit losses: List<Loss>) -> Drawing {
  if drawn.cells.size == size { return drawn }
  losses.push_unique(Loss { name: drawn.name, modules: drawn.cells.size - size })
  Drawing { name: drawn.name, cells: trimmed(drawn.cells, size) }
}

// The shape, with only `size` of its modules. The farthest from its center go first, but one is
// passed over for as long as the rest would come apart without it.
fn trimmed(drawn: Set<Cell>, size: Int) -> Set<Cell> {
  require 1 <= size <= drawn.size
  claim result.size == size and drawn.has_all(result) and rules.is_one_piece(result)

  order = farthest_first(drawn)

  // If the nearest modules are one piece, the loop would end with just those, so skip its searches.
  nearest = Set.of(order.last_items(size))
  var kept = if rules.holds_together(nearest) { nearest } else { copy drawn }
  while kept.size > size {
    invariant kept.size >= size and drawn.has_all(kept)

    free = bottlenecks.free_modules(kept)
    leaving = order.first_where(cell => free.has(cell)) else panic("every shape has a free module")
    kept.swap_remove(leaving)
  }

  // The planner breaks ties by the order of the squares, so they stay in the order that they're
  // read.
  shape = drawn.filter(cell => kept.has(cell))
  proof same_size(shape, kept)
  if not rules.holds_together(shape) { panic("trimming split a shape") }
  shape
}

proof fn same_size(a: Set<Cell>, b: Set<Cell>) {
  require a.has_all(b), b.has_all(a)
  claim a.size == b.size
}

// By distance from the mean of the squares. Ties go to the lowest, then the rightmost.
fn farthest_first(drawn: Set<Cell>) -> List<Cell> {
  claim result.size == drawn.size and result.all_distinct(cell => cell)
  claim every cell in result { drawn.has(cell) }

  cells = drawn.keys()
  (total_x, total_y) = (cells.sum(cell => cell.x), cells.sum(cell => cell.y))
  cells.sorted_by(cell => {
    // Scaled by the number of squares, the distances are whole, so that ties are exact.
    dx = i128(cell.x) * cells.size - total_x
    dy = i128(cell.y) * cells.size - total_y
    (-(dx * dx + dy * dy), -cell.y, -cell.x)
  })
}
