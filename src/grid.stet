// The squares of an unbounded grid, and searches over sets of them.

// x counts to the right, and y counts down.
pub data Cell { x: Int, y: Int }

pub fn Cell.shifted(self, dx: Int, dy: Int) -> Cell { Cell { x: @x + dx, y: @y + dy } }

// The number of steps between two squares, without diagonals.
pub fn Cell.distance(self, other: Cell) -> Int { (@x - other.x).abs() + (@y - other.y).abs() }

// The four squares that share an edge with this one.
pub fn Cell.neighbors(self) -> [Cell; 4] {
  [@shifted(1, 0), @shifted(0, 1), @shifted(-1, 0), @shifted(0, -1)]
}

// The eight squares that share an edge or a corner with this one.
pub fn Cell.surroundings(self) -> [Cell; 8] {
  [right, down, left, up] = @neighbors()
  [right, down, left, up, @shifted(1, 1), @shifted(-1, 1), @shifted(-1, -1), @shifted(1, -1)]
}

// The number of steps from the nearest source to each square that can be reached by crossing edges
// into squares that are `allowed`. The entries are in order of distance.
pub fn distances(sources: [Cell], allowed: fn(Cell) -> Bool) -> Map<Cell, Int> {
  var found = Map.of(sources, source => (source, 0)), next = 0
  while next < found.size {
    cell = found.key_at(next)
    distance = found.value_at(next) + 1
    for neighbor in cell.neighbors() {
      if allowed(neighbor) and not found.has(neighbor) { found[neighbor] = distance }
    }

    next += 1
  }

  found
}

// Splits the squares into groups that hold together by their edges.
pub fn pieces(cells: Set<Cell>) -> List<Set<Cell>> {
  var found = List<Set<Cell>>(), seen = Set<Cell>()
  for cell in cells {
    if seen.has(cell) { continue }
    piece = Set.of(distances([cell], other => cells.has(other)).keys())
    seen.add_all(piece)
    found.push(piece)
  }

  found
}

pub fn without(cells: Set<Cell>, removed: Cell) -> Set<Cell> {
  claim every cell: Cell { result.has(cell) == (cells.has(cell) and cell != removed) }

  var rest = copy cells
  rest.swap_remove(removed)
  rest
}

// The squares, together with all those around them.
pub fn padded(cells: Set<Cell>) -> Set<Cell> {
  var wider = copy cells
  for cell in cells { wider.extend(cell.surroundings()) }
  wider
}

// A square from each set, as close to each other as any.
pub fn closest_pair(first: Set<Cell>, second: Set<Cell>) -> (Cell, Cell) {
  require not first.is_empty(), not second.is_empty()

  var best = (first.key_at(0), second.key_at(0))
  for a in first {
    for b in second {
      if a.distance(b) < best.0.distance(best.1) { best = (a, b) }
    }
  }

  best
}

// A rectangle of squares, including all four edges.
pub data Bounds { left: Int, top: Int, right: Int, bottom: Int }

pub fn Bounds.of(cell: Cell) -> Bounds {
  Bounds { left: cell.x, top: cell.y, right: cell.x, bottom: cell.y }
}

pub fn Bounds.width(self) -> Int { @right - @left + 1 }
pub fn Bounds.height(self) -> Int { @bottom - @top + 1 }

pub fn Bounds.include(edit self, cells: [Cell]) {
  for cell in cells {
    @left = min(@left, cell.x)
    @top = min(@top, cell.y)
    @right = max(@right, cell.x)
    @bottom = max(@bottom, cell.y)
  }
}
