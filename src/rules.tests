import ./helpers { cell, squares }

test "a module slides along two neighbors, but not off the end of them" {
  floor = squares("../##")
  expect can_move(floor, cell(0, 0), cell(1, 0))
  expect not can_move(floor, cell(1, 0), cell(2, 0))
  expect not can_move(squares(".#/../#."), cell(0, 1), cell(1, 1))
}

test "a module swings around a corner only when there's room" {
  expect can_move(squares("../#."), cell(0, 0), cell(1, 1))
  expect not can_move(squares(".#/#."), cell(0, 0), cell(1, 1))
  expect not can_move(squares("../##"), cell(0, 0), cell(1, 1))
  expect not can_move(squares("#"), cell(1, 0), cell(2, 1))
}

test "a module doesn't jump or stand still" {
  expect not can_move(squares(".../###"), cell(0, 0), cell(each(0, 2), 0))
}

type Coordinate = Int where 0 <= it <= 3

test "holding together agrees with counting the pieces" (places: [(Coordinate, Coordinate)]) {
  cells = Set.of(places.map(((x, y)) => cell(x, y)))
  expect holds_together(cells) == (grid.pieces(cells).size <= 1)
}

expect holds_together(squares("###/#.#/###"))
expect not holds_together(squares("#./.#"))
