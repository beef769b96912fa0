import ./helpers { cell, squares }

test "distances go around what isn't allowed" {
  hook = squares("##/.#/##")
  found = distances([cell(0, 0)], other => hook.has(other))
  expect found.values() == [0, 1, 2, 3, 4]
  expect found.get(cell(0, 2)) == 4
}

test "squares that meet at a corner are separate pieces" {
  expect pieces(squares("##./..#")) == [squares("##"), squares("/..#")]
  expect pieces(squares("")).is_empty()
}
