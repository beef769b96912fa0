import ./helpers { cell, squares }

expect free_modules(squares("####")) == squares("#..#")
expect free_modules(squares("###/#.####/###")) == squares("###/#....#/###")

fn marked_pieces(marked: Set<Cell>, within: Set<Cell>) -> Int {
  grid.pieces(within).count(piece => piece.has_any(marked))
}

test "agrees with removing each square in turn" (gaps: u16, marks: u16) {
  var within = Set<Cell>(), marked = Set<Cell>()
  for i in 0..16 {
    if ((gaps >> i) & 1) == 1 { continue }
    within.add(cell(i % 4, i / 4))
    if ((marks >> i) & 1) == 1 { marked.add(cell(i % 4, i / 4)) }
  }

  expected = within.filter(removed => {
    others = grid.without(marked, removed)
    marked_pieces(others, grid.without(within, removed)) > marked_pieces(others, within)
  })

  expect between(marked, within) == expected
}
