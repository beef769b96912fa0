import ./helpers { cell, squares }
import ./rules

test "dots, spaces and blank lines all keep their place" {
  expect parse("\n .#\n ##  \n\n") == squares("/..#/.##")
}

test "a file from Windows reads the same" {
  expect parse("\u{feff}#.\r\n##\r\n") == squares("#/##")
}

test "a drawing that isn't one robot is refused" {
  expect parse("##\n#x") fails Problem.stray_character(cell(1, 1))
  expect parse("#\t#") fails Problem.stray_character(cell(1, 0))
  expect parse(each("", "..\n \n")) fails Problem.empty
  expect parse("#.\n.#") fails Problem.in_pieces(cell(0, 0), cell(1, 1))
}

test "any text is read or refused" (text: Text) {
  cells = parse(text) catch _ { return }
  expect cells.size == text.count("#")
}

type Square = module | dot | space

test "a drawing is read square for square, and accepted just when it's one piece" (
  rows: [[Square; 3]; 3],
) {
  var text = "", cells = Set<Cell>()
  for y, row in rows {
    for x, square in row {
      text.add(["#", ".", " "][Int(square)])
      if square == :module { cells.add(cell(x, y)) }
    }

    text.add("\n")
  }

  if cells.is_empty() {
    expect parse(text) fails Problem.empty
  } else if rules.holds_together(cells) {
    expect parse(text) == cells
  } else {
    expect parse(text) fails Problem.in_pieces(_, _)
  }
}
