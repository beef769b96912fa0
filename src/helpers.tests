// Helpers that the tests share.
import ./grid { Cell }

pub fn cell(x: Int, y: Int) -> Cell { Cell { x, y } }

// The squares marked # in a picture whose rows are separated by slashes.
pub fn squares(picture: Str) -> Set<Cell> {
  var cells = Set<Cell>()
  for y, row in picture.split('/').list() {
    for x, mark in row.bytes {
      if mark == '#' { cells.add(Cell { x, y }) }
    }
  }

  cells
}
