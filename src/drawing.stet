// Reads the shapes that people draw as text.
import ./grid { Cell }

pub type Problem = unknown_mark(Cell) | empty | in_pieces(first: Cell, apart: Cell)

fn position(cell: Cell) -> Text { "line {cell.y + 1}, column {cell.x + 1}" }

pub fn Problem.message(self) -> Text {
  match self {
    :unknown_mark(cell) => "{position(cell)}: use # for a module, and . or a space for a gap"
    :empty => "there are no modules. Draw each one as #"
    :in_pieces(first, apart) =>
      "the module at {position(apart)} isn't joined edge to edge with the one at {position(first)}"
  }
}

// Returns the squares that are marked #, which have to be one piece.
pub fn parse(text: Str) -> Set<Cell> {
  var cells = Set<Cell>()

  // Some editors begin a file with a byte-order mark.
  for y, line in text.trim_prefix("\u{feff}").lines() {
    for x, mark in line.bytes {
      match mark {
        '#' => cells.add(Cell { x, y })
        '.' | ' ' => {}
        else => fail Problem.unknown_mark(Cell { x, y })
      }
    }
  }

  match grid.pieces(cells)[..] {
    [] => fail Problem.empty
    [_] => cells
    [first, second, ..] => fail Problem.in_pieces(first.key_at(0), second.key_at(0))
  }
}
