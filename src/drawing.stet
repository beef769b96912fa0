// Reads the shapes that people draw as text.
import io
import ./grid { Cell }

// Some editors and scripts put this at the start of a file, even if it's there already.
const byte_order_mark = "\u{feff}"

pub type Problem = unknown_mark(Cell) | empty | in_pieces(first: Cell, apart: Cell)

fn position(cell: Cell) -> Text { "line {cell.y + 1}, column {cell.x + 1}" }

pub fn Problem.message(self) -> Text {
  match self {
    :unknown_mark(cell) => "{position(cell)}: use # for a module, and . or a space for a gap"
    :empty => "there are no modules. Draw each one as #"
    :in_pieces(first, apart) =>
      "the module at {position(apart)} isn't joined edge to edge with the one at {position(first)}"
  }
}

fn without_leading_marks(text: Str) -> Str {
  var rest = text
  while rest.strip_prefix(byte_order_mark) is some(after) { rest = after }
  rest
}

// Returns the squares that are marked #, which have to be one piece.
pub fn parse(text: Str) -> Set<Cell> {
  var cells = Set<Cell>()
  for y, line in without_leading_marks(text).lines() {
    for x, mark in line.bytes {
      match mark {
        '#' => cells.add(Cell { x, y })
        '.' | ' ' => {}
        else => fail Problem.unknown_mark(Cell { x, y })
      }
    }
  }

  match grid.pieces(cells)[..] {
    [] => fail Problem.empty
    [_] => cells
    [first, second, ..] => fail Problem.in_pieces(first.key_at(0), second.key_at(0))
  }
}

// Whether this is an ordinary file that can be read, and is a drawing, even one that's in pieces.
pub fn is_at(path: Path) -> Bool {
  (io.stat(path)?.kind == :file and is_drawn(io.reader(path))) catch _ { false }
}

// Whether the input has a #, and no character that `parse` refuses. It may be as long as a video,
// so it's read only as far as the first such character.
fn is_drawn(take input: io.Reader) -> Bool {
  var has_module = false
  while input.fill(byte_order_mark.size) > 0 and input.buffered().starts_with(byte_order_mark) {
    input.skip(byte_order_mark.size)
  }

  while input.fill(2) > 0 {
    match input.buffered() {
      ['#', ..] => has_module = true
      ['.' | ' ' | '\n', ..] | ['\r', '\n', ..] => {}
      else => return false
    }

    input.skip(1)
  }

  has_module
}
