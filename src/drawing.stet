// Reads the shapes that people draw as text.
import ./drawing_spec { after_byte_order_marks, byte_order_mark, has_no_stray, is_drawing }
import ./grid { Cell }

// A shape, with the name of the file that it was read from.
pub data Drawing { name: Text, cells: Set<Cell> }

pub type Problem = stray_character(Cell) | empty | in_pieces(first: Cell, apart: Cell)

fn position(cell: Cell) -> Text { "line {cell.y + 1}, column {cell.x + 1}" }

pub fn Problem.message(self) -> Text {
  match self {
    :stray_character(cell) => "{position(cell)}: use # for a module, and . or a space for a gap"
    :empty => "there are no modules. Draw each one as #"
    :in_pieces(first, apart) =>
      "the module at {position(apart)} isn't joined edge to edge with the one at {position(first)}"
  }
}

// Returns the squares that have a #, which have to be one piece.
pub fn parse(text: Str) -> Set<Cell> {
  claim if succeeds or fails Problem.in_pieces(_, _) { is_drawing(text.bytes) }

  parse_body(without_byte_order_marks(text))
}

// Parses what comes after the byte-order marks.
fn parse_body(body: Str) -> Set<Cell> {
  require not body.starts_with(byte_order_mark)  // `lines` would drop it.

  claim if succeeds or fails Problem.in_pieces(_, _) { is_drawing(body.bytes) }

  lines = body.lines()
  var cells = Set<Cell>()
  for y, line in lines {
    invariant cells.is_empty() or any done in lines { done.bytes.has('#') }

    for x, byte in line.bytes {
      invariant every done in line.bytes[..x] { done is '#' | '.' | ' ' }

      match byte {
        '#' => cells.add(Cell { x, y })
        '.' | ' ' => {}
        else => fail Problem.stray_character(Cell { x, y })
      }
    }
  }

  proof read_by_lines(body.bytes)
  match grid.pieces(cells)[..] {
    [] => fail Problem.empty
    [_] => cells
    [first, second, ..] => fail Problem.in_pieces(first.key_at(0), second.key_at(0))
  }
}

fn without_byte_order_marks(text: Str) -> Str {
  claim result.bytes == after_byte_order_marks(text.bytes)
    and not result.starts_with(byte_order_mark)

  var rest = text
  while rest.strip_prefix(byte_order_mark) is some(after) {
    invariant after_byte_order_marks(rest.bytes) == after_byte_order_marks(text.bytes)

    rest = after
  }

  rest
}

// Byte-order marks at the start change neither the squares nor the complaint.
pub proof fn byte_order_marks_are_ignored(marked: Str, plain: Str) {
  require marked == byte_order_mark + plain

  claim if parse(plain) returns cells { parse(marked) returns same and identical(same, cells) }
  claim if parse(plain) fails problem { parse(marked) fails same and same == problem }
}

// What `parse_body` finds in the lines is true of the whole text, line ends and all.
proof fn read_by_lines(body: [u8]) {
  decreases body.size
  require every line in body.line_list() {
    every byte in line { byte is '#' | '.' | ' ' }
  }

  claim has_no_stray(body)
  claim if any line in body.line_list() { line.has('#') } { body.has('#') }

  end = body.find_or_end('\n')
  if end < body.size { read_by_lines(body[end + 1..]) }
}
