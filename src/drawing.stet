// Reads the shapes that people draw as text.
import io
import system
import ./grid { Cell }

// Some editors and scripts put this at the start of a file, even if it's there already.
const byte_order_mark = "\u{feff}"

// A shape, with the name of the file that it was read from.
pub data Drawing { name: Text, cells: Set<Cell> }

pub type Problem = stray_character(Cell) | empty | in_pieces(first: Cell, apart: Cell)

fn position(cell: Cell) -> Text { "line {cell.y + 1}, column {cell.x + 1}" }

pub fn Problem.message(self) -> Text {
  match self {
    :stray_character(cell) => "{position(cell)}: use # for a module, and . or a space for a gap"
    :empty => "there are no modules. Draw each one as #"
    :in_pieces(first, apart) =>
      "the module at {position(apart)} isn't joined edge to edge with the one at {position(first)}"
  }
}

spec fn after_byte_order_marks(contents: [u8]) -> [u8] {
  decreases contents.size

  if contents.starts_with(byte_order_mark) {
    after_byte_order_marks(contents[byte_order_mark.size..])
  } else {
    contents
  }
}

spec fn is_allowed(body: [u8], at: Int) -> Bool {
  body[at] is '#' | '.' | ' ' | '\n' or body[at] == '\r' and body.get(at + 1) == '\n'
}

spec fn has_no_stray(body: [u8]) -> Bool {
  every at in 0..body.size { is_allowed(body, at) }
}

// The files that -o has to leave alone. `parse` and `is_readable_drawing` each read a file in their
// own way, and both are held to this.
spec fn is_drawing(contents: [u8]) -> Bool {
  after_byte_order_marks(contents).has('#') and has_no_stray(after_byte_order_marks(contents))
}

// What `parse_body` finds in the lines is true of the whole text, line ends and all.
proof fn read_by_lines(body: [u8]) {
  decreases body.size
  require every line in body.line_list() {
    every byte in line { byte is '#' | '.' | ' ' }
  }

  claim has_no_stray(body)
  claim if any line in body.line_list() { line.has('#') } { body.has('#') }

  end = body.find_or_end('\n')
  if end < body.size { read_by_lines(body[end + 1..]) }
}

fn without_byte_order_marks(text: Str) -> Str {
  claim result.bytes == after_byte_order_marks(text.bytes)
    and not result.starts_with(byte_order_mark)

  var rest = text
  while rest.strip_prefix(byte_order_mark) is some(after) {
    invariant after_byte_order_marks(rest.bytes) == after_byte_order_marks(text.bytes)

    rest = after
  }

  rest
}

// Returns the squares that have a #, which have to be one piece.
pub fn parse(text: Str) -> Set<Cell> {
  claim if succeeds or fails Problem.in_pieces(_, _) { is_drawing(text.bytes) }

  parse_body(without_byte_order_marks(text))
}

fn parse_body(body: Str) -> Set<Cell> {
  require not body.starts_with(byte_order_mark)  // `lines` would drop it.

  claim if succeeds or fails Problem.in_pieces(_, _) { is_drawing(body.bytes) }

  lines = body.lines()
  var cells = Set<Cell>()
  for y, line in lines {
    invariant cells.is_empty() or any done in lines { done.bytes.has('#') }

    for x, byte in line.bytes {
      invariant every done in line.bytes[..x] { done is '#' | '.' | ' ' }

      match byte {
        '#' => cells.add(Cell { x, y })
        '.' | ' ' => {}
        else => fail Problem.stray_character(Cell { x, y })
      }
    }
  }

  proof read_by_lines(body.bytes)
  match grid.pieces(cells)[..] {
    [] => fail Problem.empty
    [_] => cells
    [first, second, ..] => fail Problem.in_pieces(first.key_at(0), second.key_at(0))
  }
}

// Byte-order marks at the start change neither the squares nor the complaint.
pub proof fn byte_order_marks_are_ignored(marked: Str, plain: Str) {
  require marked == byte_order_mark + plain

  claim if parse(plain) returns cells { parse(marked) returns same and identical(same, cells) }
  claim if parse(plain) fails problem { parse(marked) fails same and same == problem }
}

// Whether this is an ordinary file that can be read, and is a drawing, even one that's in pieces.
pub fn is_readable_drawing(path: Path) -> Bool {
  claim never uses files except [files.read]

  // A drawing is missed only if it isn't an ordinary file, or it couldn't be read.
  claim every contents: List<u8> {
    if io.holds(path.display(), contents) and is_drawing(contents) {
      result
        or io.stat failed _
        or io.reader failed _
        or io.Reader.fill failed _
        or any io.stat(looked_at) returned found { looked_at == path and found?.kind != :file }
    }
  }

  (io.stat(path)?.kind == :file and scan_finds_drawing(path)) catch _ { false }
}

// Whether the file has a #, and no character that `parse` refuses. It may be as long as a video, so
// it's read only as far as the first such character.
fn scan_finds_drawing(path: Path) -> Bool {
  claim if fails { io.reader failed _ or io.Reader.fill failed _ }
  claim every contents: List<u8> {
    if succeeds and io.holds(path.display(), contents) { result == is_drawing(contents) }
  }

  var input = io.reader(path), has_module = false
  while input.fill(byte_order_mark.size) > 0 and input.buffered().starts_with(byte_order_mark) {
    invariant input.name == path.display() and input.end == system.no_limit
    invariant every contents: List<u8> {
      if io.holds(path.display(), contents) {
        input.position() <= contents.size
          and after_byte_order_marks(contents[input.position()..])
            == after_byte_order_marks(contents)
      }
    }

    input.skip(byte_order_mark.size)
  }

  spec start = input.position()
  while input.fill(2) > 0 {
    invariant input.name == path.display() and input.end == system.no_limit
    invariant start <= input.position()
    invariant every contents: List<u8> {
      if io.holds(path.display(), contents) {
        input.position() <= contents.size
          and after_byte_order_marks(contents) == contents[start..]
          and has_module == contents[start..input.position()].has('#')
          and every at in 0..input.position() - start { is_allowed(contents[start..], at) }
      }
    }

    match input.buffered() {
      ['#', ..] => has_module = true
      ['.' | ' ' | '\n', ..] | ['\r', '\n', ..] => {}
      else => return false
    }

    input.skip(1)
  }

  has_module
}
