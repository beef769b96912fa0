// Generated files that are drawings, or nearly so.

pub type Piece = module | dot | space | line_end | windows_line_end
pub type Stray = letter | tab | nul | lone_return | late_mark | accent | not_utf8 | part_of_mark

// How many byte-order marks come first. The longer runs have one that's split between two chunks.
pub table ByteOrderMarks | count: Int {
  zero                   | 0
  one                    | 1
  two                    | 2
  three                  | 3
  page                   | 1366
  many_pages             | 50_000
}

pub fn ByteOrderMarks.bytes(self) -> List<u8> { "\u{feff}".repeat(@count).into_bytes() }

fn Piece.bytes(self) -> [u8] { ["#", ".", " ", "\n", "\r\n"][Int(self)].bytes }

fn Stray.bytes(self) -> List<u8> {
  match self {
    :not_utf8 => [0xff]
    :part_of_mark => [0xef, 0xbb]
    else => copy ["x", "\t", "\u{0}", "\r.", ".\u{feff}", "é"][Int(self)].bytes
  }
}

// A file's contents, which have at most one flaw.
pub data Sketch { before: List<Piece>, stray: Stray?, after: List<Piece> }

pub fn Sketch.bytes(self) -> List<u8> {
  var contents = List<u8>()
  for piece in @before { contents.extend(piece.bytes()) }
  if @stray is some(it) { contents.extend(it.bytes()) }
  for piece in @after { contents.extend(piece.bytes()) }
  contents
}
