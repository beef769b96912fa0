// Finds whether a file is a drawing, without parsing it or reading more of it than it has to.
import io
import system
import ./drawing_spec { after_byte_order_marks, byte_order_mark, is_allowed, is_drawing }

// Whether this is an ordinary file that can be read, and is a drawing, even one that's in pieces.
pub fn is_readable_drawing(path: Path) -> Bool {
  claim never uses files except [files.read]

  // A drawing is missed only if it isn't an ordinary file, or it couldn't be read.
  claim every contents: List<u8> {
    if io.holds(path.display(), contents) and is_drawing(contents) {
      result
        or io.stat failed _
        or io.reader failed _
        or io.Reader.fill failed _
        or any io.stat(looked_at) returned found { looked_at == path and found?.kind != :file }
    }
  }

  (io.stat(path)?.kind == :file and scan_finds_drawing(path)) catch _ { false }
}

// Works out `is_drawing` as it reads, and fails if it can't read. The file may be as long as a
// video, so this stops at the first stray character.
fn scan_finds_drawing(path: Path) -> Bool {
  claim if fails { io.reader failed _ or io.Reader.fill failed _ }
  claim every contents: List<u8> {
    if succeeds and io.holds(path.display(), contents) { result == is_drawing(contents) }
  }

  var input = io.reader(path), has_module = false
  while input.fill(byte_order_mark.size) > 0 and input.buffered().starts_with(byte_order_mark) {
    invariant input.name == path.display() and input.end == system.no_limit
    invariant every contents: List<u8> {
      if io.holds(path.display(), contents) {
        input.position() <= contents.size
          and after_byte_order_marks(contents[input.position()..])
            == after_byte_order_marks(contents)
      }
    }

    input.skip(byte_order_mark.size)
  }

  spec start = input.position()
  while input.fill(2) > 0 {
    invariant input.name == path.display() and input.end == system.no_limit
    invariant start <= input.position()
    invariant every contents: List<u8> {
      if io.holds(path.display(), contents) {
        input.position() <= contents.size
          and after_byte_order_marks(contents) == contents[start..]
          and has_module == contents[start..input.position()].has('#')
          and every at in 0..input.position() - start { is_allowed(contents[start..], at) }
      }
    }

    match input.buffered() {
      ['#', ..] => has_module = true
      ['.' | ' ' | '\n', ..] | ['\r', '\n', ..] => {}
      else => return false
    }

    input.skip(1)
  }

  has_module
}
