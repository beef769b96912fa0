// Says which files are drawings, for claims to refer to. drawing.stet and drawing_file.stet each
// read a file in their own way, and both are held to this, so keep it apart from their code.

// Some editors and scripts put this at the start of a file, even if it's there already.
pub const byte_order_mark = "\u{feff}"

// Whether a file with these contents is a drawing, even one that's in pieces. These are the files
// that -o has to leave alone.
pub spec fn is_drawing(contents: [u8]) -> Bool {
  after_byte_order_marks(contents).has('#') and has_no_stray(after_byte_order_marks(contents))
}

pub spec fn after_byte_order_marks(contents: [u8]) -> [u8] {
  decreases contents.size

  if contents.starts_with(byte_order_mark) {
    after_byte_order_marks(contents[byte_order_mark.size..])
  } else {
    contents
  }
}

pub spec fn has_no_stray(body: [u8]) -> Bool {
  every at in 0..body.size { is_allowed(body, at) }
}

pub spec fn is_allowed(body: [u8], at: Int) -> Bool {
  body[at] is '#' | '.' | ' ' | '\n' or body[at] == '\r' and body.get(at + 1) == '\n'
}
