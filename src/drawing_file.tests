import system { FakeDisk }
import ./drawing

with Fs, Disk, FileInfo, FileControl = FakeDisk.new()

fn is_kept(contents: [u8]) -> Bool {
  Fs.files["file"] = contents
  is_readable_drawing("file")
}

fn is_whole_or_in_pieces(contents: [u8]) -> Bool {
  text = contents.utf8() else return false
  _ = drawing.parse(text) catch problem { return problem is :in_pieces(_, _) }
  true
}

// This tries every file of up to five of these parts.
test "a file is taken for a drawing just when it would be accepted, or is only in pieces" {
  parts: List<List<u8>> = [['#'], ['.'], ['\n'], ['\r'], ['x'], [0xef], [0xef, 0xbb, 0xbf]]
  var files: List<List<u8>> = [[]]
  for _ in 0..5 {
    files = files.flat_map(start => parts.map(part => start + part))
    misjudged = files.filter(file => is_kept(file) != is_whole_or_in_pieces(file))
    expect misjudged == []
  }
}
