// The colors that several parts of a film share, and what each of a module's colors means.

pub const text_color = "#cbd5e1"

pub table Status | color: Str | label: Str {
  waiting        | "#f6ae3d"  | "out of place"
  moving         | "#ffffff"  | "moving"
  placed         | "#36c9b0"  | "in place"
  stranded       | "#ff5d6c"  | "stranded"
}
