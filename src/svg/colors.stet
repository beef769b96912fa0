// The film's named colors, and what each of a module's colors means.

pub const text_color = "#cbd5e1"
pub const floor_color = "#1a2335"

pub table Status | color: Str | label: Str {
  waiting        | "#f6ae3d"  | "out of place"
  moving         | "#ffffff"  | "moving"
  placed         | "#36c9b0"  | "in place"
  stranded       | "#ff5d6c"  | "stranded"
}
