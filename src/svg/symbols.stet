// The shapes that a film defines once and draws many times, and their ids.
//
// A film may be pasted into a page, where ids are shared. So each has a prefix, and means the same
// in every film.
import ../grid { Cell }
import ./colors { Status }

const prefix = "blockbot-"

pub const module = "{prefix}module"
pub const goal = "{prefix}goal"          // a square of the target
pub const landing = "{prefix}landing"    // where the moving module will stop
pub const unfilled = "{prefix}unfilled"  // a square of the target that a stuck show left empty

// A row of the floor's tiles, which the stage defines. Films differ in width, so the id has that.
pub fn floor_row(width: Int) -> Text { "{prefix}row-{width}" }

// Draws a symbol on a square.
pub fn stamp(id: Str, cell: Cell) -> Text { "<use href='#{id}' x='{cell.x}' y='{cell.y}'/>" }

pub const definitions = """
  <defs>
  <rect id='{goal}' x='-0.38' y='-0.38' width='0.76' height='0.76' rx='0.1' fill='#183d46' stroke='#2a8c82' stroke-width='0.05'/>
  <rect id='{landing}' x='-0.4' y='-0.4' width='0.8' height='0.8' rx='0.1' fill='none' stroke='#ffffff' stroke-width='0.07'/>
  <path id='{unfilled}' d='M-0.25,-0.25l0.5,0.5m0,-0.5l-0.5,0.5' stroke='{Status.stranded.color}' stroke-width='0.12' stroke-linecap='round'/>
  <g id='{module}'>
  <rect x='-0.485' y='-0.485' width='0.97' height='0.97' rx='0.14'/>
  <rect x='-0.3' y='-0.3' width='0.6' height='0.6' rx='0.1' fill='#000000' opacity='0.16'/>
  <circle r='0.09' fill='#ffffff' opacity='0.75'/>
  </g>
  </defs>
  """
