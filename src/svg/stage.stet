// Fits the grid onto the page, and draws its floor.
import ../grid { Bounds, Cell }
import ../show { Show }
import ../timeline { Scene }
import ./colors { floor_color }
import ./layout { header_height, margin, page_width }
import ./symbols { stamp }

// Sizes in pixels.
const max_stage_height = 520.0
const max_square_size = 64.0
const min_tile_size = 2.0

// Where the grid is on the page.
pub type Stage { bounds: Bounds, square_size: F64 }

// Takes in the shapes of every act, and every square that a module passes through.
pub fn Stage.new(played: Show, scenes: [Scene]) -> Stage {
  var bounds = Bounds.of(scenes[0].homes[0])
  for act in played.acts { bounds.include(act.plan.start.union(act.plan.target).keys()) }
  for scene in scenes {
    for leg in scene.legs { bounds.include(leg.waypoints.map(waypoint => waypoint.cell)) }
  }

  fit = min(
    F64(page_width - 2 * margin) / F64(bounds.width()),
    max_stage_height / F64(bounds.height()),
  )
  Stage { bounds, square_size: min(fit, max_square_size) }
}

pub fn Stage.height(self) -> F64 { @square_size * F64(@bounds.height()) }

// Places content whose unit is one square, with each square centered on its coordinates.
pub fn Stage.frame(self, content: Str) -> Text {
  left = (F64(page_width) - @square_size * F64(@bounds.width())) / 2.0
  x = F64(@bounds.left) - 0.5
  y = F64(@bounds.top) - 0.5
  """
    <g transform='translate({left.to_fixed(2)} {header_height}) scale({@square_size}) translate({-x} {-y})'>
    {@floor()}
    {content}
    </g>
    """
}

// A tile for each square. A pattern would be shorter, but a browser may take a film's pattern from
// another film, and paint nothing if that one is hidden.
fn Stage.floor(self) -> Text {
  width = @bounds.width()
  area = "x='{F64(@bounds.left) - 0.5}' y='{F64(@bounds.top) - 0.5}' "
    + "width='{width}' height='{@bounds.height()}'"

  // Tiles that are too small to tell apart blend into one shade, and there could be millions.
  if @square_size < min_tile_size { return "<rect {area} fill='{floor_color}' opacity='0.88'/>" }

  row = symbols.floor_row(width)
  var parts: List<Text> = [
    "<rect {area} fill='none'/>",
    "<defs><path id='{row}' d='M-0.39,-0.47{tile.repeat(width)}' fill='{floor_color}'/></defs>",
  ]

  for y in @bounds.top..=@bounds.bottom { parts.push(stamp(row, Cell { x: @bounds.left, y })) }

  parts.join("\n")
}

// A square of side 0.94 with round corners, and then the step to the next one.
const tile = "h.78a.08,.08 0 0 1 .08,.08v.78a.08,.08 0 0 1 -.08,.08"
  + "h-.78a.08,.08 0 0 1 -.08,-.08v-.78a.08,.08 0 0 1 .08,-.08zm1,0"
