// Draws a show as an animated SVG.
//
// Each element's plain attributes show the end of the film, so a viewer that can't animate still
// shows how it turned out.
//
// A film may be pasted into a page, where styles and ids are shared. So it has no style sheet, and
// takes all of its ids from svg/symbols.stet.
//
// This builds Text because Html doesn't allow data in an animation's values. Only numbers and this
// program's own words go in, so nothing needs escaping.
import ./grid { Bounds, Cell }
import ./plan { Plan }
import ./report
import ./show { Show }
import ./svg/colors { Status, text_color }
import ./svg/symbols { stamp }
import ./timeline { Leg, Scene }
import ./svg/clock { Cue, FilmClock, Key }

// Sizes in pixels.
const page_width = 960
const margin = 32
const header_height = 88
const footer_height = 64
const legend_spacing = 148
const max_stage_height = 520.0
const max_square_size = 64.0
const min_tile_size = 2.0

const floor_color = "#1a2335"

// Where the grid is on the page.
data Stage { bounds: Bounds, square_size: F64 }

// Takes in the shapes of every act, and every square that a module passes through.
fn Stage.new(played: Show, scenes: [Scene]) -> Stage {
  var bounds = Bounds.of(scenes[0].homes[0])
  for act in played.acts { bounds.include(act.plan.start.union(act.plan.target).keys()) }
  for scene in scenes {
    for leg in scene.legs { bounds.include(leg.waypoints.map(waypoint => waypoint.cell)) }
  }

  fit = min(
    F64(page_width - 2 * margin) / F64(bounds.width()),
    max_stage_height / F64(bounds.height()),
  )
  Stage { bounds, square_size: min(fit, max_square_size) }
}

fn Stage.height(self) -> F64 { @square_size * F64(@bounds.height()) }

// A tile for each square. A pattern would be shorter, but a browser may take a film's pattern from
// another film, and paint nothing if that one is hidden.
fn Stage.floor(self) -> Text {
  width = @bounds.width()
  area = "x='{F64(@bounds.left) - 0.5}' y='{F64(@bounds.top) - 0.5}' "
    + "width='{width}' height='{@bounds.height()}'"

  // Tiles that are too small to tell apart blend into one shade, and there could be millions.
  if @square_size < min_tile_size { return "<rect {area} fill='{floor_color}' opacity='0.88'/>" }

  row = symbols.floor_row(width)
  var parts: List<Text> = [
    "<rect {area} fill='none'/>",
    "<defs><path id='{row}' d='M-0.39,-0.47{tile.repeat(width)}' fill='{floor_color}'/></defs>",
  ]

  for y in @bounds.top..=@bounds.bottom { parts.push(stamp(row, Cell { x: @bounds.left, y })) }

  parts.join("\n")
}

// A square of side 0.94 with round corners, and then the step to the next one.
const tile = "h.78a.08,.08 0 0 1 .08,.08v.78a.08,.08 0 0 1 -.08,.08"
  + "h-.78a.08,.08 0 0 1 -.08,-.08v-.78a.08,.08 0 0 1 .08,-.08zm1,0"

// Places content whose unit is one square, with each square centered on its coordinates.
fn Stage.frame(self, content: Str) -> Text {
  left = (F64(page_width) - @square_size * F64(@bounds.width())) / 2.0
  x = F64(@bounds.left) - 0.5
  y = F64(@bounds.top) - 0.5
  """
    <g transform='translate({left.to_fixed(2)} {header_height}) scale({@square_size}) translate({-x} {-y})'>
    {@floor()}
    {content}
    </g>
    """
}

fn point(cell: Cell) -> Text { "{cell.x},{cell.y}" }

fn resting_status(plan: Plan, cell: Cell) -> Status {
  if plan.target.has(cell) { :placed } else { :waiting }
}

// Where a module goes during the whole film, and how its color changes.
data Track { home: Cell, end: Cell, places: List<Key> = [], colors: List<Key> = [] }

fn tracks(played: Show, scenes: [Scene]) -> List<Track> {
  var found = scenes[0].homes.map(home => Track { home, end: home })
  for act, scene in scenes {
    plan = played.acts[act].plan

    // The act before left every module in place.
    for i, home in scene.homes {
      if act > 0 and not plan.target.has(home) {
        found[i].colors.push(Key { cue: Cue { act }, value: Status.waiting.color })
      }
    }

    for leg in scene.legs { found[leg.module].follow(plan, act, leg) }
  }

  found
}

fn Track.follow(edit self, plan: Plan, act: Int, leg: Leg) {
  @end = leg.last().cell
  @places.append(leg.waypoints.map(it => Key {
    cue: Cue { act, tick: it.tick },
    value: point(it.cell),
  }))

  @colors.push(Key { cue: Cue { act, tick: leg.first().tick }, value: Status.moving.color })
  @colors.push(Key {
    cue: Cue { act, tick: leg.last().tick },
    value: resting_status(plan, @end).color,
  })
}

// A module, with all of its trips.
fn module(played: Show, clock: FilmClock, track: Track) -> Text {
  var colors = copy track.colors, color = Status.placed.color
  if not played.ending().target.has(track.end) {
    color = Status.stranded.color
    colors.push(Key { cue: clock.end(), value: color })
  }

  glide = if track.places.is_empty() { "" } else { clock.glide(track.places) }
  recolor = if colors.is_empty() {
    ""
  } else {
    clock.switch("fill", resting_status(played.acts[0].plan, track.home).color, colors)
  }

  "<use href='#{symbols.module}' transform='translate({point(track.end)})' fill='{color}'>{glide}{recolor}</use>"
}

const trail_look = "fill='none' stroke='#ffffff' stroke-opacity='0.55' stroke-width='0.14' "
  + "stroke-linecap='round' stroke-dasharray='0 0.333'"

// The way that a module is about to go, and where it will land.
fn trail(clock: FilmClock, act: Int, leg: Leg) -> Text {
  points = leg.waypoints.map(waypoint => point(waypoint.cell)).join(" ")
  content = "<polyline points='{points}' {trail_look}/>{stamp(symbols.landing, leg.last().cell)}"
  clock.display(content, Cue { act, tick: leg.first().tick }, Cue { act, tick: leg.last().tick })
}

// An act's target, which stays until the next act begins.
fn outline(clock: FilmClock, act: Int, target: Set<Cell>) -> Text {
  goals = target.map(cell => stamp(symbols.goal, cell)).join("\n")
  if clock.last_act() == 0 { return goals }
  clock.display(
    goals,
    from: if act > 0 { Cue { act } } else { none },
    until: if act < clock.last_act() { Cue { act: act + 1 } } else { none },
  )
}

// All that's on the stage, from back to front.
fn layers(played: Show, clock: FilmClock, scenes: [Scene]) -> Text {
  var parts = List<Text>()
  for act, scene in scenes {
    parts.push(outline(clock, act, played.acts[act].plan.target))
    parts.append(scene.legs.map(leg => trail(clock, act, leg)))
  }

  parts.append(tracks(played, scenes).map(track => module(played, clock, track)))

  if not played.is_complete() {
    stuck = played.ending()
    crosses = stuck.target.difference(stuck.occupied).map(cell => stamp(symbols.unfilled, cell))
    parts.push(clock.display(crosses.join(""), clock.end()))
  }

  parts.join("\n")
}

// The title, which counts the acts and their trips, and then says how the show turned out.
fn captions(played: Show, clock: FilmClock, scenes: [Scene]) -> Text {
  opening = caption(scenes[0].homes.size.with_noun("module", "modules"), text_color)
  var parts: List<Text> = [clock.display(opening, until: Cue { act: 0 })]
  for act, scene in scenes {
    heading = "Act {act + 1} of {played.length}"
    trip = if played.length == 1 { "Trip" } else { "{heading}, trip" }
    for i, leg in scene.legs {
      words = caption("{trip} {i + 1} of {scene.legs.size}", text_color)
      until = scene.legs.get(i + 1).map(next => next.first().tick) else scene.ticks()
      parts.push(
        clock.display(words, Cue { act, tick: leg.first().tick }, Cue { act, tick: until })
      )
    }

    if act < clock.last_act() {
      words = caption("{heading} done", text_color)
      parts.push(clock.display(words, Cue { act, tick: scene.ticks() }, Cue { act: act + 1 }))
    }
  }

  outcome = if played.is_complete() { Status.placed } else { Status.stranded }
  parts.push(clock.display(caption(report.headline(played), outcome.color), clock.end()))
  parts.join("\n")
}

fn caption(words: Str, color: Str) -> Text {
  "<text font-size='26' text-anchor='middle' dominant-baseline='central' fill='{color}'>{words}</text>"
}

data Entry { symbol: Text, fill: Text = "none", label: Text }

fn module_entry(status: Status) -> Entry {
  Entry { symbol: symbols.module, fill: status.color, label: status.label }
}

// A key to the colors, centered on the origin.
fn legend(played: Show) -> Text {
  var entries: List<Entry> = [
    module_entry(:waiting),
    module_entry(:moving),
    module_entry(:placed),
    Entry { symbol: symbols.goal, label: "target" },
  ]

  if not played.is_complete() {
    entries.push(module_entry(:stranded))
    entries.push(Entry { symbol: symbols.unfilled, label: "unfilled" })
  }

  var parts = List<Text>()
  for i, entry in entries {
    x = legend_spacing * i - legend_spacing * entries.size / 2 + margin
    parts.push(
      "<use href='#{entry.symbol}' fill='{entry.fill}' transform='translate({x} 0) scale(20)'/>"
    )
    parts.push("<text x='{x + 18}' y='5' font-size='16' fill='{text_color}'>{entry.label}</text>")
  }

  parts.join("\n")
}

// The animation of a complete show repeats. That of a stuck show stops where it got stuck.
pub fn render(played: Show, seconds: F64?) -> Text {
  scenes = timeline.scenes(played)
  clock = FilmClock(scenes, seconds, repeats: played.is_complete())
  stage = Stage(played, scenes)
  height = (F64(header_height + footer_height) + stage.height()).ceil()
  """
    <svg xmlns='http://www.w3.org/2000/svg' viewBox='0 0 {page_width} {height}' font-family='sans-serif'>
    <title>{report.headline(played)}</title>
    {symbols.definitions}
    <rect width='{page_width}' height='{height}' fill='#111827'/>
    {stage.frame(layers(played, clock, scenes))}
    <g transform='translate({page_width / 2} {header_height / 2})'>
    {captions(played, clock, scenes)}
    </g>
    <g transform='translate({page_width / 2} {height - F64(footer_height / 2)})'>
    {legend(played)}
    </g>
    </svg>

    """
}
