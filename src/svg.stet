// Draws a plan as an animated SVG.
//
// Each element's plain attributes show the end of the plan, so a viewer that can't animate still
// shows how it turned out.
//
// This builds Text because Html doesn't allow data in an animation's values. Only numbers and this
// program's own words go in, so nothing needs escaping.
import ./grid { Bounds, Cell }
import ./plan { Plan }
import ./report
import ./show { Act, Show }
import ./timeline { Leg }

// Sizes in pixels.
const page_width = 960
const margin = 32
const header_height = 88
const footer_height = 64
const legend_spacing = 148
const max_stage_height = 520.0
const max_square_size = 64.0

// How long the first and last shapes are held.
const opening_seconds = 1.0
const closing_seconds = 3.0

// Unless a length is asked for, a short plan plays at this pace, and a long one is sped up to fit.
const ticks_per_second = 12.0
const max_default_seconds = 60.0

const moving_color = "#ffffff"
const text_color = "#cbd5e1"

table Status | color: Str | label: Str {
  waiting    | "#f6ae3d"  | "out of place"
  placed     | "#36c9b0"  | "in place"
  stranded   | "#ff5d6c"  | "stranded"
}

// Every animation runs for the whole film, and gives its times as fractions of that.
data Film {
  ticks: Int,
  seconds: F64,  // how long those ticks take
  repeats: Bool,
}

fn Film.new(legs: [Leg], seconds: F64?, repeats: Bool) -> Film {
  ticks = legs.last().map(leg => leg.last().tick) else 0
  natural = min(F64(ticks) / ticks_per_second, max_default_seconds)
  Film { ticks, seconds: if ticks == 0 { 0.0 } else { seconds else natural }, repeats }
}

fn Film.total_seconds(self) -> F64 { opening_seconds + @seconds + closing_seconds }

fn Film.key_time(self, tick: Int) -> Text {
  elapsed = if tick == 0 { 0.0 } else { @seconds * F64(tick) / F64(@ticks) }

  // The digits grow with the plan and with its length in seconds, so that rounding never merges two
  // ticks or shortens a pause.
  digits = max("{@ticks}".size, @total_seconds().to_fixed(0).size) + 3
  ((opening_seconds + elapsed) / @total_seconds()).to_fixed(digits)
}

// The value that an attribute has at a tick.
data Key { tick: Int, value: Text }

fn Film.timing(self, values: [Text], times: [Text]) -> Text {
  repeat_count = if @repeats { "indefinite" } else { "1" }
  "values='{values.join(";")}' keyTimes='{times.join(";")}' "
    + "dur='{@total_seconds().to_fixed(3)}s' repeatCount='{repeat_count}'"
}

// Moves evenly from each key's position to the next.
fn Film.glide(self, keys: [Key]) -> Text {
  values = keys.map(key => key.value)
  timing = @timing(
    values.first_items(1) + values + values.last_items(1),
    [Text("0")] + keys.map(key => @key_time(key.tick)) + [Text("1")],
  )

  "<animateTransform attributeName='transform' type='translate' {timing}/>"
}

// Switches an attribute from its first value to each key's in turn.
fn Film.switch(self, attribute: Str, first: Text, keys: [Key]) -> Text {
  timing = @timing(
    [first] + keys.map(key => key.value),
    [Text("0")] + keys.map(key => @key_time(key.tick)),
  )

  "<animate attributeName='{attribute}' calcMode='discrete' {timing}/>"
}

// Shows the content between two ticks. Without one, it shows from the beginning or until the end.
fn Film.show(self, content: Str, from: Int? = none, until: Int? = none) -> Text {
  var keys = List<Key>()
  if from is some(tick) { keys.push(Key { tick, value: "visible" }) }
  if until is some(tick) { keys.push(Key { tick, value: "hidden" }) }
  at_start = if from is none { "visible" } else { "hidden" }
  at_end = if until is none { "visible" } else { "hidden" }
  "<g visibility='{at_end}'>{@switch("visibility", at_start, keys)}{content}</g>"
}

// Where the grid is on the page.
data Stage { bounds: Bounds, square_size: F64 }

// Takes in the two shapes and every square that a module passes through.
fn Stage.new(plan: Plan, legs: [Leg]) -> Stage {
  var bounds = Bounds.of(plan.start.key_at(0))
  bounds.include(plan.start.union(plan.target).keys())
  for leg in legs { bounds.include(leg.waypoints.map(waypoint => waypoint.cell)) }
  fit = min(
    F64(page_width - 2 * margin) / F64(bounds.width()),
    max_stage_height / F64(bounds.height()),
  )
  Stage { bounds, square_size: min(fit, max_square_size) }
}

fn Stage.height(self) -> F64 { @square_size * F64(@bounds.height()) }

// Places content whose unit is one square, with each square centered on its coordinates.
fn Stage.frame(self, content: Str) -> Text {
  left = (F64(page_width) - @square_size * F64(@bounds.width())) / 2.0
  x = F64(@bounds.left) - 0.5
  y = F64(@bounds.top) - 0.5
  """
    <g transform='translate({left.to_fixed(2)} {header_height}) scale({@square_size}) translate({-x} {-y})'>
    <rect x='{x}' y='{y}' width='{@bounds.width()}' height='{@bounds.height()}' fill='url(#floor)'/>
    {content}
    </g>
    """
}

fn point(cell: Cell) -> Text { "{cell.x},{cell.y}" }

fn resting_status(plan: Plan, cell: Cell) -> Status {
  if plan.target.has(cell) { :placed } else { :waiting }
}

// A module, with all of its trips.
fn module(plan: Plan, film: Film, home: Cell, legs: [Leg]) -> Text {
  var places = List<Key>(), colors = List<Key>(), end = home
  for leg in legs {
    end = leg.last().cell
    places.append(leg.waypoints.map(it => Key { tick: it.tick, value: point(it.cell) }))
    colors.push(Key { tick: leg.first().tick, value: moving_color })
    colors.push(Key { tick: leg.last().tick, value: resting_status(plan, end).color })
  }

  var color = resting_status(plan, end).color
  if not plan.target.has(end) {
    color = Status.stranded.color
    colors.push(Key { tick: film.ticks, value: color })
  }

  glide = if places.is_empty() { "" } else { film.glide(places) }
  recolor = if colors.is_empty() {
    ""
  } else {
    film.switch("fill", resting_status(plan, home).color, colors)
  }

  "<use href='#module' transform='translate({point(end)})' fill='{color}'>{glide}{recolor}</use>"
}

// The way that a module is about to go, and where it will land.
fn trail(film: Film, leg: Leg) -> Text {
  points = leg.waypoints.map(waypoint => point(waypoint.cell)).join(" ")
  content = "<polyline class='trail' points='{points}'/>{stamp("landing", leg.last().cell)}"
  film.show(content, leg.first().tick, leg.last().tick)
}

fn stamp(id: Str, cell: Cell) -> Text { "<use href='#{id}' x='{cell.x}' y='{cell.y}'/>" }

fn scene(plan: Plan, film: Film, legs: [Leg]) -> Text {
  var parts = plan.target.map(cell => stamp("goal", cell))
  parts.append(legs.map(leg => trail(film, leg)))

  var legs_by_module = List.filled(plan.start.size, List<Leg>())
  for leg in legs { legs_by_module[leg.module].push(leg) }
  for i, home in plan.start.keys() { parts.push(module(plan, film, home, legs_by_module[i])) }

  if not plan.is_complete() {
    crosses = plan.target.difference(plan.occupied).map(cell => stamp("unfilled", cell))
    parts.push(film.show(crosses.join(""), film.ticks))
  }

  parts.join("\n")
}

// The title, which counts the trips and then says how the plan turned out.
fn captions(plan: Plan, film: Film, legs: [Leg]) -> Text {
  opening = caption(plan.start.size.with_noun("module", "modules"), text_color)
  var parts: List<Text> = [film.show(opening, until: 0)]
  for i, leg in legs {
    until = legs.get(i + 1).map(next => next.first().tick) else film.ticks
    parts.push(
      film.show(caption("Trip {i + 1} of {legs.size}", text_color), leg.first().tick, until)
    )
  }

  outcome = if plan.is_complete() { Status.placed } else { Status.stranded }
  parts.push(film.show(caption(report.headline(plan), outcome.color), film.ticks))
  parts.join("\n")
}

fn caption(words: Str, color: Str) -> Text { "<text class='caption' fill='{color}'>{words}</text>" }

// A key to the colors, centered on the origin.
fn legend(plan: Plan) -> Text {
  var entries: List<(Str, Str, Str)> = [
    ("module", Status.waiting.color, Status.waiting.label),
    ("module", moving_color, "moving"),
    ("module", Status.placed.color, Status.placed.label),
    ("goal", "none", "target"),
  ]

  if not plan.is_complete() {
    entries.push(("module", Status.stranded.color, Status.stranded.label))
    entries.push(("unfilled", "none", "unfilled"))
  }

  var parts = List<Text>()
  for i, (id, color, label) in entries {
    x = legend_spacing * i - legend_spacing * entries.size / 2 + margin
    parts.push("<use href='#{id}' fill='{color}' transform='translate({x} 0) scale(20)'/>")
    parts.push("<text x='{x + 18}' y='5' font-size='16' fill='{text_color}'>{label}</text>")
  }

  parts.join("\n")
}

// The animation of a complete plan repeats. That of a stuck plan stops where it got stuck.
pub fn render(plan: Plan, seconds: F64?) -> Text {
  legs = timeline.scenes(Show([Act { from: "", to: "", plan }], 1))[0].legs
  film = Film(legs, seconds, repeats: plan.is_complete())
  stage = Stage(plan, legs)
  height = (F64(header_height + footer_height) + stage.height()).ceil()
  """
    <svg xmlns='http://www.w3.org/2000/svg' viewBox='0 0 {page_width} {height}' font-family='sans-serif'>
    <title>{report.headline(plan)}</title>
    {definitions}
    <rect width='{page_width}' height='{height}' fill='#111827'/>
    {stage.frame(scene(plan, film, legs))}
    <g transform='translate({page_width / 2} {header_height / 2})'>
    {captions(plan, film, legs)}
    </g>
    <g transform='translate({page_width / 2} {height - F64(footer_height / 2)})'>
    {legend(plan)}
    </g>
    </svg>

    """
}

const definitions = """
  <style>
  .caption \{ font-size: 26px; text-anchor: middle; dominant-baseline: central }
  .trail \{ fill: none; stroke: #ffffff; stroke-opacity: 0.55; stroke-width: 0.14px; stroke-linecap: round; stroke-dasharray: 0 0.333 }
  </style>
  <defs>
  <pattern id='floor' x='-0.5' y='-0.5' width='1' height='1' patternUnits='userSpaceOnUse'>
  <rect x='0.03' y='0.03' width='0.94' height='0.94' rx='0.08' fill='#1a2335'/>
  </pattern>
  <rect id='goal' x='-0.38' y='-0.38' width='0.76' height='0.76' rx='0.1' fill='#183d46' stroke='#2a8c82' stroke-width='0.05'/>
  <rect id='landing' x='-0.4' y='-0.4' width='0.8' height='0.8' rx='0.1' fill='none' stroke='#ffffff' stroke-width='0.07'/>
  <path id='unfilled' d='M-0.25,-0.25l0.5,0.5m0,-0.5l-0.5,0.5' stroke='{Status.stranded.color}' stroke-width='0.12' stroke-linecap='round'/>
  <g id='module'>
  <rect x='-0.485' y='-0.485' width='0.97' height='0.97' rx='0.14'/>
  <rect x='-0.3' y='-0.3' width='0.6' height='0.6' rx='0.1' fill='#000000' opacity='0.16'/>
  <circle r='0.09' fill='#ffffff' opacity='0.75'/>
  </g>
  </defs>
  """
