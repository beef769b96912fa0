// Draws each module with its moves and its colors, and the trail of each trip.
import ../grid { Cell }
import ../plan { Plan }
import ../show { Show }
import ../timeline { Leg, Scene }
import ./clock { Cue, FilmClock, Key }
import ./colors { Status }
import ./symbols { stamp }

fn point(cell: Cell) -> Text { "{cell.x},{cell.y}" }

fn resting_status(plan: Plan, cell: Cell) -> Status {
  if plan.target.has(cell) { :placed } else { :waiting }
}

// Where a module goes during the whole film, and how its color changes.
data Track { home: Cell, end: Cell, places: List<Key> = [], colors: List<Key> = [] }

pub fn modules(played: Show, clock: FilmClock, scenes: [Scene]) -> List<Text> {
  tracks(played, scenes).map(track => module(played, clock, track))
}

fn tracks(played: Show, scenes: [Scene]) -> List<Track> {
  var found = scenes[0].homes.map(home => Track { home, end: home })
  for act, scene in scenes {
    plan = played.acts[act].plan

    // The act before left every module in place.
    for i, home in scene.homes {
      if act > 0 and not plan.target.has(home) {
        found[i].colors.push(Key { cue: Cue { act }, value: Status.waiting.color })
      }
    }

    for leg in scene.legs { found[leg.module].follow(plan, act, leg) }
  }

  found
}

fn Track.follow(edit self, plan: Plan, act: Int, leg: Leg) {
  @end = leg.last().cell
  @places.append(leg.waypoints.map(it => Key {
    cue: Cue { act, tick: it.tick },
    value: point(it.cell),
  }))

  @colors.push(Key { cue: Cue { act, tick: leg.first().tick }, value: Status.moving.color })
  @colors.push(Key {
    cue: Cue { act, tick: leg.last().tick },
    value: resting_status(plan, @end).color,
  })
}

// A module, with all of its trips.
fn module(played: Show, clock: FilmClock, track: Track) -> Text {
  var colors = copy track.colors, color = Status.placed.color
  if not played.ending().target.has(track.end) {
    color = Status.stranded.color
    colors.push(Key { cue: clock.end(), value: color })
  }

  glide = if track.places.is_empty() { "" } else { clock.glide(track.places) }
  recolor = if colors.is_empty() {
    ""
  } else {
    clock.switch("fill", resting_status(played.acts[0].plan, track.home).color, colors)
  }

  "<use href='#{symbols.module}' transform='translate({point(track.end)})' fill='{color}'>{glide}{recolor}</use>"
}

const trail_look = "fill='none' stroke='#ffffff' stroke-opacity='0.55' stroke-width='0.14' "
  + "stroke-linecap='round' stroke-dasharray='0 0.333'"

// The way that a module is about to go, and where it will land.
pub fn trail(clock: FilmClock, act: Int, leg: Leg) -> Text {
  points = leg.waypoints.map(waypoint => point(waypoint.cell)).join(" ")
  content = "<polyline points='{points}' {trail_look}/>{stamp(symbols.landing, leg.last().cell)}"
  clock.display(content, Cue { act, tick: leg.first().tick }, Cue { act, tick: leg.last().tick })
}
