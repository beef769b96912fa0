// These tests play the whole animation, and compare each frame with what the plans say it should
// show. They know a color only by its label in the legend, as the audience does.
import random
import ./film { Film }
import ./grid { Cell }
import ./helpers { double_spiral, random_shape, show_of, show_through, squares }
import ./plan { Plan }
import ./planner
import ./report
import ./show { Show }
import ./svg
import ./timeline
import ./viewer { Point }

// A place on the grid, which may be halfway between two squares.
data Spot { twice_x: Int, twice_y: Int }

fn halfway(a: Cell, b: Cell) -> Spot { Spot { twice_x: a.x + b.x, twice_y: a.y + b.y } }
fn spot(cell: Cell) -> Spot { halfway(cell, cell) }
fn spots(cells: Set<Cell>) -> Set<Spot> { Set.of(cells.map(cell => spot(cell))) }

// The SVG's times are rounded, which can put a moving module out by a four-hundredth of a square.
fn nearest_spot(point: Point) -> Spot {
  (x, y) = ((2.0 * point.x).round(), (2.0 * point.y).round())
  expect (point.x - x / 2.0).abs() < 0.003 and (point.y - y / 2.0).abs() < 0.003
  Spot { twice_x: x.to_int() else panic("no x"), twice_y: y.to_int() else panic("no y") }
}

data Frame {
  captions: List<Text> = [],
  modules: Map<Spot, Text> = Map(),  // with the label of each one's color
  goals: Set<Spot> = Set(),
  crosses: Set<Spot> = Set(),
  trails: List<List<Spot>> = [],
  landings: List<Spot> = [],
}

data Screen { film: Film, labels: Map<Text, Text> }

fn Screen.new(picture: Str) -> Screen {
  film = Film(picture)
  var labels = Map<Text, Text>()
  for entry in film.legend.children.chunks(2) {
    if entry[0].get("href") == "#blockbot-module" {
      labels[entry[0].attributes["fill"]] = entry[1].words
    }
  }

  Screen { film, labels }
}

fn Screen.has_on_floor(self, point: Point) -> Bool {
  floor = @film.floor()
  0.5 <= point.x - floor.number("x") <= floor.number("width") - 0.5
    and 0.5 <= point.y - floor.number("y") <= floor.number("height") - 0.5
}

// What's on the screen at a moment, or with none, in a viewer that can't animate.
fn Screen.frame(self, moment: F64?) -> Frame {
  var frame = Frame {}
  @film.header.each_shown(moment, caption => frame.captions.push(caption.words))
  @film.stage.each_shown(moment, thing => {
    if thing.get("points") is some(points) {
      frame.trails.push(points.split(' ').map(it => nearest_spot(viewer.read_point(it))))
    } else if thing.name == "use" {
      expect @has_on_floor(thing.position(moment))
      place = nearest_spot(thing.position(moment))
      match thing.attributes["href"][..] {
        "#blockbot-module" => {
          expect not frame.modules.has(place)
          frame.modules[place] = @labels[thing.get("fill", moment) else ""]
        }
        "#blockbot-goal" => {
          expect frame.modules.is_empty()  // It would hide a module that was drawn before it.
          frame.goals.add(place)
        }
        "#blockbot-unfilled" => frame.crosses.add(place)
        "#blockbot-landing" => frame.landings.push(place)
        else => {
          expect thing.attributes["href"] == "#blockbot-row-{@film.floor().attributes["width"]}"
          expect frame.goals.is_empty() and frame.modules.is_empty()  // The floor is behind them.
        }
      }
    } else {
      expect thing == @film.floor()
    }
  })

  // Whatever the plan is, the audience mustn't be misled.
  if frame.captions.any(words => words.contains("Complete") or words.contains("done")) {
    expect Set.of(frame.modules.keys()) == frame.goals
  }

  for place, label in frame.modules {
    if label != "moving" { expect (label == "in place") == frame.goals.has(place) }
  }

  frame
}

fn at_rest(plan: Plan, still: Set<Cell>, caption: Str, off_target: Str = "out of place") -> Frame {
  modules = Map.of(still.keys(), cell => {
    (spot(cell), Text(if plan.target.has(cell) { "in place" } else { off_target }))
  })

  Frame { captions: [caption], modules, goals: spots(plan.target) }
}

fn opening_frame(plan: Plan) -> Frame {
  at_rest(plan, plan.start, plan.start.size.with_noun("module", "modules"))
}

fn closing_frame(played: Show) -> Frame {
  last = played.acts[played.acts.size - 1].plan
  frame = at_rest(last, last.occupied, report.headline(played), off_target: "stranded")
  Frame { ..frame, crosses: spots(last.target.difference(last.occupied)) }
}

// What the middle of each of an act's ticks should show.
fn act_frames(checked: Plan, legs: [timeline.Leg], heading: Str) -> List<Frame> {
  var occupied = checked.start, frames = List<Frame>()
  for i, trip in checked.trips {
    caption = "{heading} {i + 1} of {checked.trips.size}"
    path = plan.swept(occupied, trip)
    var moving = at_rest(checked, grid.without(occupied, trip[0]), caption)
    moving.trails = [legs[i].waypoints.map(waypoint => spot(waypoint.cell))]
    moving.landings = [spot(trip[trip.size - 1])]
    occupied = plan.after_trip(occupied, trip)

    for step in 1..path.size {
      var frame = copy moving
      frame.modules[halfway(path[step - 1], path[step])] = "moving"
      frames.push(frame)
    }

    if i + 1 < checked.trips.size { frames.grow_by(2, at_rest(checked, occupied, caption)) }
  }

  frames
}

// Looks at the middle of every tick, and at both ends of every pause and hold.
fn check_show(played: Show, seconds: F64 = 10.0) {
  screen = Screen(svg.render(played, seconds))
  scenes = timeline.scenes(played)
  acts = List.filled_by(scenes.size, i => {
    heading = if played.length == 1 { "Trip" } else { "Act {i + 1} of {played.length}, trip" }
    act_frames(played.acts[i].plan, scenes[i].legs, heading)
  })

  opening = opening_frame(played.acts[0].plan)
  for moment in [0.0, 0.99] { expect screen.frame(moment) == opening }

  ticks = acts.sum(frames => frames.size)
  var now = 1.0
  for i, frames in acts {
    for frame in frames {
      expect screen.frame(now + seconds / F64(ticks) / 2.0) == frame
      now += seconds / F64(ticks)
    }

    if i + 1 < acts.size {
      done = played.acts[i].plan
      held = at_rest(done, done.target, "Act {i + 1} of {played.length} done")
      for moment in [now + 0.01, now + 1.99] { expect screen.frame(moment) == held }
      now += 2.0
    }
  }

  closing = closing_frame(played)
  for moment in [now + 0.01, now + 2.99] { expect screen.frame(moment) == closing }
  expect screen.frame(none) == closing

  // A complete show then begins again, and a stuck one stays as it is.
  expect screen.frame(now + 3.01) == if played.is_complete() { opening } else { closing }
}

fn check_frames(checked: Plan, seconds: F64 = 10.0) { check_show(show_of([checked]), seconds) }

// A plan that's cut short stands for one that got stuck there.
fn cut_short(edit rng: random.Rng, whole: Plan) -> Plan {
  var shown = Plan(whole.start, whole.target)
  for trip in whole.trips[..rng.below(whole.trips.size + 1)] { shown.add(trip) }
  shown
}

type RobotSize = Int where 1 <= it <= 12

test "every frame shows the plan, whether it's complete or stuck" (
  seed: u32,
  size: RobotSize,
  is_thin: (Bool, Bool),
  is_cut_short: Bool,
) {
  var rng = random.new(seed)
  start = random_shape(edit rng, size, is_thin.0)
  target = random_shape(edit rng, size, is_thin.1)
  whole = planner.make(start, target)
  check_frames(if is_cut_short { cut_short(edit rng, whole) } else { whole })
}

type CastSize = Int where 1 <= it <= 6
type Change = stays | moves | is_cut_short

test "every frame shows its act, whichever have no moves or get stuck" (
  seed: u32,
  size: CastSize,
  changes: [Change; 3],
) {
  var rng = random.new(seed), plans = List<Plan>()
  var shape = random_shape(edit rng, size, is_thin: false)
  for change in changes {
    target = if change == :stays { shape } else { random_shape(edit rng, size, is_thin: true) }
    whole = planner.make(shape, target)
    shown = if change == :is_cut_short { cut_short(edit rng, whole) } else { whole }
    plans.push(shown)
    if not shown.is_complete() { break }
    shape = target
  }

  check_show(show_of(plans, unplayed: changes.size - plans.size))
}

test "a module that stops short of the target isn't shown as in place" {
  check_frames(planner.make(squares("##"), squares("......##")))
}

test "a module that's in place is shown so until it has to move" {
  digging = planner.make(squares("####/####/####"), squares("#####/#.##/####"))
  expect digging.trips.any(trip => digging.target.has(trip[0]))
  check_frames(digging)
}

test "the stage has room for a route outside both shapes" {
  around = planner.make(squares("###"), squares(".###"))
  expect around.trips[0].any(stop => stop.y != 0)
  check_frames(around)
}

test "a plan that the planner gave up on is shown as far as it went" {
  stuck = planner.make(squares("#".repeat(38)), double_spiral(), may_unwind: false)
  expect not stuck.is_complete() and not stuck.trips.is_empty()
  check_frames(stuck)
}

test "a plan with no moves has just its first and last frames" {
  check_frames(planner.make(squares("#"), squares(each("#", ".#"))))
}

test "the pauses are as long at any speed" {
  check_frames(planner.make(squares("##"), squares("#/#")), each(1.0, 60.0, 3600.0, 100_000.0))
}

test "the holds are as long at any speed" {
  (flat, upright) = (squares("##"), squares("#/#"))
  plans = [planner.make(flat, upright), planner.make(upright, upright), planner.make(upright, flat)]
  check_show(show_of(plans), each(1.0, 60.0, 3600.0, 100_000.0))
}

test "the stage reaches a place that's left of and above the first square" {
  (bar, tower, hook) = (squares("#####"), squares("#/#/#/#/#"), squares("/...####/...#"))
  played = show_through([bar, tower, hook], show.Settings { places: true, loops: true })
  expect played.acts[0].plan.target.any(cell => cell.y < 0)
  check_show(played)

  sideways = show_through([tower, bar], show.Settings { places: true })
  expect sideways.ending().target.any(cell => cell.x < 0)
  check_show(sideways)
}
