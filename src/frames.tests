// These tests play the whole animation, and compare each frame with what the plan says it should
// show. They know a color only by its label in the legend, as the audience does.
import random
import ./grid { Cell }
import ./helpers { double_spiral, random_shape, show_of, squares }
import ./plan { Plan }
import ./planner
import ./report
import ./svg
import ./timeline
import ./viewer { Element, Point }

// A place on the grid, which may be halfway between two squares.
data Spot { twice_x: Int, twice_y: Int }

fn halfway(a: Cell, b: Cell) -> Spot { Spot { twice_x: a.x + b.x, twice_y: a.y + b.y } }
fn spot(cell: Cell) -> Spot { halfway(cell, cell) }
fn spots(cells: Set<Cell>) -> Set<Spot> { Set.of(cells.map(cell => spot(cell))) }

// The SVG's times are rounded, which can put a moving module out by a four-hundredth of a square.
fn nearest_spot(point: Point) -> Spot {
  (x, y) = ((2.0 * point.x).round(), (2.0 * point.y).round())
  expect (point.x - x / 2.0).abs() < 0.003 and (point.y - y / 2.0).abs() < 0.003
  Spot { twice_x: x.to_int() else panic("no x"), twice_y: y.to_int() else panic("no y") }
}

data Frame {
  captions: List<Text> = [],
  modules: Map<Spot, Text> = Map(),  // with the label of each one's color
  goals: Set<Spot> = Set(),
  crosses: Set<Spot> = Set(),
  trails: List<List<Spot>> = [],
  landings: List<Spot> = [],
}

data Screen { stage: Element, floor: Element, header: Element, labels: Map<Text, Text> }

fn Screen.new(picture: Str) -> Screen {
  page = viewer.read(picture)
  [stage, header, legend] = page.children.filter(it => it.name == "g")[..] else {
    panic("there should be a stage, a header and a legend")
  }

  var labels = Map<Text, Text>()
  for entry in legend.children.chunks(2) {
    if entry[0].get("href") == "#module" { labels[entry[0].attributes["fill"]] = entry[1].words }
  }

  Screen { stage, floor: stage.children[0], header, labels }
}

fn Screen.has_on_floor(self, point: Point) -> Bool {
  0.5 <= point.x - @floor.number("x") <= @floor.number("width") - 0.5
    and 0.5 <= point.y - @floor.number("y") <= @floor.number("height") - 0.5
}

// What's on the screen at a moment, or with none, in a viewer that can't animate.
fn Screen.frame(self, moment: F64?) -> Frame {
  var frame = Frame {}
  @header.each_shown(moment, caption => frame.captions.push(caption.words))
  @stage.each_shown(moment, thing => {
    if thing.get("points") is some(points) {
      frame.trails.push(points.split(' ').map(it => nearest_spot(viewer.read_point(it))))
    } else if thing.name == "use" {
      expect @has_on_floor(thing.position(moment))
      place = nearest_spot(thing.position(moment))
      match thing.attributes["href"][..] {
        "#module" => {
          expect not frame.modules.has(place)
          frame.modules[place] = @labels[thing.get("fill", moment) else ""]
        }
        "#goal" => {
          expect frame.modules.is_empty()  // It would hide a module that was drawn before it.
          frame.goals.add(place)
        }
        "#unfilled" => frame.crosses.add(place)
        "#landing" => frame.landings.push(place)
        else => panic("an unknown thing is on the stage")
      }
    } else {
      expect thing == @floor
    }
  })

  // Whatever the plan is, the audience mustn't be misled.
  if frame.captions.any(words => words.contains("Complete")) {
    expect Set.of(frame.modules.keys()) == frame.goals
  }

  for place, label in frame.modules {
    if label != "moving" { expect (label == "in place") == frame.goals.has(place) }
  }

  frame
}

fn at_rest(plan: Plan, still: Set<Cell>, caption: Str, off_target: Str = "out of place") -> Frame {
  modules = Map.of(still.keys(), cell => {
    (spot(cell), Text(if plan.target.has(cell) { "in place" } else { off_target }))
  })

  Frame { captions: [caption], modules, goals: spots(plan.target) }
}

fn opening_frame(plan: Plan) -> Frame {
  at_rest(plan, plan.start, plan.start.size.with_noun("module", "modules"))
}

fn closing_frame(plan: Plan) -> Frame {
  frame = at_rest(plan, plan.occupied, report.headline(plan), off_target: "stranded")
  Frame { ..frame, crosses: spots(plan.target.difference(plan.occupied)) }
}

// Looks at the middle of every tick, and at both ends of the opening and closing pauses.
fn check_frames(checked: Plan, seconds: F64 = 10.0) {
  screen = Screen(svg.render(checked, seconds))
  legs = timeline.scenes(show_of([checked]))[0].legs
  ticks = legs.last().map(leg => leg.last().tick) else 0
  var occupied = checked.start, tick = 0
  for i, trip in checked.trips {
    caption = "Trip {i + 1} of {checked.trips.size}"
    path = plan.swept(occupied, trip)
    var moving = at_rest(checked, grid.without(occupied, trip[0]), caption)
    moving.trails = [legs[i].waypoints.map(waypoint => spot(waypoint.cell))]
    moving.landings = [spot(trip[trip.size - 1])]
    occupied = plan.after_trip(occupied, trip)

    var frames = List.filled_by(path.size - 1, step => {
      var frame = copy moving
      frame.modules[halfway(path[step], path[step + 1])] = "moving"
      frame
    })

    if i + 1 < checked.trips.size { frames.grow_by(2, at_rest(checked, occupied, caption)) }
    for frame in frames {
      expect screen.frame(1.0 + seconds * (F64(tick) + 0.5) / F64(ticks)) == frame
      tick += 1
    }
  }

  end = 1.0 + if ticks == 0 { 0.0 } else { seconds }
  for moment in [0.0, 0.99] { expect screen.frame(moment) == opening_frame(checked) }
  for moment in [end + 0.01, end + 2.99] { expect screen.frame(moment) == closing_frame(checked) }
  expect screen.frame(none) == closing_frame(checked)

  // A complete plan then begins again, and a stuck one stays as it is.
  expect screen.frame(end + 3.01)
    == if checked.is_complete() { opening_frame(checked) } else { closing_frame(checked) }
}

type RobotSize = Int where 1 <= it <= 12

// A plan that's cut short stands for one that got stuck there.
test "every frame shows the plan, whether it's complete or stuck" (
  seed: u32,
  size: RobotSize,
  is_thin: (Bool, Bool),
  is_cut_short: Bool,
) {
  var rng = random.new(seed)
  start = random_shape(edit rng, size, is_thin.0)
  target = random_shape(edit rng, size, is_thin.1)
  trips = planner.make(start, target).trips
  var shown = Plan(start, target)
  kept = if is_cut_short { rng.below(trips.size + 1) } else { trips.size }
  for trip in trips[..kept] { shown.add(trip) }
  check_frames(shown)
}

test "a module that stops short of the target isn't shown as in place" {
  check_frames(planner.make(squares("##"), squares("......##")))
}

test "a module that's in place is shown so until it has to move" {
  digging = planner.make(squares("####/####/####"), squares("#####/#.##/####"))
  expect digging.trips.any(trip => digging.target.has(trip[0]))
  check_frames(digging)
}

test "the stage has room for a route outside both shapes" {
  around = planner.make(squares("###"), squares(".###"))
  expect around.trips[0].any(stop => stop.y != 0)
  check_frames(around)
}

test "a plan that the planner gave up on is shown as far as it went" {
  stuck = planner.make(squares("#".repeat(38)), double_spiral(), may_unwind: false)
  expect not stuck.is_complete() and not stuck.trips.is_empty()
  check_frames(stuck)
}

test "a plan with no moves has just its first and last frames" {
  check_frames(planner.make(squares("#"), squares(each("#", ".#"))))
}

test "the pauses are as long at any speed" {
  check_frames(planner.make(squares("##"), squares("#/#")), each(1.0, 60.0, 3600.0, 100_000.0))
}
