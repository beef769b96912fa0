// These tests read the motion back from the SVG, and watch it as an audience would.
import random
import ./film { Film }
import ./grid { Cell }
import ./helpers { cell, double_spiral, random_shape, show_of, show_through, squares }
import ./plan { Plan }
import ./planner
import ./svg/colors { Status, floor_color }
import ./viewer { Point }

// A module's movement between two of its keys.
data Run { module: Int, begins: F64, ends: F64, from: Cell, to: Cell }

data Motion {
  homes: List<Cell> = [],   // where the modules are when the animation begins
  stills: List<Cell> = [],  // where a viewer that can't animate shows them
  runs: List<Run> = [],     // in order of time
}

fn picture_of(plan: Plan) -> Text { render(show_of([plan]), none) }
fn film_of(plan: Plan) -> Film { Film(picture_of(plan)) }

fn square_at(point: Point) -> Cell {
  square = cell(point.x.to_int() else panic("no x"), point.y.to_int() else panic("no y"))
  expect point == Point { x: F64(square.x), y: F64(square.y) }
  square
}

fn read_motion(picture: Str) -> Motion {
  var motion = Motion {}
  for module, element in Film(picture).modules() {
    still = square_at(element.position())
    motion.stills.push(still)
    glide = element.animations.last_where(it => it.attribute == "transform") else {
      motion.homes.push(still)
      continue
    }

    // The viewer has checked that there's a time for each place, from 0 to 1.
    (places, times) = (glide.values.map(it => square_at(viewer.read_point(it))), glide.times)
    motion.homes.push(places[0])
    for i in 1..places.size {
      expect times[i - 1] < times[i]
      run = Run { module, begins: times[i - 1], ends: times[i], from: places[i - 1], to: places[i] }
      if run.from != run.to { motion.runs.push(run) }
    }
  }

  motion.runs.sort_by(run => run.begins)
  motion
}

// Checks the rules at each square of the way, and returns those steps in order.
fn watch(motion: Motion) -> List<(Cell, Cell)> {
  var places = motion.homes, steps = List<(Cell, Cell)>(), now = 0.0
  for run in motion.runs {
    expect run.begins >= now  // Only one module moves at a time.
    expect run.from.x == run.to.x or run.from.y == run.to.y
    now = run.ends
    still = Set.of(places.filter(place => place != run.from))
    expect still.size == places.size - 1 and grid.pieces(still).size == 1
    while places[run.module] != run.to {
      from = places[run.module]
      to = from.shifted((run.to.x - from.x).sign(), (run.to.y - from.y).sign())
      expect not still.has(to) and to.surroundings().any(other => still.has(other))
      steps.push((from, to))
      places[run.module] = to
    }
  }

  expect places == motion.stills
  steps
}

fn check_animation(shapes: [Set<Cell>], seconds: F64? = none) {
  played = show_through(shapes)
  picture = render(played, seconds)
  motion = read_motion(picture)
  expect motion.homes.size == shapes[0].size and Set.of(motion.homes) == shapes[0]
  expect picture.contains("Complete") == (Set.of(motion.stills) == shapes[played.acts.size])

  // A slide is one step and a swing is two, and nothing else is shown.
  steps = watch(motion)
  var shown = 0
  for trip in played.acts.flat_map(act => act.plan.trips) {
    for i in 1..trip.size {
      expect steps[shown].0 == trip[i - 1]
      shown += trip[i - 1].distance(trip[i])
      expect steps[shown - 1].1 == trip[i]
    }
  }

  expect shown == steps.size
}

type RobotSize = Int where 1 <= it <= 24

test "the animation shows the plan, and keeps the rules" (
  seed: u32,
  size: RobotSize,
  is_thin: (Bool, Bool),
) {
  var rng = random.new(seed)
  start = random_shape(edit rng, size, is_thin.0)
  check_animation([start, random_shape(edit rng, size, is_thin.1)])
}

test "the same modules play every act, and none jumps between two" (seed: u32, size: RobotSize) {
  var rng = random.new(seed)
  shapes = List.filled_by(3, i => random_shape(edit rng, size, is_thin: i > 0))
  check_animation([0, 1, 1, 2, 0].map(i => shapes[i]))
}

test "many holds don't blur the moves of a quick show" {
  (bar, tower) = (squares("#".repeat(12)), squares("#/".repeat(12)))
  check_animation(List.filled(2000, bar) + [tower], 1.0)
}

test "a long plan keeps the rules at any speed" {
  check_animation([double_spiral(), squares("#".repeat(38))], each(1.0, 100_000.0))
}

test "a plan with no moves is still drawn" { check_animation([squares("##"), squares("##")], 5.0) }

test "only a complete plan repeats" {
  expect film_of(planner.make(squares("##"), squares("#/#"))).animations().all(it => it.repeats)
  expect not film_of(planner.make(squares("#"), squares(".#"))).animations().any(it => it.repeats)
}

test "the title and the last caption give the outcome, in its color" {
  (target, words, status) = each(
    ("##", "Complete: 0 moves in 0 trips", Status.placed),
    (".##", "Stuck after 0 moves in 0 trips, with 1 square unfilled", Status.stranded),
  )

  shown = film_of(Plan(squares("##"), squares(target)))
  expect shown.title() == words
  expect shown.header.parts().any(it => it.words == words and it.get("fill") == status.color)
}

test "each trip has a trail and a caption" {
  parts = film_of(planner.make(squares("###"), squares("#/#/#"))).page.parts()
  expect parts.count(it => it.name == "polyline") == 2
  expect parts.any(it => it.words == "Trip 1 of 2") and parts.any(it => it.words == "Trip 2 of 2")
  expect not parts.any(
    it => it.get("href") == "#blockbot-unfilled" or it.words.contains("stranded")
  )
}

test "a stuck plan ends with its stranded modules and unfilled squares marked" {
  shown = film_of(Plan(squares("##"), squares(".##")))
  expect shown.modules().map(it => (square_at(it.position()), it.attributes["fill"]))
    == [(cell(0, 0), Text(Status.stranded.color)), (cell(1, 0), Text(Status.placed.color))]
  expect shown.on_stage("blockbot-unfilled").map(it => square_at(it.position())) == [cell(2, 0)]
}

test "a module fits in its square" {
  parts = film_of(Plan(squares("##"), squares(".##"))).page.parts()
  body = parts.filter(it => it.get("id") == "blockbot-module")[0].children[0]
  for (edge, length) in [("x", "width"), ("y", "height")] {
    expect 0.9 <= body.number(length) <= 1.0 and body.number(edge) == -body.number(length) / 2.0
  }
}

test "the whole floor is on the page, between the caption and the legend" {
  shape = squares(each("#", "////.....##", "#".repeat(200), "#/".repeat(200)))
  shown = film_of(Plan(shape, shape))
  (x, y) = (shown.floor().number("x"), shown.floor().number("y"))
  (width, height) = (shown.floor().number("width"), shown.floor().number("height"))
  top_left = shown.stage.placement().apply(Point { x, y })
  bottom_right = shown.stage.placement().apply(Point { x: x + width, y: y + height })
  page_end = viewer.read_point(shown.page.attributes["viewBox"].trim_prefix("0 0 "))
  expect 0.0 <= top_left.x < bottom_right.x <= page_end.x

  // The caption's letters are 26 pixels high, and the legend's squares are 20.
  expect 13.0 <= shown.header.placement().y <= top_left.y - 13.0
  expect bottom_right.y + 10.0 <= shown.legend.placement().y <= page_end.y - 10.0
}

test "the floor has a tile on each square, unless they'd be too small to see" {
  (width, height, is_tiled) = each((1, 1, true), (5, 3, true), (448, 2, true), (449, 2, false))
  shape = squares("//" + "...{"#".repeat(width)}/".repeat(height))
  shown = film_of(Plan(shape, shape))
  rows = shown.on_stage("blockbot-row-{width}")
  expect shown.floor().attributes["fill"] == if is_tiled { "none" } else { floor_color }
  if is_tiled {
    expect rows.map(row => row.position())
      == List.filled_by(height, i => Point { x: 3.0, y: F64(2 + i) })
    row = shown.stage.parts().filter(it => it.get("id") == "blockbot-row-{width}")[0]
    expect row.attributes["d"].count("z") == width
  } else {
    expect rows.is_empty()
  }
}

fn default_seconds(shapes: [Str]) -> F64 {
  Film(render(show_through(shapes.map(shape => squares(shape))), none)).seconds()
}

test "unless a length is asked for, a short plan is brisk and a long one takes a minute" {
  expect default_seconds(["##", ".##"]) == 4.333  // That's four ticks, and the two pauses.
  expect default_seconds(["##", ".".repeat(200) + "##"]) == 64.0
}

test "a show may take a minute for each act, however its moves are shared among them" {
  far = ".".repeat(400) + "##"
  expect default_seconds(["##", ".##", "##"]) == 6.667
  expect default_seconds(["##", "##", far]) == 126.0
  expect default_seconds(["##", far, "##", far]) == 188.0
}

test "an act that's never played adds no time" {
  (here, far) = (squares("##"), squares(".".repeat(400) + "##"))
  stuck = show_of([planner.make(here, far), Plan(far, here)], unplayed: 3)
  expect Film(render(stuck, none)).seconds() == 126.0
}
