import random
import ./helpers { double_spiral, drawings, random_shape, show_through, squares }

type RobotSize = Int where 1 <= it <= 12
type TargetCount = Int where 1 <= it <= 4

test "each act is planned as its pair would be alone, until one is stuck" (
  seed: u32,
  size: RobotSize,
  count: TargetCount,
  settings: Settings,
) {
  var rng = random.new(seed)
  drawn = drawings(List.filled_by(count + 1, i => random_shape(edit rng, size, i % 2 == 0)))
  story = drawn + drawn.first_items(if settings.loops { 1 } else { 0 })
  made = make(drawn[0], drawn[1..], settings)
  expect made.length == story.size - 1
  var before = story[0].cells
  for i, act in made.acts {
    (from, to) = (story[i], story[i + 1])
    shift = if settings.places and i < count {
      some(placing.place(before, to.cells, settings.may_unwind).shift)
    } else {
      none
    }

    target = shift.map(it => it.apply(to.cells)) else to.cells
    alone = planner.make(before, target, settings.may_unwind)
    expect act == Act { from: from.name, to: to.name, plan: alone, shift }
    before = target
    expect alone.is_complete() == (made.is_complete() or i + 1 < made.acts.size)
  }

  expect not made.is_complete() or made.acts.size == made.length
}

test "a drawing may come twice, and a loop ends on the start's own squares" {
  made =
    show_through([squares("###"), squares("##/.#"), squares("##/.#")], Settings { loops: true })
  expect made.acts.map(act => act.plan.move_count()) == [1, 0, 1]
  expect made.is_complete() and made.ending().occupied == squares("###")
}

test "a show that's stuck isn't complete, even on the squares of its last drawing" {
  shapes = [squares("#"), squares(".#"), squares("#")]
  made = show_through(shapes, Settings { loops: each(false, true) })
  expect made.acts.size == 1 and not made.is_complete()
}

test "a later act may unwind only if the first may" {
  bar = squares("###################/###################")
  may_unwind = each(false, true)
  made = show_through([bar, bar, double_spiral()], Settings { may_unwind })
  expect made.is_complete() == may_unwind
}
