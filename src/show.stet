// A show takes the robot through several shapes. Each change of shape is an act.
import ./drawing { Drawing }
import ./placing { Shift }
import ./plan { Plan }
import ./planner

// A plan, with the names of the drawings that it goes between.
pub data Act {
  from: Text,
  to: Text,
  plan: Plan,
  shift: Shift? = none,  // of its target, if that was placed
}

pub type Show {
  pub readonly acts: List<Act>,  // those that are played, which end with the first that's stuck
  pub readonly length: Int,      // how many acts were asked for
}
  claim is_in_order(@acts, @length)

// Each act starts on the squares that the one before left, which were that act's target. Only an
// act that's stuck can end the show early.
pub spec fn is_in_order(acts: [Act], length: Int) -> Bool {
  1 <= acts.size <= length
    and (acts.size == length or not acts[acts.size - 1].plan.is_complete())
    and every i in 1..acts.size {
      acts[i - 1].plan.is_complete() and acts[i].plan.start == acts[i - 1].plan.occupied
    }
}

pub fn Show.new(take acts: List<Act>, length: Int) -> Show {
  proved require is_in_order(acts, length)
  claim identical(result.acts, acts) and result.length == length

  Show { acts, length }
}

// The plan of the last act that's played.
pub fn Show.ending(self) -> read Plan { @acts[@acts.size - 1].plan }

pub fn Show.is_complete(self) -> Bool {
  claim result == (@acts.size == @length and every act in @acts { act.plan.is_complete() })

  @ending().is_complete()
}

pub data Settings { places: Bool = false, loops: Bool = false, may_unwind: Bool = true }

pub fn make(start: Drawing, targets: [Drawing], settings: Settings = Settings {}) -> Show {
  require not targets.is_empty()
  claim result.length == targets.size + if settings.loops { 1 } else { 0 }
  claim result.acts[0].plan.start == start.cells
  claim every i in 0..result.acts.size {
    aims_as_asked(result.acts[i], i, start, targets, settings.places)
  }

  length = targets.size + if settings.loops { 1 } else { 0 }
  var acts = List<Act>(), before = copy start
  for i in 0..length {
    invariant acts.size == i and every act in acts { act.plan.is_complete() }
    invariant before.cells == if i == 0 { start.cells } else { acts[i - 1].plan.occupied }
    invariant if i > 0 { acts[0].plan.start == start.cells }
    invariant every done in 1..i { acts[done].plan.start == acts[done - 1].plan.occupied }
    invariant every done in 0..i {
      aims_as_asked(acts[done], done, start, targets, settings.places)
    }

    act = if i < targets.size {
      plan_act(before, targets[i], settings.places, settings.may_unwind)
    } else {
      plan_act(before, start, places: false, may_unwind: settings.may_unwind)
    }

    acts.push(act)
    if not act.plan.is_complete() { break }

    // The planner breaks ties by the order of the squares. So the next act starts from the drawing,
    // as it would alone, and not from the same squares in the order that they were filled.
    before = Drawing { name: act.to, cells: act.plan.target }
  }

  Show(acts, length)
}

fn plan_act(from: Drawing, to: Drawing, places: Bool, may_unwind: Bool) -> Act {
  claim result.plan.start == from.cells and aims_for(result, to, places)

  if places {
    place = placing.place(from.cells, to.cells, may_unwind)
    Act { from: from.name, to: to.name, plan: place.plan, shift: place.shift }
  } else {
    Act { from: from.name, to: to.name, plan: planner.make(from.cells, to.cells, may_unwind) }
  }
}

// The acts aim for the targets in order, and then the loop's act for the start's own squares.
spec fn aims_as_asked(act: Act, i: Int, start: Drawing, targets: [Drawing], places: Bool) -> Bool {
  if i < targets.size {
    aims_for(act, targets[i], places)
  } else {
    aims_for(act, start, is_placed: false)
  }
}

// The act's target is the drawing, moved only if it's placed, and then by the shift that's
// reported.
spec fn aims_for(act: Act, drawn: Drawing, is_placed: Bool) -> Bool {
  if act.shift is some(shift) {
    is_placed and placing.is_shifted(drawn.cells, shift, act.plan.target)
  } else {
    not is_placed and act.plan.target == drawn.cells
  }
}
