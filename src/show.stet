// A show takes the robot through several shapes. Each change of shape is an act.
import ./grid { Cell }
import ./plan { Plan }
import ./planner

pub data Drawing { name: Text, cells: Set<Cell> }

// A plan, with the names of the drawings that it goes between.
pub data Act { from: Text, to: Text, plan: Plan }

pub type Show {
  pub readonly acts: List<Act>,  // those that are played, which end with the first that's stuck
  pub readonly length: Int,      // how many acts were asked for
}
  claim is_in_order(@acts, @length)

// Each act starts on the squares that the one before left, which were that act's target. Only an
// act that's stuck can end the show early.
pub spec fn is_in_order(acts: [Act], length: Int) -> Bool {
  1 <= acts.size <= length
    and (acts.size == length or not acts[acts.size - 1].plan.is_complete())
    and every i in 1..acts.size {
      acts[i - 1].plan.is_complete() and acts[i].plan.start == acts[i - 1].plan.occupied
    }
}

pub fn Show.new(take acts: List<Act>, length: Int) -> Show {
  proved require is_in_order(acts, length)

  Show { acts, length }
}

// The plan of the last act that's played.
pub fn Show.ending(self) -> read Plan { @acts[@acts.size - 1].plan }

pub fn Show.is_complete(self) -> Bool {
  claim result == (@acts.size == @length and every act in @acts { act.plan.is_complete() })

  @ending().is_complete()
}

pub data Settings { loops: Bool = false, may_unwind: Bool = true }

pub fn make(start: Drawing, targets: [Drawing], settings: Settings = Settings {}) -> Show {
  require not targets.is_empty()

  length = targets.size + if settings.loops { 1 } else { 0 }
  var acts = List<Act>(), before = copy start
  for i in 0..length {
    target = if i < targets.size { targets[i] } else { start }
    plan = planner.make(before.cells, target.cells, settings.may_unwind)
    acts.push(Act { from: before.name, to: target.name, plan })
    if not plan.is_complete() { break }

    // The planner breaks ties by the order of the squares. So the next act starts from the drawing,
    // as it would alone, and not from the same squares in the order that they were filled.
    before = Drawing { name: target.name, cells: plan.target }
  }

  Show(acts, length)
}
