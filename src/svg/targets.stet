// Marks the squares that the robot is to fill.
import ../grid { Cell }
import ../plan { Plan }
import ./clock { Cue, FilmClock }
import ./symbols { stamp }

// An act's target, which stays until the next act begins.
pub fn outline(clock: FilmClock, act: Int, target: Set<Cell>) -> Text {
  goals = target.map(cell => stamp(symbols.goal, cell)).join("\n")
  if clock.last_act() == 0 { return goals }
  clock.display(
    goals,
    from: if act > 0 { Cue { act } } else { none },
    until: if act < clock.last_act() { Cue { act: act + 1 } } else { none },
  )
}

// Crosses out the squares that a stuck act left unfilled, once the show is over.
pub fn crosses(clock: FilmClock, stuck: Plan) -> Text {
  stamps = stuck.unfilled().map(cell => stamp(symbols.unfilled, cell))
  clock.display(stamps.join(""), clock.end())
}
