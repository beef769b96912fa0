// Says in words how a show turned out.
import ./grid { Bounds, Cell }
import ./plan { Plan }
import ./show { Act, Show }
import ./trimming { Loss }

// Whether the words begin by calling the show complete if it is, and stuck if it isn't.
pub spec fn gives_verdict(words: [u8], played: Show) -> Bool {
  words.starts_with(if played.is_complete() { "Complete" } else { "Stuck" })
}

fn tally(moves: Int, trips: Int) -> Text {
  "{moves.with_noun("move", "moves")} in {trips.with_noun("trip", "trips")}"
}

pub fn headline(played: Show) -> Text {
  claim gives_verdict(result, played)

  moves = tally(
    played.acts.sum(act => act.plan.move_count()),
    played.acts.sum(act => act.plan.trips.size),
  )

  if played.is_complete() { return "Complete: {moves}" }
  unfilled = played.ending().unfilled().size
  "Stuck after {moves}, with {unfilled.with_noun("square", "squares")} unfilled"
}

fn act_line(number: Int, act: Act) -> Text {
  shift = act.shift.map(it => " shifted by ({it.dx}, {it.dy})") else ""
  outcome = if act.plan.is_complete() { "" } else { "stuck after " }
  moves = tally(act.plan.move_count(), act.plan.trips.size)
  "Act {number}, {act.from} to {act.to}{shift}: {outcome}{moves}."
}

pub fn loss_line(loss: Loss) -> Text {
  "Trimmed {loss.modules.with_noun("module", "modules")} from {loss.name}."
}

// The headline, a line for each act and each trimmed drawing, and for a show that got stuck, why
// and where.
pub fn summary(played: Show, losses: [Loss]) -> Text {
  claim gives_verdict(result, played)
  claim every loss in losses { result.contains(loss_line(loss)) }

  var lines = "{headline(played)}."
  if played.length > 1 or played.acts[0].shift is not none {
    for i, act in played.acts { lines.add("\n{act_line(i + 1, act)}") }
  }

  for loss in losses { lines.add("\n{loss_line(loss)}") }

  if played.is_complete() { return lines }
  plan = played.ending()
  reason = if plan.occupied.size == 1 {
    "A lone module has nothing to move along."
  } else {
    "The planner found no way to bring another module to a square that's safe to fill."
  }

  """
    {lines}
    {reason}

    {map(plan)}

    # in place   o out of place   + unfilled
    """
}

fn map(plan: Plan) -> Text {
  cells = plan.occupied.union(plan.target).keys().sorted_by(cell => (cell.y, cell.x))
  var bounds = Bounds.of(cells[0])
  bounds.include(cells)
  var rows = List.filled(bounds.height(), Text())
  for cell in cells {
    edit row = rows[cell.y - bounds.top]
    row.add(".".repeat(cell.x - bounds.left - row.size))
    row.add(mark(plan, cell))
  }

  rows.join("\n")
}

fn mark(plan: Plan, cell: Cell) -> Str {
  if not plan.occupied.has(cell) { "+" } else if plan.target.has(cell) { "#" } else { "o" }
}
