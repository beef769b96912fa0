// Says in words how a plan turned out.
import ./grid { Bounds, Cell }
import ./plan { Plan }

// Whether the words begin by calling the plan complete if it is, and stuck if it isn't.
pub spec fn gives_verdict(words: [u8], plan: Plan) -> Bool {
  words.starts_with(if plan.is_complete() { "Complete" } else { "Stuck" })
}

pub fn headline(plan: Plan) -> Text {
  claim gives_verdict(result, plan)

  moves =
    "{plan.move_count().with_noun("move", "moves")} in {plan.trips.size.with_noun("trip", "trips")}"
  if plan.is_complete() { return "Complete: {moves}" }
  unfilled = plan.target.difference(plan.occupied).size
  "Stuck after {moves}, with {unfilled.with_noun("square", "squares")} unfilled"
}

// The headline, and for a plan that got stuck, why and where.
pub fn summary(plan: Plan) -> Text {
  claim gives_verdict(result, plan)

  if plan.is_complete() { return "{headline(plan)}." }
  reason = if plan.occupied.size == 1 {
    "A lone module has nothing to move along."
  } else {
    "The planner found no way to bring another module to a square that's safe to fill."
  }

  """
    {headline(plan)}.
    {reason}

    {map(plan)}

    # in place   o out of place   + unfilled
    """
}

fn map(plan: Plan) -> Text {
  cells = plan.occupied.union(plan.target).keys().sorted_by(cell => (cell.y, cell.x))
  var bounds = Bounds.of(cells[0])
  bounds.include(cells)
  var rows = List.filled(bounds.height(), Text())
  for cell in cells {
    edit row = rows[cell.y - bounds.top]
    row.add(".".repeat(cell.x - bounds.left - row.size))
    row.add(mark(plan, cell))
  }

  rows.join("\n")
}

fn mark(plan: Plan, cell: Cell) -> Str {
  if not plan.occupied.has(cell) { "+" } else if plan.target.has(cell) { "#" } else { "o" }
}
