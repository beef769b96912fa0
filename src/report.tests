import ./helpers { cell, squares }

test "a complete plan takes one line" {
  var plan = Plan(squares("/##"), squares(".#/.#"))
  plan.add([cell(0, 1), cell(1, 0)])
  expect summary(plan) == "Complete: 1 move in 1 trip."
}

test "an unfinished plan shows what's left to do" {
  expect summary(Plan(squares("/.###"), squares("/...#/...#/...#"))) == """
    Stuck after 0 moves in 0 trips, with 2 squares unfilled.
    The planner found no way to bring another module to a square that's safe to fill.

    oo#
    ..+
    ..+

    # in place   o out of place   + unfilled
    """
}
