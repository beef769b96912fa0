import ./helpers { cell, squares }

test "a plan is complete only once the shapes match" {
  var plan = Plan(squares("/###"), squares("..#/.##"))
  plan.add([cell(0, 1), cell(1, 0)])
  expect not plan.is_complete()
  plan.add([cell(1, 0), cell(2, 0)])
  expect plan.is_complete() and plan.move_count() == 2
}

test "the right shape in the wrong place isn't complete" {
  expect not Plan(squares("##"), squares(".##")).is_complete()
}

test "a trip that breaks a rule is refused" {
  var plan = Plan(squares("/###"), squares("###"))
  expect plan.add([cell(0, 0), cell(1, 0)]) fails Violation.no_module
  expect plan.add([cell(1, 1), cell(0, 0)]) fails Violation.comes_apart
  expect plan.add([cell(0, 1), cell(1, 1)]) fails Violation.illegal_move
  expect plan.add([cell(0, 1), cell(1, 0), cell(3, 1)]) fails Violation.illegal_move
  expect plan.trips.is_empty()
}

test "a lone module has nothing to move along" {
  var plan = Plan(squares("#"), squares(".#"))
  expect plan.add([cell(0, 0), cell(1, each(0, 1))]) fails Violation.illegal_move
}
