import ./helpers { cell, double_spiral, squares }

fn built(start: Str, target: Str) -> Plan { build(squares(start), squares(target)) }

fn landings(plan: Plan) -> List<Cell> { plan.trips.map(trip => trip[trip.size - 1]) }

test "a shape that's already right needs no trips" {
  plan = built("##/#.", "##/#.")
  expect plan.is_complete() and plan.trips.is_empty()
}

test "only the modules that are out of place move" {
  plan = built("#####", "#/#/#/#/#")
  expect plan.is_complete() and plan.trips.size == 4
}

test "the bottom of a well is filled before its mouth" {
  plan = built("#.####/#.#/#.#/###", "###/###/###/###")
  expect plan.is_complete()
  expect landings(plan) == [cell(1, 2), cell(1, 1), cell(1, 0)]
}

test "a ring isn't closed until the modules inside it have left" {
  plan = built("##.##/#.#.#/#.#.#/#.#.#/#####", "#####/#...#/#...#/#...#/#####/#/#")
  expect plan.is_complete() and plan.trips.size == 3
  expect landings(plan).last() == cell(2, 0)
}

test "a robot travels to a target that it doesn't overlap" {
  expect built("##/##", "////......###/.......#").is_complete()
  expect built("##", ".........#/.........#").is_complete()
  expect built("////......###/.......#", "##/##").is_complete()
}

test "a lone module can't travel" { expect built("#", ".#").trips.is_empty() }

test "a module that's walled in is dug out, and the wall is mended" {
  plan = built("#####/#####/#####/#####/#####", "######/#####/##.##/#####/#####")
  expect plan.is_complete() and plan.trips.size == 3
}

test "a sealed hole is opened to fill it" {
  plan = built("######/#####/##.##/#####/#####", "#####/#####/#####/#####/#####")
  expect plan.is_complete() and plan.trips.size == 3
}

test "modules that are in place move when they hang from one that isn't" {
  expect built("#...#/#...#/#...#/#####", "#####/#...#/#...#/#...#").is_complete()
}

test "a wall is opened elsewhere when its last gap can't be filled from inside" {
  expect built("##.####/#...#/#...#/#####", "#####/#.#.#/#...#/#####").is_complete()
}

test "a notch is filled before a nearer square that would stick out" {
  plan = built("..##/.####/.#.##", "/#####/.####")
  expect plan.is_complete() and landings(plan)[0] == cell(2, 2)
}

test "the target is built onto modules that are out of place, when the core offers no way" {
  frame = "###########/" + "#.........#/".repeat(8) + "###########"
  expect build(squares(frame), double_spiral()).is_complete()
}
