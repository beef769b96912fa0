import ./helpers { cell, show_of, squares }

fn at(tick: Int, x: Int, y: Int) -> Waypoint { Waypoint { tick, cell: cell(x, y) } }

test "a swing goes by its free corner, and trips take turns" {
  var checked = Plan(squares("/###"), squares("..#/..##"))
  checked.add([cell(0, 1), cell(1, 0), cell(2, 0), cell(3, 1)])
  checked.add([cell(1, 1), cell(2, 0)])
  expect scenes(show_of([checked]))[0].legs == [
    Leg { module: 0, waypoints: [at(0, 0, 1), at(1, 0, 0), at(4, 3, 0), at(5, 3, 1)] },
    Leg { module: 1, waypoints: [at(7, 1, 1), at(8, 1, 0), at(9, 2, 0)] },
  ]
}

test "a module keeps its number from one trip to the next" {
  var checked = Plan(squares("##"), squares("...##"))
  checked.add([cell(0, 0), cell(1, 1), cell(2, 0)])
  checked.add([cell(1, 0), cell(2, 1), cell(3, 0)])
  checked.add([cell(2, 0), cell(3, 1), cell(4, 0)])
  expect scenes(show_of([checked]))[0].legs.map(leg => leg.module) == [0, 1, 0]
}

test "a module keeps its number from one act to the next, and the ticks begin again" {
  var first = Plan(squares("##"), squares(".##")), last = Plan(squares(".##"), squares("..##"))
  first.add([cell(0, 0), cell(1, 1), cell(2, 0)])
  last.add([cell(1, 0), cell(2, 1), cell(3, 0)])
  found = scenes(show_of([first, Plan(squares(".##"), squares(".##")), last]))
  expect found.map(scene => scene.ticks()) == [4, 0, 4]
  expect found[2] == Scene {
    homes: [cell(2, 0), cell(1, 0)],
    legs: [Leg { module: 1, waypoints: [at(0, 1, 0), at(1, 1, 1), at(3, 3, 1), at(4, 3, 0)] }],
  }
}
