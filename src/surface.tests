import random
import ./helpers { cell, random_shape, squares }

test "a route swings up, slides along and swings down" {
  expect route(squares("/.##/.##"), cell(0, 1), to => to == cell(3, 1))
    == [cell(0, 1), cell(1, 0), cell(2, 0), cell(3, 1)]
}

test "a route goes down a shaft that's one square wide" {
  expect route(squares("/#.#/#.#/###"), cell(0, 0), to => to == cell(1, 2))
    == [cell(0, 0), cell(1, 1), cell(1, 2)]
}

test "there's no way into a hole, even between two corners" {
  expect route(squares(each("###/#.#/###", "##./#.#/###")), cell(3, 1), to => to == cell(1, 1))
    is none
}

type RobotSize = Int where 1 <= it <= 14

test "a route is found whenever there is one, and none has fewer moves" (
  seed: u32,
  size: RobotSize,
) {
  var rng = random.new(seed)
  still = random_shape(edit rng, size, is_thin: true)
  around = grid.padded(still).difference(still)
  from = around.key_at(rng.below(around.size))

  // Each round tries one more move from every square that has been reached.
  var fewest = Map.of_pairs([(from, 0)])
  for moves in 1..around.size {
    for reached in fewest.keys() {
      for to in reached.surroundings() {
        if not fewest.has(to) and rules.can_move(still, reached, to) { fewest[to] = moves }
      }
    }
  }

  for goal in grid.without(around, from) {
    expect route(still, from, to => to == goal).map(trip => trip.size - 1) == fewest.get(goal)
  }
}
