import random
import ./helpers { cell, random_shape, squares }

test "the farthest modules go first, and the rest keep their squares" {
  expect trimmed(squares("#####"), 3) == squares(".###")
  expect trimmed(squares("#/###/#"), 4) == squares("#/##/#")
}

test "ties go to the lowest, then the rightmost" {
  block = squares("###/###/###")
  expect trimmed(block, 8) == squares("###/###/##")
  expect trimmed(block, 7) == squares("###/###/.#")
  expect trimmed(block, 6) == squares("##/###/.#")
}

test "the center stays where it was drawn" {
  // With the right end gone, a new center would make the ends tie again.
  expect trimmed(squares("####"), 2) == squares(".##")
}

test "a module that holds the rest together is passed over" {
  // The four corners are the farthest, and each holds on to the module beside it.
  arch = squares("#####/#...#/##.##")
  expect farthest_first(arch)[..4] == [cell(4, 2), cell(0, 2), cell(4, 0), cell(0, 0)]
  expect trimmed(arch, 10) == squares("#####/#...#/##..#")

  // A ring can spare one corner, but not the next.
  expect trimmed(squares("###/#.#/###"), 6) == squares("###/#.#/#")
}

test "a module that was passed over goes as soon as it's free" {
  expect trimmed(squares("#####/#...#/##.##"), 9) == squares("#####/#...#/##")
}

// Whether a is trimmed before b: the farthest from the mean goes first, and ties go to the lowest,
// then the rightmost. It compares pairs of modules, so as to share nothing with `farthest_first`.
fn goes_before(a: Cell, b: Cell, drawn: Set<Cell>) -> Bool {
  // This is how much more the squared distances to all the modules add up to from a than from b,
  // which is positive just if a is farther from their mean.
  lead = drawn.keys().sum(other => {
    (a.x - other.x).pow(2)
      + (a.y - other.y).pow(2)
      - (b.x - other.x).pow(2)
      - (b.y - other.y).pow(2)
  })

  if lead != 0 { lead > 0 } else if a.y != b.y { a.y > b.y } else { a.x > b.x }
}

fn without_first(kept: Set<Cell>, choices: Set<Cell>, drawn: Set<Cell>) -> Set<Cell> {
  var first = choices.key_at(0)
  for choice in choices {
    if goes_before(choice, first, drawn) { first = choice }
  }

  kept.filter(it => it != first)
}

type RobotSize = Int where 1 <= it <= 24

test "at every size, what's left is one piece, and is the nearest modules if they're one piece" (
  seed: u32,
  size: RobotSize,
  is_thin: Bool,
) {
  var rng = random.new(seed)
  drawn = random_shape(edit rng, size, is_thin)
  expect trimmed(drawn, size).keys() == drawn.keys()

  var regardless = copy drawn, joined = copy drawn
  for left in reverse 1..size {
    regardless = without_first(regardless, regardless, drawn)
    spare = joined.filter(it => grid.pieces(grid.without(joined, it)).size == 1)
    joined = without_first(joined, spare, drawn)

    kept = trimmed(drawn, left)
    expect kept.keys() == joined.keys() and grid.pieces(kept).size == 1
    expect kept == regardless or grid.pieces(regardless).size > 1
  }
}

test "the distances in a very long shape don't overflow" {
  line = Set.of(List.filled_by(100_000, x => cell(x, 0)))
  expect farthest_first(line)[..3] == [cell(99_999, 0), cell(0, 0), cell(99_998, 0)]
}
