import random
import ./helpers { cell, double_spiral, squares }

test "the tail is as long as was asked, or as the shape allows" {
  expect unwind(squares("#/###"), 1).occupied == squares("/####")
  expect unwind(squares("#/###"), 9).occupied == squares("/..####")
}

test "a shape with no free module on its outside is loosened from within" {
  spiral = double_spiral()
  expect bottlenecks.farthest_free(spiral, [cell(0, 0)]) == [cell(4, 9), cell(2, 2)]
  line = unwind(spiral, 37).occupied
  expect line.all(module => module.y == line.key_at(0).y)
}

// Whether every module that could leave is shut in a hole.
fn is_locked(shape: Set<Cell>) -> Bool {
  rightmost = shape.keys().max_by(module => module.x) else panic("there are no modules")
  free = bottlenecks.farthest_free(shape, [rightmost])
  surface.with_access(shape, free, Set.of([rightmost.shifted(1, 0)])).is_empty()
}

// A shape that's grown at random is almost never locked, so this changes one that is, a few
// neighboring squares at a time.
fn random_locked_shape(edit rng: random.Rng) -> Set<Cell> {
  var shape = double_spiral()
  for _ in 0..300 {
    var changed = copy shape, square = shape.key_at(rng.below(shape.size))
    for _ in 0..=rng.below(5) {
      square = square.neighbors()[rng.below(4)]
      if changed.has(square) { changed.swap_remove(square) } else { changed.add(square) }
    }

    if grid.pieces(changed).size == 1 and is_locked(changed) { shape = changed }
  }

  shape
}

test "any locked shape unwinds into a line" (seed: u32) {
  var rng = random.new(seed)
  shape = random_locked_shape(edit rng)
  line = unwind(shape, shape.size).occupied
  expect line.all(module => module.y == line.key_at(0).y)
}
