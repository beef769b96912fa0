import ./helpers { cell, double_spiral, squares }

test "the tail is as long as was asked, or as the shape allows" {
  expect unwind(squares("#/###"), 1).occupied == squares("/####")
  expect unwind(squares("#/###"), 9).occupied == squares("/..####")
}

test "a shape with no free module on its outside is loosened from within" {
  spiral = double_spiral()
  expect bottlenecks.farthest_free(spiral, [cell(0, 0)]) == [cell(4, 9), cell(2, 2)]
  line = unwind(spiral, 37).occupied
  expect line.all(module => module.y == line.key_at(0).y)
}
