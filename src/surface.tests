import ./helpers { cell, squares }

test "a route swings up, slides along and swings down" {
  expect route(squares("/.##/.##"), cell(0, 1), to => to == cell(3, 1))
    == [cell(0, 1), cell(1, 0), cell(2, 0), cell(3, 1)]
}

test "a route goes down a shaft that's one square wide" {
  expect route(squares("/#.#/#.#/###"), cell(0, 0), to => to == cell(1, 2))
    == [cell(0, 0), cell(1, 1), cell(1, 2)]
}

test "there's no way into a hole, even between two corners" {
  expect route(squares(each("###/#.#/###", "##./#.#/###")), cell(3, 1), to => to == cell(1, 1))
    is none
}
