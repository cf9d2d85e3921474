test "a repeat that starts at the left breaks on the right" {
  layout = from_left(3, 8)
  expect layout == Layout { size: 3, whole: 2, left: 0, right: 2 }
  expect layout.spread([5, 6, 7]) == [5, 6, 7, 5, 6, 7, 5, 6]
}

test "a centered repeat breaks at both edges" {
  expect centered(5, 9).spread([0, 1, 2, 1, 0]) == [1, 0, 0, 1, 2, 1, 0, 0, 1]
}

test "an odd end that's left over is left out" {
  expect centered(4, 11) == Layout { size: 4, whole: 2, left: 1, right: 1 }
  expect centered(4, 9).is_whole()
}

test "a cloth can be narrower than one repeat, or have no room at all" {
  expect from_left(4, 2).spread([0, 1, 2, 3]) == [0, 1]
  expect centered(4, 0).spread([0, 1, 1, 0]).is_empty()
}

expect tally([2, 0, 2, 2], 4) == [1, 0, 3, 0]
