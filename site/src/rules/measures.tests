test "shrinkage is a share of the width on the loom, and not of the finished width" {
  // 150 cm is 80% of 187.5 cm. Adding 20% to 150 cm would give only 180.
  expect ends_for(150, 20, 20) == 3750
  expect width_on_loom(3750, 20) == 187.5
  expect finished_width(3750, 20, 20) == 150
}

test "ends are rounded to the nearest, and the room that they take is rounded up" {
  expect ends_for(150, 18, 8) == 2935       // 2934.78
  expect ends_for(140, 18, 8) == 2739       // 2739.13
  expect width_on_loom(2936, 18) == 163.12  // 163.111
}

test "the length to weave is rounded up" {
  expect length_on_loom(60, 0) == 60
  expect length_on_loom(60, 10) == 66.67
  expect length_on_loom(60, 6) == 63.83
  expect length_on_loom(50, 6) == 53.2  // 53.191
}
