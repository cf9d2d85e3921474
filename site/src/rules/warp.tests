import ./examples { Variation, ribbon, spelled }

test "every end is counted, by color and by frame" {
  warp = Warp(ribbon())
  expect spelled(warp.yarns) == "222" + "00011" + "00011" + "00011" + "0001" + "222"
  expect spelled(warp.frames) == "454" + "0123".repeat(4) + "012" + "454"
  expect warp.by_yarn == [12, 7, 6]
  expect warp.by_frame == [5, 5, 5, 4, 4, 2]
  expect not warp.is_balanced()
}

test "a symmetrical warp is centered, and gives up an odd end" {
  var order = ribbon()
  order.colors.is_symmetrical = true
  expect spelled(Warp(order).yarns) == "222" + "0" + "00011000".repeat(2) + "0" + "222"
}

test "a warp with no selvedges needs no frames for them" {
  warp = Warp(Order { ..ribbon(), width: 8, selvedge_ends: 0 })
  expect warp.by_frame == [5, 5, 5, 5] and warp.by_yarn == [12, 8, 0]
  expect warp.is_balanced()
}

test "selvedges that fill the width leave no pattern" {
  warp = Warp(Order { ..ribbon(), selvedge_ends: 13 })
  expect warp.stripes.ends() == 0 and warp.by_yarn == [0, 0, 26]
}

test "a warp is balanced just when its pattern is whole copies of both repeats" (
  varied: Variation,
) {
  order = varied.order()
  warp = Warp(order)
  (from, to) = (order.selvedge_ends, warp.ends() - order.selvedge_ends)
  repeat = order.colors.repeat()
  expect warp.is_balanced()
    == (warp.yarns[from..to].chunks(repeat.size).all(chunk => chunk == repeat)
      and warp.frames[from..to].chunks(order.threading.size).all(chunk => chunk == order.threading))
}
