import ./examples { Bordered, bordered_ribbon, spelled }
import ./order { Order }
import ./warp { Warp }

test "the borders fill out the width, and the threading starts with the stripes" {
  made = Warp(bordered_ribbon(2, 3))
  expect spelled(made.yarns) == "222" + "2222" + "00011" + "00011" + "22222" + "222"
  expect spelled(Warp(bordered_ribbon(2, 0)).frames) == "454" + "23" + "0123".repeat(4) + "0454"
}

test "a run of the border yarn counts as plain ground, down to the least border" {
  expect Warp(bordered_ribbon(0, 0)).borders == Sides { left: 0, right: 4 }
  expect Warp(bordered_ribbon(1, 0)).borders == Sides { left: 3, right: 1 }
  expect Warp(bordered_ribbon(1, 2)).borders == Sides { left: 2, right: 2 }
}

test "where no repeat fits, it's all border" {
  expect Warp(bordered_ribbon(1, 7)).by_yarn == [3, 16, 6]
  expect Warp(bordered_ribbon(1, each(8, 2000))).by_yarn == [0, 19, 6]
  expect Warp(Order { ..bordered_ribbon(1, 0), selvedge_ends: 13 }).by_yarn == [0, 0, 26]
}

// A slow model, from the owner's words. It gives the left border, the stripes and the right border.
fn by_hand(order: Order) -> (Int, List<Size>, Int) {
  plain = order.colors.borders else panic("the model is for borders")
  (repeat, room) = (order.colors.repeat(), warp.room_for_pattern(order))
  var stripes = List<Size>()
  while plain.least + stripes.size + repeat.size + plain.least <= room { stripes += repeat }
  rest = room - stripes.size
  if order.colors.is_symmetrical { return (rest / 2, stripes, rest / 2) }
  if stripes.is_empty() { return (rest / 2, stripes, rest.ceil_div(2)) }

  surplus = ground(stripes, plain.yarn) - ground(stripes.reversed(), plain.yarn)
  var best: Int = plain.least
  for left in plain.least..=rest - plain.least {
    if (surplus + left - (rest - left)).abs() < (surplus + best - (rest - best)).abs() {
      best = left
    }
  }

  (best, stripes, rest - best)
}

fn ground(threads: [Size], yarn: Size) -> Int {
  var count = 0
  while threads.get(count) == yarn { count += 1 }
  count
}

test "a warp with borders is the one that's worked out by hand" (varied: Bordered) {
  order = Order { ..varied.order(), width: each(varied.order().width, 30, 31.5) }
  (left, stripes, right) = by_hand(order)
  made = Warp(order)
  (from, to) = (order.selvedge_ends, made.ends() - order.selvedge_ends)
  expect made.borders == Sides { left, right }
  expect made.yarns[from..to]
    == List.filled(left, Size(varied.yarn)) + stripes + List.filled(right, Size(varied.yarn))

  // Lay weave repeats end to end, from well outside the cloth, with one starting at the stripes.
  var is_broken = false
  for count in -400..400 {
    start = from + left + count * order.threading.size
    var is_cut = false, holds_stripes = false
    for place, frame in order.threading {
      end = start + place
      if from <= end < to { expect made.frames[end] == frame } else { is_cut = true }
      if from + left <= end < to - right { holds_stripes = true }
    }

    if is_cut and holds_stripes { is_broken = true }
  }

  expect made.weave_breaks() == is_broken and made.is_balanced() == not is_broken
}
