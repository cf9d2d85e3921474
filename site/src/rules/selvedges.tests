import ./examples { Marked, marked_ribbon, spelled }
import ./warp { Warp }

test "the mark is in the middle of the left selvedge, with an odd plain end on the outer side" {
  (edge, ends, expected) =
    each((6, 2, "221122"), (6, 3, "221112"), (5, 1, "22122"), (2, 1, "21"), (3, 3, "111"))

  order = Order { ..marked_ribbon(1, ends), selvedge_ends: edge }
  expect spelled(left(order)) == expected and spelled(right(order)) == "2".repeat(edge)
}

test "a mark that's wider than the selvedge fills it, and stops there" {
  expect spelled(Warp(marked_ribbon(1, each(4, 20))).yarns)
    == "111" + "00011".repeat(3) + "0001" + "222"
  expect Warp(Order { ..marked_ribbon(2, 20), width: 8, selvedge_ends: 0 }).by_yarn == [12, 8, 0]
}

test "a symmetrical warp has the mark in both selvedges, so it still reads the same both ways" {
  var order = marked_ribbon(1, 2)
  order.colors.is_symmetrical = true
  expect spelled(Warp(order).yarns) == "211" + "0" + "00011000".repeat(2) + "0" + "112"
}

// A slow model, from the owner's words. It adds plain ends to the mark, outer side first.
fn by_hand(order: Order) -> List<Size> {
  mark = order.colors.mark else panic("the model is for a mark")
  var ends: List<Size> = List.filled(mark.ends, mark.yarn)
  ends.truncate(order.selvedge_ends)
  var is_outer = true
  while ends.size < order.selvedge_ends {
    ends.insert(if is_outer { 0 } else { ends.size }, order.colors.selvedge)
    is_outer = not is_outer
  }

  ends
}

test "a marked warp is the unmarked one, with the selvedge that's worked out by hand" (
  varied: Marked,
) {
  (made, unmarked) = (Warp(varied.order()), Warp(varied.unmarked()))
  var expected = unmarked.yarns
  for end, yarn in by_hand(varied.order()) {
    expected[end] = yarn
    if varied.order().colors.is_symmetrical { expected[expected.size - 1 - end] = yarn }
  }

  expect made.yarns == expected and made.frames == unmarked.frames
}
