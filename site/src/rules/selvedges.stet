// The yarn of each end in the two selvedges, with the mill's mark if it's on.
import ./order { Order }

// The ends of the left selvedge that the mark takes, counted from the edge of the cloth.
pub data Place { from: Size, to: Size }

pub fn Place.ends(self) -> Size { @to - @from }

// It's empty if the mark is off, or there's no selvedge.
pub fn mark_place(order: Order) -> Place {
  // The mark has all of its ends, or else fills the selvedge.
  spec edge = order.selvedge_ends
  claim result.to - result.from == min(order.colors.mark?.ends else 0, edge)

  // There are as many plain ends outside it as inside, or one more.
  claim result.to <= edge and 0 <= result.from - (edge - result.to) <= 1

  ends = min(order.colors.mark?.ends else 0, order.selvedge_ends)
  from = (order.selvedge_ends - ends).ceil_div(2)
  Place { from, to: from + ends }
}

pub fn is_mark_cut_short(order: Order) -> Bool {
  mark_place(order).ends() < (order.colors.mark?.ends else 0)
}

// A symmetrical warp has to read the same from both sides, so its mark is in both selvedges.
pub fn is_mirrored(order: Order) -> Bool { order.colors.is_symmetrical }

// This and the next go from left to right, as they're wound.
pub fn left(order: Order) -> List<Size> {
  claim every yarn in result { yarn < order.colors.yarns.size }

  mark = order.colors.mark else return plain(order)
  place = mark_place(order)
  List.filled_by(order.selvedge_ends, end => {
    if place.from <= end < place.to { mark.yarn } else { order.colors.selvedge }
  })
}

pub fn right(order: Order) -> List<Size> {
  claim every yarn in result { yarn < order.colors.yarns.size }

  if is_mirrored(order) { left(order).reversed() } else { plain(order) }
}

fn plain(order: Order) -> List<Size> { List.filled(order.selvedge_ends, order.colors.selvedge) }
