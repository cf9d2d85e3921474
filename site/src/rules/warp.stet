// An order's warp, thread by thread, with its counts by color and by frame.
import ./borders { Sides }
import ./colorway { Colorway }
import ./measures
import ./order { Order }
import ./repeats { Layout, is_palindrome }
import ./selvedges
import ./weaves

// `yarns` and `frames` have an item for every end from left to right, selvedges included. The
// stripes lie between the borders, which are empty when they're off, and the weave runs under both.
pub type Warp {
  pub readonly yarns: List<Size>,
  pub readonly frames: List<Size>,
  pub readonly by_yarn: List<Size>,
  pub readonly by_frame: List<Size>,
  pub readonly borders: Sides,
  pub readonly stripes: Layout,
  pub readonly weave: Layout,
}
  // The counts by color and by frame each add up to the number of ends.
  claim @frames.size == @yarns.size
  claim @by_yarn.sum() == @yarns.size and @by_frame.sum() == @yarns.size
  // Each count is the true one, and no end is left out of them.
  claim every yarn, count in @by_yarn { count == @yarns.count(it => it == yarn) }
  claim every frame, count in @by_frame { count == @frames.count(it => it == frame) }
  claim every frame in @frames { frame < @by_frame.size }

pub fn Warp.ends(self) -> Size { @yarns.size }

pub fn Warp.inner_ends(self) -> Size { @borders.left + @stripes.ends() + @borders.right }

// A cut that's wholly within a border doesn't matter, and one on the left always is.
pub fn Warp.weave_breaks(self) -> Bool { @weave.right > @borders.right }

pub fn Warp.is_balanced(self) -> Bool { @stripes.is_whole() and not @weave_breaks() }

// The ends that the order's width calls for between its selvedges.
pub fn room_for_pattern(order: Order) -> Size {
  // With the selvedges, it's the number that finishes nearest to that width. It's 0 if they're too
  // many by themselves.
  spec left = 1000 - order.width_shrinkage.units
  spec excess =
    (result + 2 * order.selvedge_ends) * left - order.width.units * order.ends_per_cm.units
  claim -left <= 2 * excess and (result == 0 or 2 * excess <= left)

  ends = measures.ends_for(order.width, order.ends_per_cm, order.width_shrinkage)
  max(0, ends - 2 * order.selvedge_ends)
}

pub fn Warp.new(order: Order) -> Warp {
  spec edge = order.selvedge_ends
  spec room = room_for_pattern(order)
  claim never panics

  // A pattern that's marked symmetrical has the same colors from either side.
  claim if order.colors.is_symmetrical { is_palindrome(result.yarns) }

  // The warp is the two selvedges and the pattern, which loses an end only for symmetry's sake.
  claim result.ends() == edge + result.inner_ends() + edge
  claim room - Int(order.colors.is_symmetrical) <= result.inner_ends() <= room
  claim result.weave.ends() == result.inner_ends()
  claim result.stripes.size == order.colors.repeat().size
  claim result.weave.size == order.threading.size
  claim result.by_yarn.size == order.colors.yarns.size

  // Without borders, both repeats start at the left selvedge, except that symmetrical stripes are
  // centered. Then an end is left out only if an odd number would be left over.
  spec size = order.colors.repeat().size
  spec is_bordered = order.colors.borders is not none
  spec lead = if order.colors.is_symmetrical and not is_bordered { (room % size) / 2 } else { 0 }
  claim result.stripes.left == lead
  claim if not is_bordered {
    result.borders == Sides { left: 0, right: 0 }
      and result.weave.left == 0
      and result.stripes.ends()
        == room - if order.colors.is_symmetrical { (room % size) % 2 } else { 0 }
  }

  // With them, there are as many whole stripe repeats as leave the least border on both sides, and
  // the borders share the rest.
  spec least = order.colors.least_border()
  claim if is_bordered {
    result.stripes.is_whole() and room < result.stripes.ends() + size + 2 * least
  }

  claim result.stripes.ends() == 0 or min(result.borders.left, result.borders.right) >= least
  claim result.borders == borders.share(order.colors, room, result.stripes.ends())

  // Each end has the yarn and the frame that were ordered for its place.
  spec start = edge + result.borders.left
  claim every i in 0..result.stripes.ends() {
    result.yarns[start + i] == order.colors.repeat()[(size - lead + i) % size]
  }

  claim if order.colors.borders is some(plain) {
    (every i in edge..start { result.yarns[i] == plain.yarn })
      and every i in start + result.stripes.ends()..edge + result.inner_ends() {
        result.yarns[i] == plain.yarn
      }
  }

  spec weave_size = order.threading.size
  claim result.weave.left == result.borders.left % weave_size
  claim every i in 0..result.inner_ends() {
    result.frames[edge + i] == order.threading[(weave_size - result.weave.left + i) % weave_size]
  }

  // The selvedges are in their own yarn, except for a mark in the left one. The right one mirrors
  // that if the stripes are symmetrical.
  spec marked = selvedges.mark_place(order)
  claim every i in 0..edge {
    if marked.from <= i < marked.to {
      result.yarns[i] == order.colors.mark?.yarn
    } else {
      result.yarns[i] == order.colors.selvedge
    }
  }

  claim every i in 0..edge {
    result.yarns[result.ends() - 1 - i]
      == if order.colors.is_symmetrical { result.yarns[i] } else { order.colors.selvedge }
  }

  // The selvedges take turns on the two frames behind the weave's, starting from each edge.
  spec behind = weaves.frames_needed(order.threading)
  claim result.by_frame.size == if edge > 0 { behind + 2 } else { behind }
  claim every i in 0..edge {
    result.frames[i] == behind + i % 2 and result.frames[result.ends() - 1 - i] == behind + i % 2
  }

  // So no end of a selvedge is lifted with the pattern's.
  claim every i in 0..edge {
    not order.threading.has(result.frames[i])
      and not order.threading.has(result.frames[result.ends() - 1 - i])
  }

  // It balances just when its stripes are whole repeats, and the weave repeat that they end in is
  // finished by the selvedge.
  spec over = result.stripes.ends() % weave_size
  claim result.is_balanced()
    == (result.stripes.ends() % size == 0
      and (over == 0 or over + result.borders.right >= weave_size))

  colors = order.colors
  repeat = colors.repeat()
  stripes = lay_out_stripes(colors, repeat.size, room_for_pattern(order))
  sides = borders.share(colors, room_for_pattern(order), stripes.ends())
  pattern = colors.border(sides.left) + stripes.spread(repeat) + colors.border(sides.right)
  prove every yarn in pattern { yarn < colors.yarns.size }
  weave = repeats.from_inside(order.threading.size, sides.left, stripes.ends() + sides.right)

  // The selvedges are in plain weave, on two frames of their own behind the others.
  weave_frames = weaves.frames_needed(order.threading)
  frames_used = if order.selvedge_ends > 0 { weave_frames + 2 } else { weave_frames }
  edge_frames: List<Size> = List.filled_by(order.selvedge_ends, i => weave_frames + i % 2)

  yarns = between_selvedges(selvedges.left(order), pattern, selvedges.right(order))
  frames = between_selvedges(edge_frames, weave.spread(order.threading), edge_frames.reversed())
  by_yarn = repeats.tally(yarns, order.colors.yarns.size)
  by_frame = repeats.tally(frames, frames_used)
  Warp { yarns, frames, by_yarn, by_frame, borders: sides, stripes, weave }
}

// The threading starts at the first end inside the left border, and runs on unbroken both ways.
pub proof fn threading_keeps_its_place(order: Order, offset: Int) {
  claim if Warp(order) returns made
      and -made.borders.left <= offset < made.stripes.ends() + made.borders.right {
    made.frames[order.selvedge_ends + made.borders.left + offset]
      == order.threading[offset.floor_mod(order.threading.size)]
  }
}

// A mark changes neither the number of ends, nor any end's frame, nor the color of any end between
// the selvedges.
pub proof fn mark_stays_in_selvedges(order: Order, unmarked: Order) {
  require unmarked == Order { ..order, colors: Colorway { ..order.colors, mark: none } }

  spec edge = order.selvedge_ends
  claim if Warp(order) returns made and Warp(unmarked) returns plain {
    made.ends() == plain.ends()
      and made.frames == plain.frames
      and every i in edge..made.ends() - edge { made.yarns[i] == plain.yarns[i] }
  }
}

fn lay_out_stripes(colors: Colorway, size: Size, room: Size) -> Layout {
  require size > 0

  if colors.borders is some(plain) {
    repeats.whole_only(size, max(0, room - 2 * plain.least))
  } else if colors.is_symmetrical {
    repeats.centered(size, room)
  } else {
    repeats.from_left(size, room)
  }
}

fn between_selvedges(left: [Size], pattern: [Size], right: [Size]) -> List<Size> {
  claim if is_palindrome(pattern) and right == left.reversed() { is_palindrome(result) }

  left + pattern + right
}
