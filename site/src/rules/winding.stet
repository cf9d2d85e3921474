// The order in which a warper winds the colors and draws them in, from the left edge to the right.
import ./choices { is_laid_out }
import ./plan { Plan }
import ./selvedges

// Some threads, by their yarns, and how many times over to wind them.
pub data Stretch { label: Text, times: Size, yarns: List<Size> }

// The warp that a warper would have after winding these.
spec fn wound(all: [Stretch]) -> [Size] {
  all.flat_map(stretch => repeated(stretch.yarns, stretch.times))
}

spec fn repeated(yarns: [Size], times: Int) -> [Size] {
  claim result.size == max(times, 0) * yarns.size

  if times <= 0 { [] } else { repeated(yarns, times - 1) + yarns }
}

pub fn stretches(plan: Plan) -> List<Stretch> {
  // Winding as the ticket says gives the warp that was checked against the loom.
  claim if is_laid_out(plan) { wound(result) == plan.warp.yarns }

  (layout, colors) = (plan.warp.stripes, plan.order.colors)
  repeat = colors.repeat()
  (left_selvedge, right_selvedge) = (selvedges.left(plan.order), selvedges.right(plan.order))
  left_border = colors.border(plan.warp.borders.left)
  right_border = colors.border(plan.warp.borders.right)
  spec before = left_selvedge + left_border
  spec after = right_border + right_selvedge
  all = [
    Stretch { label: "Left selvedge", times: 1, yarns: left_selvedge },
    Stretch { label: "Left border", times: 1, yarns: left_border },
    Stretch { label: "Part repeat", times: 1, yarns: repeat[repeat.size - layout.left..] },
    Stretch { label: "Repeat", times: layout.whole, yarns: repeat },
    Stretch { label: "Part repeat", times: 1, yarns: repeat[..layout.right] },
    Stretch { label: "Right border", times: 1, yarns: right_border },
    Stretch { label: "Right selvedge", times: 1, yarns: right_selvedge },
  ]

  spec pattern =
    repeat[repeat.size - layout.left..] + repeated(repeat, layout.whole) + repeat[..layout.right]
  prove wound(all) == before + pattern + after
  proof if is_laid_out(plan) { goes_round(repeat, layout.left, layout.whole, layout.right) }
  prove if is_laid_out(plan) { plan.warp.yarns == before + pattern + after }
  proof filter_flat_map(
    all,
    stretch => stretch.times > 0 and not stretch.yarns.is_empty(),
    stretch => repeated(stretch.yarns, stretch.times),
  )
  all.filter(stretch => stretch.times > 0 and not stretch.yarns.is_empty())
}

// The end of the threading, counted from 1, at which to start after the left selvedge.
pub fn threading_start(plan: Plan) -> Size {
  // Drawing in from there, round and round, gives the frames that were checked against the loom.
  spec threading = plan.order.threading
  spec edge = plan.order.selvedge_ends
  claim if is_laid_out(plan) {
    1 <= result <= threading.size and every i in 0..plan.warp.frames.size - 2 * edge {
      plan.warp.frames[edge + i] == threading[(result - 1 + i) % threading.size]
    }
  }

  plan.warp.weave.place_of(0) + 1
}

// The end of a repeat, some whole ones and the start of another go round it without a gap.
proof fn goes_round(repeat: [Size], left: Int, whole: Int, right: Int) {
  require 0 <= left < repeat.size and 0 <= right <= repeat.size and whole >= 0

  spec size = repeat.size
  claim every i, yarn in repeat[size - left..] + repeated(repeat, whole) + repeat[..right] {
    yarn == repeat[(size - left + i) % size]
  }

  if whole > 0 { goes_round(repeat, left, whole - 1, size) }
}
