// The order in which a warper winds the colors, from the left edge to the right.
import ./plan { Plan }

// Some threads, by their yarns, and how many times over to wind them.
pub data Stretch { label: Text, times: Size, yarns: List<Size> }

pub fn stretches(plan: Plan) -> List<Stretch> {
  (layout, colors) = (plan.warp.stripes, plan.order.colors)
  repeat = colors.repeat()
  selvedge = List.filled(plan.order.selvedge_ends, colors.selvedge)
  all = [
    Stretch { label: "Left selvedge", times: 1, yarns: selvedge },
    Stretch { label: "Part repeat", times: 1, yarns: repeat[repeat.size - layout.left..] },
    Stretch { label: "Repeat", times: layout.whole, yarns: repeat },
    Stretch { label: "Part repeat", times: 1, yarns: repeat[..layout.right] },
    Stretch { label: "Right selvedge", times: 1, yarns: selvedge },
  ]

  all.filter(stretch => stretch.times > 0 and not stretch.yarns.is_empty())
}
