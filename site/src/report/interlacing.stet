// The geometry of a close-up, in which each crossing of an end and a pick is a unit square.
import ../rules/plan { Plan }
import ../rules/repeats { Layout }
import ../rules/selvedges
import ../rules/weaves
import ./shapes

pub const ends_shown = 88
pub const picks_shown = 24

// A wide selvedge would otherwise crowd the pattern out of the picture.
const most_selvedge_shown = 16

// These plain ends on its outer side let a mark be seen as a line.
const shown_outside_mark = 4

pub type Side = left | right

// The ends from `from` up to `to`, counted from the left edge of the warp.
pub data Span { from: Int, to: Int }

pub fn Span.is_empty(self) -> Bool { @to <= @from }

pub fn Span.within(self, other: Span) -> Span {
  Span { from: max(@from, other.from), to: min(@to, other.to) }
}

pub fn window(plan: Plan, side: Side) -> Span {
  (first, last) = (hidden_ends(plan), plan.warp.ends() - hidden_ends(plan))
  extra = widening(plan, side)
  match side {
    :left => Span { from: first - extra, to: min(first + ends_shown, last) }
    :right => Span { from: max(first, last - ends_shown), to: last + extra }
  }
}

fn hidden_ends(plan: Plan) -> Int { max(0, plan.order.selvedge_ends - most_selvedge_shown) }

// How many of a wide selvedge's hidden ends are shown after all, to take in its mark.
pub fn widening(plan: Plan, side: Side) -> Int {
  mark = selvedges.mark_place(plan.order)
  if mark.ends() == 0 or (side == :right and not selvedges.is_mirrored(plan.order)) { return 0 }
  max(0, hidden_ends(plan) - max(0, mark.from - shown_outside_mark))
}

// The ends at one edge that belong to a cut repeat, unless they're all in the border.
pub fn cut(plan: Plan, layout: Layout, side: Side) -> Span {
  (first, last) = (plan.order.selvedge_ends, plan.order.selvedge_ends + layout.ends())
  match side {
    :left if layout.left > plan.warp.borders.left => Span { from: first, to: first + layout.left }
    :right if layout.right > plan.warp.borders.right => Span { from: last - layout.right, to: last }
    else => Span { from: first, to: first }
  }
}

// For each frame, whether its ends pass over each pick. The selvedges' frames take turns.
pub fn lifts(plan: Plan) -> List<List<Bool>> {
  weave_frames = weaves.frames_needed(plan.order.threading)
  List.filled_by(plan.warp.by_frame.size, frame => List.filled_by(picks_shown, pick => {
    if frame < weave_frames {
      plan.order.weave.is_lifted(frame, pick)
    } else {
      (frame + pick) % 2 == 0
    }
  }))
}

// A stroke for each stretch where an end of this yarn lies on top. Round caps fill out its length.
pub fn warp_floats(plan: Plan, shown: Span, yarn: Size) -> Text {
  lifted = lifts(plan)
  var path = ""
  for end in shown.from..shown.to {
    if plan.warp.yarns[end] != yarn { continue }
    for run in shapes.runs(lifted[plan.warp.frames[end]]) {
      if run.value { path.add("M{end}.5 {run.from}.3V{run.to - 1}.7") }
    }
  }

  path
}

// A stroke for each stretch where a pick lies on top.
pub fn weft_floats(plan: Plan, shown: Span) -> Text {
  lifted = lifts(plan)
  var path = ""
  for pick in 0..picks_shown {
    row = plan.warp.frames[shown.from..shown.to].map(frame => lifted[frame][pick])
    for run in shapes.runs(row) {
      if not run.value {
        path.add("M{shown.from + run.from}.3 {pick}.5H{shown.from + run.to - 1}.7")
      }
    }
  }

  path
}

// A square for each end, in its frame's row. As in a weaver's draft, frame 1 is nearest the cloth.
pub fn threading_squares(plan: Plan, shown: Span) -> Text {
  var path = ""
  for end in shown.from..shown.to { path.add("M{end} {-2 - plan.warp.frames[end]}h1v1h-1z") }
  path
}
