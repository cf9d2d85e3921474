// What the page has found out about a plan, in sentences. The report and the ticket share them.
import ./rules/breaks
import ./rules/plan { Plan }
import ./rules/repeats { Layout }
import ./rules/warp
import ./words

pub fn stripes(plan: Plan) -> Text {
  layout = plan.warp.stripes
  colors = plan.order.colors
  repeat = colors.repeat_stripes()
  cut = breaks.last_stripe(repeat, layout.right) else return "{whole_repeats(layout)}."

  stripe = repeat[cut.position]
  number = 1 + (colors.stripes.find(stripe) else panic("a repeat has only its colorway's stripes"))
  name = "stripe {number} ({words.yarn_name(colors, stripe.yarn)})"
  place = if cut.kept == stripe.ends {
    "just after {name}"
  } else {
    "after {cut.kept} of the {stripe.ends} ends of {name}"
  }

  "{with_leftover(layout)} It breaks {place}."
}

pub fn weave(plan: Plan) -> Text {
  layout = plan.warp.weave
  if layout.is_whole() { return "{whole_repeats(layout)}." }
  last_frame = plan.order.threading[layout.right - 1] + 1
  "{with_leftover(layout)} It breaks after frame {last_frame}."
}

fn with_leftover(layout: Layout) -> Text {
  edges = if layout.left > 0 { "each edge" } else { "the right edge" }
  "{whole_repeats(layout)}, with {words.ends(layout.right)} over at {edges}."
}

fn whole_repeats(layout: Layout) -> Text {
  "{words.counted(layout.whole, "whole repeat")} of {words.ends(layout.size)}"
}

pub fn symmetry(plan: Plan) -> Text {
  is_one_short = plan.warp.stripes.ends() < warp.room_for_pattern(plan.order)
  reason = if is_one_short { " One end is left out to keep it so." } else { "" }
  "The colors read the same from both edges.{reason}"
}
