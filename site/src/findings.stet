// What the page has found out about a plan, in sentences. The report and the ticket share them.
import ./rules/breaks
import ./rules/measures
import ./rules/plan { Limit, Plan, Refusal }
import ./rules/repeats { Layout }
import ./rules/selvedges
import ./rules/warp
import ./rules/weaves { LoosePick }
import ./words

pub fn stripes(plan: Plan) -> Text {
  layout = plan.warp.stripes
  colors = plan.order.colors
  repeat = colors.repeat_stripes()
  cut = breaks.last_stripe(repeat, layout.right) else return "{whole_repeats(layout)}."

  stripe = repeat[cut.position]
  number = 1 + (colors.stripes.find(stripe) else panic("a repeat has only its colorway's stripes"))
  name = "stripe {number} ({words.yarn_name(colors, stripe.yarn)})"
  place = if cut.kept == stripe.ends {
    "just after {name}"
  } else {
    "after {cut.kept} of the {words.unbroken("{stripe.ends} ends")} of {name}"
  }

  "{with_leftover(layout)} It breaks {place}."
}

pub fn weave(plan: Plan) -> Text {
  layout = plan.warp.weave
  if layout.is_whole() { return "{whole_repeats(layout)}." }
  if not plan.warp.weave_breaks() { return "{with_leftover(layout)} It doesn't break." }

  last_frame = plan.order.threading[layout.right - 1] + 1
  side = if layout.left > 0 { " on the right," } else { "" }
  "{with_leftover(layout)} It breaks{side} after frame {last_frame}."
}

fn with_leftover(layout: Layout) -> Text {
  (left, right) = (words.ends(layout.left), words.ends(layout.right))
  over = match (layout.left, layout.right) {
    (0, _) => "{right} over at the right edge"
    (_, 0) => "{left} over at the left edge"
    _ if layout.left == layout.right => "{right} over at each edge"
    else => "{left} over at the left edge and {right} at the right"
  }

  "{whole_repeats(layout)}, with {over}."
}

fn whole_repeats(layout: Layout) -> Text {
  "{words.counted(layout.whole, "whole repeat")} of {words.ends(layout.size)}"
}

// Each border's ends and finished width, if the borders are on.
pub fn borders(plan: Plan) -> Text? {
  (colors, sides) = (plan.order.colors, plan.warp.borders)
  name = words.yarn_name(colors, (try colors.borders).yarn)
  "{name}, {border(plan, sides.left)} on the left and {border(plan, sides.right)} on the right."
}

fn border(plan: Plan, ends: Size) -> Text {
  width = measures.finished_width(ends, plan.order.ends_per_cm, plan.order.width_shrinkage)
  "{words.ends(ends)} ({words.cm(width)})"
}

// Where the mark is, if it's on, and how much of it there's room for.
pub fn mark(plan: Plan) -> Text? {
  order = plan.order
  line = try order.colors.mark
  ends = selvedges.mark_place(order).ends()
  room = "room for {ends} of its {words.ends(line.ends)}"
  if ends == 0 { return "With no selvedge, there's {room}." }

  place = if selvedges.is_mirrored(order) {
    "each selvedge, since the stripes are symmetrical"
  } else {
    "the left selvedge"
  }

  shortfall = if selvedges.is_mark_cut_short(order) { " There's {room}." } else { "" }
  "{words.yarn_name(order.colors, line.yarn)}, {words.ends(ends)} in {place}.{shortfall}"
}

pub fn symmetry(plan: Plan) -> Text {
  is_one_short = plan.warp.inner_ends() < warp.room_for_pattern(plan.order)
  reason = if is_one_short { " One end is left out to keep it so." } else { "" }
  "The colors read the same from both edges.{reason}"
}

// The warning for a threading that doesn't suit its structure, if it needs one.
pub fn unsuited(plan: Plan) -> Text? {
  structure = plan.order.weave
  if structure.is_suited_by(plan.order.threading) { return none }
  fault = if structure.has_bands() {
    "two neighboring ends lift alike"
  } else {
    "its ends don't lift as {structure.usual_threading} do"
  }

  "The threading doesn't suit the structure. As it repeats, {fault}."
}

// A reason for refusing an order, as a headline and the figures behind it.
pub fn refusal(plan: Plan, reason: Refusal) -> (Text, Text) {
  match reason {
    :loose_threading(loose) =>
      ("This threading weaves no cloth.", "{lifts(loose)} of the threading's ends.")
    :too_narrow => too_narrow(plan)
    :loose_warp(loose) => (
      "This threading weaves no cloth at this width.",
      "{lifts(loose)} of the ends between the selvedges.",
    )
    :over_limit(limit) => ("This can't be woven on this loom.", against(plan, limit))
  }
}

// The same, if the order is refused for weaving no cloth.
pub fn no_cloth(plan: Plan) -> (Text, Text)? {
  reason = try plan.refusal()
  if reason is :loose_threading(_) | :loose_warp(_) { refusal(plan, reason) } else { none }
}

fn lifts(loose: LoosePick) -> Text {
  "Pick {loose.pick + 1} lifts {if loose.lifts_all { "all" } else { "none" }}"
}

// A headline and the figures behind it, for a cloth that's too narrow for its pattern.
pub fn too_narrow(plan: Plan) -> (Text, Text) {
  colors = plan.order.colors
  need = words.ends(plan.warp.stripes.size + 2 * colors.least_border())
  room = words.grouped(warp.room_for_pattern(plan.order))
  if colors.borders is not none {
    (
      "This cloth is too narrow for one repeat and its borders.",
      "One repeat and its borders take {need}, but there's room for {room}.",
    )
  } else if colors.is_symmetrical {
    (
      "This cloth is too narrow for one repeat.",
      "One repeat takes {need}, but there's room for {room}.",
    )
  } else {
    (
      "This cloth is too narrow.",
      "The selvedges fill the whole width, and leave no room for stripes.",
    )
  }
}

// How a plan stands against one of its loom's limits, whether it's within it or not.
pub fn against(plan: Plan, limit: Limit) -> Text {
  loom = plan.loom
  (need, room) = match limit {
    :heddles => return heddles(plan)
    :reed => (
      "The warp is {words.cm(plan.width_on_loom())} wide",
      "the reed takes {words.cm(loom.reed_width)}",
    )
    :frames => (
      "The cloth needs {words.counted(plan.warp.by_frame.size, "frame")}",
      "the loom has {loom.heddles.size}",
    )
    :beam => (
      "The warp weighs {words.kg(plan.warp_grams())}",
      "the beam takes {words.unbroken("{words.short(loom.beam_kg)} kg")}",
    )
  }

  if plan.is_within(limit) { "{need}, and {room}." } else { "{need}, but {room}." }
}

fn heddles(plan: Plan) -> Text {
  overloaded = plan.overloaded_frames()
  frame = overloaded.first() else return "Every frame has a heddle for each of its ends."
  first = "Frame {frame + 1} has {words.ends(plan.warp.by_frame[frame])}"
  room = words.counted(plan.loom.capacity(frame), "heddle")
  others = match overloaded.size - 1 {
    0 => ""
    1 => " One more frame is overloaded too."
    else => " {overloaded.size - 1} more frames are overloaded too."
  }

  "{first} and {room}.{others}"
}
