// Which widths deserve to be offered for a plan, and the lemmas that the search for them rests on.
// All of it is for proofs, and none of it runs.
import ./measures
import ./order { Order, threading_weaves_cloth }
import ./plan { Plan, warp_weaves_cloth }
import ./warp { Warp }

// Laying out the warp came to an end. That's so of any plan that was made, but a proof has to be
// told.
pub spec fn is_laid_out(plan: Plan) -> Bool { Warp(plan.order) returns _ }

// `other` is the same order on the same loom, but for its width.
pub spec fn is_resized(other: Plan, plan: Plan) -> Bool {
  other.loom == plan.loom
    and other.order == Order { ..plan.order, width: other.order.width }
    and is_laid_out(other)
}

// Any borders are exactly the least, with whole stripe repeats and whole weave repeats between
// them. Without borders, that's just to balance.
pub spec fn is_exact(plan: Plan) -> Bool {
  least = plan.order.colors.least_border()
  plan.warp.is_balanced()
    and plan.warp.borders.left == least
    and plan.warp.borders.right == least
    and plan.warp.stripes.ends() % plan.order.threading.size == 0
}

// It's resized and exact, fits the loom, and finishes wide enough for the form to take.
pub spec fn is_choice(other: Plan, plan: Plan) -> Bool {
  is_resized(other, plan)
    and is_exact(other)
    and other.fits() returns _
    and other.fits()
    and not is_under_least_width(plan.order, pattern_ends(other))
}

// A selvedge and the least border.
pub spec fn margin(order: Order) -> Int { order.selvedge_ends + order.colors.least_border() }

// The ends between the margins, which is negative if the cloth is too narrow even for those.
pub spec fn pattern_ends(plan: Plan) -> Int { plan.warp.yarns.size - 2 * margin(plan.order) }

// The finished width with this many ends between the margins, in hundredths of a centimeter.
pub spec fn finishes_at(order: Order, ends: Int) -> Int {
  left = 1000 - order.width_shrinkage.units
  density = order.ends_per_cm.units
  (2 * (ends + 2 * margin(order)) * left + density) / (2 * density)
}

pub spec fn is_under_least_width(order: Order, ends: Int) -> Bool {
  finishes_at(order, ends) < measures.least_width.units
}

// `step` is the fewest ends in which repeats of these two sizes finish together.
pub spec fn is_common_repeat(step: Int, first: Int, second: Int) -> Bool {
  first > 0
    and second > 0
    and step > 0
    and step % first == 0
    and step % second == 0
    and every ends in 1..step { ends % first != 0 or ends % second != 0 }
}

pub spec fn is_step(step: Int, plan: Plan) -> Bool {
  is_common_repeat(step, plan.warp.stripes.size, plan.warp.weave.size)
}

// Two repeats finish together at each multiple of their step, and nowhere else.
proof fn finish_together(step: Int, first: Int, second: Int, ends: Int) {
  require is_common_repeat(step, first, second) and ends >= 0
  claim (ends % first == 0 and ends % second == 0) == (ends % step == 0)

  // What's left after the whole steps stands as `ends` does in both repeats, and is under a step.
  same_remainder(ends, step, first)
  same_remainder(ends, step, second)
  none_sooner(step, first, second, ends % step)
}

proof fn none_sooner(step: Int, first: Int, second: Int, rest: Int) {
  require is_common_repeat(step, first, second) and 0 <= rest < step
  claim (rest % first == 0 and rest % second == 0) == (rest == 0)
}

proof fn same_remainder(ends: Int, multiple: Int, size: Int) {
  require ends >= 0 and size > 0 and multiple > 0 and multiple % size == 0
  claim (ends % multiple) % size == ends % size
}

pub proof fn whole_steps_balance(other: Plan, plan: Plan, step: Int, steps: Int) {
  require is_laid_out(plan) and is_resized(other, plan) and is_step(step, plan) and steps >= 0
  require warp.room_for_pattern(other.order) == steps * step + 2 * plan.order.colors.least_border()
  claim is_exact(other) and pattern_ends(other) == steps * step

  index_splits(steps, 0, step)
  finish_together(step, plan.warp.stripes.size, plan.warp.weave.size, steps * step)
  prove other.warp.stripes.size == plan.warp.stripes.size
  prove other.warp.stripes.ends() % plan.warp.stripes.size == 0
  prove other.warp.stripes.ends() == steps * step
}

pub proof fn choice_is_whole_steps(other: Plan, plan: Plan, step: Int) {
  require is_laid_out(plan) and is_choice(other, plan) and is_step(step, plan)
  claim pattern_ends(other) % step == 0

  finish_together(step, plan.warp.stripes.size, plan.warp.weave.size, pattern_ends(other))
}

// A warp that has a whole weave repeat has every end of its threading.
pub proof fn whole_threading_weaves(plan: Plan) {
  require is_laid_out(plan) and is_exact(plan) and plan.warp.stripes.ends() > 0
  require threading_weaves_cloth(plan.order)
  claim warp_weaves_cloth(plan)

  spec edge = plan.order.selvedge_ends
  spec inner = plan.warp.frames[edge..plan.warp.frames.size - edge]
  prove every i, frame in plan.order.threading { inner[plan.warp.borders.left + i] == frame } by {
    warp.threading_keeps_its_place(plan.order, i)
  }

  prove every frame in plan.order.threading { inner.has(frame) }
}

pub proof fn more_ends_finish_wider(order: Order, fewer: Int, more: Int) {
  require 0 <= fewer <= more
  claim finishes_at(order, fewer) <= finishes_at(order, more)
}

pub proof fn choice_is_within_reed(other: Plan, plan: Plan) {
  require is_choice(other, plan)
  claim pattern_ends(other) > 0
  claim finishes_at(plan.order, pattern_ends(other)) <= plan.loom.reed_width.units

  shrinking_widens_nothing(plan.order, pattern_ends(other), plan.loom.reed_width.units)
}

proof fn shrinking_widens_nothing(order: Order, ends: Int, reed: Int) {
  require ends >= 0 and (ends + 2 * margin(order)) * 1000 <= reed * order.ends_per_cm.units
  claim finishes_at(order, ends) <= reed
}
