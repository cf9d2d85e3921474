// Finds widths near the one that was ordered at which both repeats come out whole. Any borders
// are then exactly the least.
import ./choices {
  finishes_at, is_choice, is_exact, is_laid_out, is_resized, is_under_least_width, pattern_ends,
}
import ./measures { Width }
import ./nearest { is_offered_or_beaten, is_out_of_reach, is_within_reach }
import ./order { Order, threading_weaves_cloth }
import ./plan { Plan, is_within_loom }

const most_suggestions = 5

// The fewest ends in which two repeats finish together.
pub fn common_repeat(stripe_ends: Size, weave_ends: Size) -> Size {
  require stripe_ends > 0 and weave_ends > 0
  claim choices.is_common_repeat(result, stripe_ends, weave_ends)

  var ends = stripe_ends
  while ends % weave_ends != 0 {
    invariant ends > 0 and ends % stripe_ends == 0

    ends += stripe_ends
  }

  ends
}

// How many ends there are from one balanced width to the next.
pub fn step_of(plan: Plan) -> Size { common_repeat(plan.warp.stripes.size, plan.warp.weave.size) }

// The ends outside the repeats at a width that's offered.
pub fn margins(order: Order) -> Size { 2 * (order.selvedge_ends + order.colors.least_border()) }

// The balanced widths that fit the loom and are nearest to this plan's, narrowest first. Each comes
// as the plan that choosing it would give.
pub fn suggestions(plan: Plan) -> List<Plan> {
  // Each is the same order on the same loom, but for its width.
  claim every offered in result {
    offered.loom == plan.loom
      and offered.order == Order { ..plan.order, width: offered.order.width }
  }

  // None exceeds the reed, the beam or any frame, and none breaks a repeat.
  claim every offered in result { is_within_loom(offered) and offered.warp.is_balanced() }

  // Any borders are exactly the least, and both repeats are whole between them.
  claim if is_laid_out(plan) {
    every offered in result { is_exact(offered) }
  }

  // Each could be given a ticket, so none is all selvedge or needs more frames than the loom has.
  claim every offered in result { offered.fits() and offered.can_be_issued() }
  claim every offered in result { threading_weaves_cloth(offered.order) }

  // There are at most five, all different.
  claim if is_laid_out(plan) {
    result.size <= 5
      and every i in 1..result.size { pattern_ends(result[i - 1]) < pattern_ends(result[i]) }
  }

  // Such a width, if it weaves and fits, is left out only for five that are at least as near.
  claim every other: Plan {
    if is_laid_out(plan) and threading_weaves_cloth(plan.order) and is_choice(other, plan) {
      is_offered_or_beaten(other, result, plan)
    }
  }

  if plan.order.loose_pick_in_threading() is not none { return [] }

  step = step_of(plan)
  closest = (max(0, plan.warp.ends() - margins(plan.order)) + step / 2) / step
  fewest = fewest_steps(plan)
  last = most_steps(plan, max(closest + most_suggestions / 2, fewest + most_suggestions - 1))

  var found = List<Plan>()
  first = max(fewest, last - most_suggestions + 1)
  for steps in first..last + 1 {
    invariant if is_laid_out(plan) { found.size == steps - first }
    invariant if is_laid_out(plan) {
      every i, offered in found {
        is_exact(offered) and pattern_ends(offered) == (first + i) * step
      }
    }

    proof if is_laid_out(plan) {
      nearest.all_between_fit(plan, fewest * step, steps * step, last * step)
    }

    offered = with_steps(plan, steps) else continue
    proof if is_laid_out(plan) { choices.whole_threading_weaves(offered) }
    if offered.can_be_issued() and offered.warp.is_balanced() { found.push(offered) }
  }

  prove every other: Plan {
    if is_laid_out(plan) and is_choice(other, plan) { is_offered_or_beaten(other, found, plan) }
  } by {
    nearest.window_misses_none(other, found, plan, step, fewest, first, last)
  }

  found
}

// The fewest steps that make a cloth wide enough for the form to take.
fn fewest_steps(plan: Plan) -> Size {
  spec step = step_of(plan)
  claim result >= 1 and not is_under_least_width(plan.order, result * step)
  claim result == 1 or is_under_least_width(plan.order, (result - 1) * step)

  var steps = 1
  while width_of(plan, steps) < measures.least_width { steps += 1 }
  steps
}

// The most steps that the loom can take, up to `limit`. A wider cloth asks more of every part of a
// loom, so the answer can be found by halving.
fn most_steps(plan: Plan, limit: Size) -> Size {
  spec step = step_of(plan)
  claim result <= limit
  claim if is_laid_out(plan) and result > 0 { is_within_reach(plan, result * step) }
  claim if is_laid_out(plan) and result < limit { is_out_of_reach(plan, (result + 1) * step) }

  var low = 0, high = limit
  while low < high {
    invariant low <= high <= limit

    // The loom takes `low` steps, and no more than `high`.
    invariant if is_laid_out(plan) and low > 0 { is_within_reach(plan, low * step) }
    invariant if is_laid_out(plan) and high < limit { is_out_of_reach(plan, (high + 1) * step) }

    middle = (low + high + 1) / 2
    if is_too_wide(plan, middle) { high = middle - 1 } else { low = middle }
  }

  low
}

fn is_too_wide(plan: Plan, steps: Size) -> Bool {
  proved require steps > 0
  spec ends = steps * step_of(plan)
  claim if is_laid_out(plan) {
    if result { is_out_of_reach(plan, ends) } else { is_within_reach(plan, ends) }
  }

  if with_steps(plan, steps) is some(wider) {
    fits = wider.fits()
    proof if is_laid_out(plan) and not fits { nearest.none_is_past_a_misfit(wider, plan) }
    return not fits
  }

  // The form takes no such width, which is either very small or larger than any loom.
  proof nearest.none_is_past_the_reed(plan, ends)
  width_of(plan, steps) > plan.loom.reed_width
}

fn with_steps(plan: Plan, steps: Size) -> Plan? {
  spec ends = steps * step_of(plan)
  claim (result is none) == not (100 <= finishes_at(plan.order, ends) <= 60_000)
  claim if result is some(other) { is_resized(other, plan) }
  claim if result is some(other) and is_laid_out(plan) {
    is_exact(other) and pattern_ends(other) == ends
  }

  order = plan.order
  width = try Width.of(width_of(plan, steps))
  other = Plan(Order { ..order, width }, plan.loom)
  proof measures.width_gives_ends_back(
    ends + margins(order),
    order.ends_per_cm,
    order.width_shrinkage,
  )
  proof if is_laid_out(plan) {
    choices.whole_steps_balance(other, plan, step_of(plan), steps)
  }

  other
}

fn width_of(plan: Plan, steps: Size) -> measures.Centimeters {
  claim result.units == finishes_at(plan.order, steps * step_of(plan))

  order = plan.order
  ends = steps * step_of(plan) + margins(order)
  measures.finished_width(ends, order.ends_per_cm, order.width_shrinkage)
}

// Whether the stripes break, and turning the borders on would give an order that can be issued.
pub fn can_keep_width(plan: Plan) -> Bool {
  if plan.warp.stripes.is_whole() { return false }
  var order = plan.order
  order.colors.add_borders()
  Plan(order, plan.loom).can_be_issued()
}

// The stripe repeats just below and just above this plan's that hold a whole number of weave
// repeats. With either, every whole stripe repeat would balance.
pub fn easier_repeats(plan: Plan) -> List<Size> {
  (stripes, weave) = (plan.warp.stripes.size, plan.warp.weave.size)
  if stripes % weave == 0 { return [] }
  below = stripes - stripes % weave
  if below == 0 { [weave] } else { [below, below + weave] }
}
