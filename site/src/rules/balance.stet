// Finds widths near the one that was ordered at which both repeats come out whole.
import ./choices
import ./measures { Width }
import ./order { Order }
import ./plan { Plan, is_within_loom }

const most_suggestions = 5

// The fewest ends in which two repeats finish together.
pub fn common_repeat(stripe_ends: Size, weave_ends: Size) -> Size {
  require stripe_ends > 0 and weave_ends > 0
  claim choices.is_common_repeat(result, stripe_ends, weave_ends)

  var ends = stripe_ends
  while ends % weave_ends != 0 {
    invariant ends > 0 and ends % stripe_ends == 0
    invariant every fewer in 1..ends { fewer % stripe_ends != 0 or fewer % weave_ends != 0 }

    proof choices.next_multiple(ends, stripe_ends)
    ends += stripe_ends
  }

  ends
}

// How many ends there are from one balanced width to the next.
pub fn step_of(plan: Plan) -> Size { common_repeat(plan.warp.stripes.size, plan.warp.weave.size) }

// The balanced widths that fit the loom and are nearest to this plan's, narrowest first. Each comes
// as the plan that choosing it would give.
pub fn suggestions(plan: Plan) -> List<Plan> {
  // Each is the same order on the same loom, but for its width.
  claim every offered in result {
    offered.loom == plan.loom
      and offered.order == Order { ..plan.order, width: offered.order.width }
  }

  // None exceeds the reed, the beam or any frame, and none cuts a repeat.
  claim every offered in result { is_within_loom(offered) and offered.warp.is_balanced() }

  step = step_of(plan)
  nearest = (plan.warp.stripes.ends() + step / 2) / step
  fewest = fewest_steps(plan)
  last = most_steps(plan, max(nearest + most_suggestions / 2, fewest + most_suggestions - 1))

  var found = List<Plan>()
  for steps in max(fewest, last - most_suggestions + 1)..=last {
    offered = with_steps(plan, steps) else continue
    if offered.fits() and offered.warp.is_balanced() { found.push(offered) }
  }

  found
}

// The fewest steps that make a cloth wide enough for the form to take.
fn fewest_steps(plan: Plan) -> Size {
  var steps = 1
  while width_of(plan, steps) < measures.least_width { steps += 1 }
  steps
}

// The most steps that the loom can take, up to `limit`. A wider cloth asks more of every part of a
// loom, so the answer can be found by halving.
fn most_steps(plan: Plan, limit: Size) -> Size {
  var low = 0, high = limit
  while low < high {
    middle = (low + high + 1) / 2
    if is_too_wide(plan, middle) { high = middle - 1 } else { low = middle }
  }

  low
}

fn is_too_wide(plan: Plan, steps: Size) -> Bool {
  if with_steps(plan, steps) is some(wider) { return not wider.fits() }

  // The form takes no such width, which is either very small or larger than any loom.
  width_of(plan, steps) > plan.loom.reed_width
}

fn with_steps(plan: Plan, steps: Size) -> Plan? {
  width = try Width.of(width_of(plan, steps))
  Plan(Order { ..plan.order, width }, plan.loom)
}

fn width_of(plan: Plan, steps: Size) -> measures.Centimeters {
  order = plan.order
  ends = steps * step_of(plan) + 2 * order.selvedge_ends
  measures.finished_width(ends, order.ends_per_cm, order.width_shrinkage)
}

// The stripe repeats just below and just above this plan's that hold a whole number of weave
// repeats. With either, every whole stripe repeat would balance.
pub fn easier_repeats(plan: Plan) -> List<Size> {
  (stripes, weave) = (plan.warp.stripes.size, plan.warp.weave.size)
  if stripes % weave == 0 { return [] }
  below = stripes - stripes % weave
  if below == 0 { [weave] } else { [below, below + weave] }
}
