// The proof that the search in balance.stet misses no width. None of this runs.
import ./choices {
  finishes_at, is_choice, is_exact, is_laid_out, is_resized, is_step, is_under_least_width,
  pattern_ends,
}
import ./narrowing
import ./plan { Plan }

// Some choice has this many ends between its margins, unless that's too few for the form.
pub spec fn is_within_reach(plan: Plan, ends: Int) -> Bool {
  is_under_least_width(plan.order, ends)
    or any other: Plan { is_choice(other, plan) and pattern_ends(other) == ends }
}

// No choice has this many, or more.
pub spec fn is_out_of_reach(plan: Plan, ends: Int) -> Bool {
  every other: Plan {
    if is_choice(other, plan) { pattern_ends(other) < ends }
  }
}

pub proof fn none_is_past_a_misfit(misfit: Plan, plan: Plan) {
  require is_resized(misfit, plan) and is_exact(misfit) and pattern_ends(misfit) > 0
  require misfit.fits() returns _ and not misfit.fits()
  claim is_out_of_reach(plan, pattern_ends(misfit))

  prove every other: Plan {
    if is_choice(other, plan) { pattern_ends(other) < pattern_ends(misfit) }
  } by {
    if pattern_ends(misfit) <= pattern_ends(other) { narrowing.narrower_fits(misfit, other, plan) }
  }
}

pub proof fn none_is_past_the_reed(plan: Plan, ends: Int) {
  require ends >= 0
  claim if finishes_at(plan.order, ends) > plan.loom.reed_width.units {
    is_out_of_reach(plan, ends)
  }

  prove every other: Plan {
    if is_choice(other, plan) and ends <= pattern_ends(other) {
      finishes_at(plan.order, ends) <= plan.loom.reed_width.units
    }
  } by {
    choices.choice_is_within_reed(other, plan)
  }
}

// Every width from one that the form takes up to one that's within reach is a choice too.
pub proof fn all_between_fit(plan: Plan, fewest: Int, ends: Int, most: Int) {
  require 0 < fewest <= ends <= most
  require not is_under_least_width(plan.order, fewest) and is_within_reach(plan, most)
  claim not is_under_least_width(plan.order, ends)
    and finishes_at(plan.order, ends) <= plan.loom.reed_width.units
  claim every narrow: Plan {
    if is_resized(narrow, plan)
        and is_exact(narrow)
        and pattern_ends(narrow) == ends
        and narrow.fits() returns _ {
      narrow.fits()
    }
  } by {
    prove every wide: Plan {
      if is_choice(wide, plan) and pattern_ends(wide) == most { narrow.fits() }
    } by {
      narrowing.narrower_fits(narrow, wide, plan)
    }
  }

  none_is_past_the_reed(plan, ends)
}

// `other` is among the offers, or there are five that are at least as near to `plan`.
pub spec fn is_offered_or_beaten(other: Plan, offers: [Plan], plan: Plan) -> Bool {
  (any offered in offers { pattern_ends(offered) == pattern_ends(other) })
    or (offers.size == 5
      and every offered in offers { distance(offered, plan) <= distance(other, plan) })
}

spec fn distance(other: Plan, plan: Plan) -> Int {
  (pattern_ends(other) - pattern_ends(plan)).abs()
}

// The offers are up to five steps in a row. They're centered on the nearest step, unless the form's
// least width or the loom is in the way.
pub proof fn window_misses_none(
  other: Plan,
  offers: [Plan],
  plan: Plan,
  step: Int,
  fewest: Int,
  first: Int,
  last: Int,
) {
  spec nearest = (max(0, pattern_ends(plan)) + step / 2) / step
  spec limit = max(nearest + 2, fewest + 4)

  require is_laid_out(plan) and is_step(step, plan) and is_choice(other, plan)
  require fewest == 1 or (fewest > 1 and is_under_least_width(plan.order, (fewest - 1) * step))
  require last == limit or (0 <= last < limit and is_out_of_reach(plan, (last + 1) * step))
  require first == max(fewest, last - 4) and offers.size == max(0, last + 1 - first)
  require every i, offered in offers { pattern_ends(offered) == (first + i) * step }

  claim is_offered_or_beaten(other, offers, plan)

  choices.choice_is_whole_steps(other, plan, step)
  choices.choice_is_within_reed(other, plan)
  steps = pattern_ends(other) / step
  if steps < fewest {
    choices.more_ends_finish_wider(plan.order, steps * step, (fewest - 1) * step)
  }

  // It's either one of the offers, or further out than a full row of them.
  if first <= steps <= last {
    prove pattern_ends(offers[steps - first]) == pattern_ends(other)
  } else {
    prove offers.size == 5
    prove every i, offered in offers { distance(offered, plan) <= distance(other, plan) } by {
      is_no_nearer(pattern_ends(plan), step, first + i, steps)
    }
  }
}

proof fn is_no_nearer(ends: Int, step: Int, inside: Int, outside: Int) {
  require inside > 0 and outside > 0 and step > 0

  spec nearest = (max(0, ends) + step / 2) / step

  require (inside < outside and inside + outside > 2 * nearest)
    or (outside < inside and inside + outside < 2 * nearest)

  claim (inside * step - ends).abs() <= (outside * step - ends).abs()
}
