// The proof that a cloth which fits a loom still fits with fewer repeats. None of this runs.
import ./choices { is_choice, is_exact, is_resized, margin, pattern_ends }
import ./plan { Plan, is_within_loom }
import ./warp
import ./weights { Weight }

// An exact warp asks no more of any part of a loom than a wider one does. It's the wider one with
// some repeats cut out.
pub proof fn narrower_fits(narrow: Plan, wide: Plan, plan: Plan) {
  require is_resized(narrow, plan) and is_exact(narrow) and is_choice(wide, plan)
  require 0 < pattern_ends(narrow) <= pattern_ends(wide) and narrow.fits() returns _
  claim narrow.fits()

  narrower_has_fewer(narrow, wide, plan)
  if narrow.weights() returns _ and wide.weights() returns _ {
    fewer_ends_weigh_less(narrow, wide, plan)
  }

  // Each frame that the narrow warp uses is used by the wide one, so the loom has it.
  prove is_within_loom(wide)
  prove narrow.warp.stripes.ends() > 0
  prove every frame in narrow.warp.frames { narrow.warp.by_frame[frame] > 0 }
  prove every frame in narrow.warp.frames { wide.warp.frames.has(frame) }
  prove is_within_loom(narrow)
}

proof fn narrower_has_fewer(narrow: Plan, wide: Plan, plan: Plan) {
  require is_resized(narrow, plan) and is_exact(narrow)
  require is_resized(wide, plan) and is_exact(wide)
  require pattern_ends(narrow) <= pattern_ends(wide)
  claim has_fewer(narrow.warp.by_yarn, wide.warp.by_yarn)
  claim has_fewer(narrow.warp.by_frame, wide.warp.by_frame)

  edge = margin(plan.order)
  (from, to) = (narrow.warp.ends() - edge, wide.warp.ends() - edge)
  prove narrow.warp.stripes.left == 0 and wide.warp.stripes.left == 0
  prove narrow.warp.yarns == wide.warp.yarns[..from] + wide.warp.yarns[to..]
  prove every i in 0..edge { narrow.warp.frames[from + i] == wide.warp.frames[to + i] } by {
    ends_alike(narrow, wide, plan, i)
  }

  prove narrow.warp.frames == wide.warp.frames[..from] + wide.warp.frames[to..]
  prove every yarn, count in narrow.warp.by_yarn { count <= wide.warp.by_yarn[yarn] } by {
    cutting_adds_none(wide.warp.yarns, from, to, yarn)
  }

  prove every frame, count in narrow.warp.by_frame { count <= wide.warp.by_frame[frame] } by {
    cutting_adds_none(wide.warp.frames, from, to, frame)
  }
}

// Both have whole weave repeats between their borders, so their right margins are threaded alike.
proof fn ends_alike(narrow: Plan, wide: Plan, plan: Plan, i: Int) {
  require is_resized(narrow, plan) and is_exact(narrow)
  require is_resized(wide, plan) and is_exact(wide)

  spec edge = margin(plan.order)

  require 0 <= i < edge

  claim narrow.warp.frames[narrow.warp.ends() - edge + i]
    == wide.warp.frames[wide.warp.ends() - edge + i]

  if i < plan.order.colors.least_border() {
    warp.threading_keeps_its_place(narrow.order, narrow.warp.stripes.ends() + i)
    warp.threading_keeps_its_place(wide.order, wide.warp.stripes.ends() + i)
    whole_repeats_change_nothing(narrow.warp.stripes.ends(), i, plan.order.threading.size)
    whole_repeats_change_nothing(wide.warp.stripes.ends(), i, plan.order.threading.size)
  }
}

proof fn whole_repeats_change_nothing(whole: Int, rest: Int, size: Int) {
  require size > 0 and whole >= 0 and whole % size == 0 and rest >= 0
  claim (whole + rest).floor_mod(size) == rest % size
}

spec fn has_fewer(counts: [Size], others: [Size]) -> Bool {
  counts.size == others.size and every i, count in counts { count <= others[i] }
}

proof fn cutting_adds_none(threads: [Size], from: Int, to: Int, kind: Int) {
  require 0 <= from <= to <= threads.size
  claim (threads[..from] + threads[to..]).count(it => it == kind) <= threads.count(it => it == kind)
}

proof fn fewer_ends_weigh_less(narrow: Plan, wide: Plan, plan: Plan) {
  require is_resized(narrow, plan) and is_resized(wide, plan)
  require has_fewer(narrow.warp.by_yarn, wide.warp.by_yarn)
  require narrow.weights() returns _ and wide.weights() returns _
  claim narrow.weights().sum(it => it.warp_grams) <= wide.weights().sum(it => it.warp_grams)

  length = wide.woven_length().units + plan.loom.waste.units
  prove narrow.woven_length() == wide.woven_length()
  prove every yarn, weight in narrow.weights() {
    weight.warp_grams <= wide.weights()[yarn].warp_grams
  } by {
    rounding_keeps_order(
      weight.warp_grams,
      wide.weights()[yarn].warp_grams,
      10 * plan.order.colors.yarns[yarn].count.units,
      narrow.warp.by_yarn[yarn],
      wide.warp.by_yarn[yarn],
      length,
    )
  }

  lighter_in_all(narrow.weights(), wide.weights())
}

proof fn rounding_keeps_order(
  light: Int,
  heavy: Int,
  per_gram: Int,
  fewer: Int,
  more: Int,
  length: Int,
) {
  require per_gram > 0 and fewer <= more and length >= 0
  require light * per_gram < fewer * length + per_gram and more * length <= heavy * per_gram
  claim light <= heavy
}

proof fn lighter_in_all(light: [Weight], heavy: [Weight]) {
  require light.size == heavy.size
  require every yarn, weight in light { weight.warp_grams <= heavy[yarn].warp_grams }
  claim light.sum(weight => weight.warp_grams) <= heavy.sum(weight => weight.warp_grams)

  if light.size > 0 { lighter_in_all(light[1..], heavy[1..]) }
}
