import ./examples { Variation, snug_loom }

test "winding as the ticket says gives the warp that was checked" (varied: Variation) {
  plan = Plan(varied.order(), snug_loom())
  var wound = List<Size>()
  for stretch in stretches(plan) {
    for _ in 0..stretch.times { wound.extend(stretch.yarns) }
  }

  expect wound == plan.warp.yarns
}
