import ./examples { Bordered, Marked, Variation, snug_loom }

test "winding as the ticket says gives the warp that was checked" (varied: Variation) {
  expect_wound(Plan(varied.order(), snug_loom()))
}

test "so do winding and drawing in with borders" (varied: Bordered) {
  plan = Plan(varied.order(), snug_loom())
  expect_wound(plan)

  (threading, edge) = (plan.order.threading, plan.order.selvedge_ends)
  var next = threading_start(plan)
  for frame in plan.warp.frames[edge..plan.warp.ends() - edge] {
    expect frame == threading[next - 1]
    next = if next == threading.size { 1 } else { next + 1 }
  }
}

test "so does winding with a mark" (varied: Marked) {
  expect_wound(Plan(varied.order(), snug_loom()))
}

fn expect_wound(plan: Plan) {
  var wound = List<Size>()
  for stretch in stretches(plan) {
    for _ in 0..stretch.times { wound.extend(stretch.yarns) }
  }

  expect wound == plan.warp.yarns
}
