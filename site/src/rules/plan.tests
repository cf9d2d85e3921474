import ./balance
import ./colorway { Borders, Count, Yarn }
import ./examples { ribbon, snug_loom }
import ./loom { Heddles }
import ./winding

fn exceeded(order: Order, loom: Loom) -> List<Limit> {
  plan = Plan(order, loom)
  limits = Limit.all.filter(limit => not plan.is_within(limit))
  expect plan.has_stripes() and plan.fits() == limits.is_empty()
  limits
}

test "the warp takes in the loom's waste, and the weft doesn't" {
  plan = Plan(ribbon(), snug_loom())
  expect plan.woven_length() == 100 and plan.warp_length() == 102
  expect plan.weights() == [
    Weight { warp_grams: 123, weft_grams: 0 },    // 12 ends × 102 m ÷ 10
    Weight { warp_grams: 102, weft_grams: 536 },  // 7 × 102 ÷ 7, and 30,000 picks × 0.125 m ÷ 7
    Weight { warp_grams: 31, weft_grams: 0 },     // 6 × 102 ÷ 20
  ]
}

test "a loom that's exactly large enough will do" {
  expect exceeded(ribbon(), snug_loom()).is_empty()

  // With 120 m of warp, the three yarns come to 144, 120 and 36 grams.
  plan = Plan(ribbon(), Loom { ..snug_loom(), waste: 20 })
  expect plan.warp_grams() == 300 and plan.is_within(:beam)
}

test "each of a loom's limits is checked" {
  loom = snug_loom()
  expect exceeded(ribbon(), Loom { ..loom, reed_width: 12.49 }) == [:reed]
  expect exceeded(ribbon(), Loom { ..loom, heddles: [5, 5, 5, 4, 4, 1] }) == [:heddles]
  expect exceeded(ribbon(), Loom { ..loom, heddles: [9, 9, 9, 9, 9] }) == [:frames, :heddles]
  expect exceeded(ribbon(), Loom { ..loom, beam_kg: 0.2 }) == [:beam]
}

test "a cloth that's all selvedge isn't woven" {
  plan = Plan(Order { ..ribbon(), width: 1 }, snug_loom())
  expect not plan.has_stripes() and not plan.fits()
  expect Limit.all.all(limit => plan.is_within(limit))
}

// The claims cover only calculations that finish, and the largest numbers come at these limits.
test "every figure can be worked out at each corner of the form's limits" {
  set_time_limit(120s)
  var order = Order {
    ..ribbon(),
    width: each(1, 600),
    length: each(0.1, 5000),
    width_shrinkage: each(0, 40),
    length_shrinkage: 40,
    ends_per_cm: each(1, 60),
    picks_per_cm: 60,
    selvedge_ends: each(0, 200),
  }

  order.colors.borders = each(none, some(Borders { yarn: 0, least: 2000 }))
  count: Count = each(0.5, 200)
  for position in 0..3 {
    order.colors.set_yarn(position, Yarn { ..order.colors.yarns[position], count })
  }

  heddles: List<Heddles> = List.filled(32, 20_000)
  plan = Plan(order, Loom { name: "", reed_width: 600, heddles, beam_kg: 5000, waste: 50 })
  expect plan.weights()[order.colors.weft].weft_grams > 0
  expect balance.suggestions(plan).all(offered => offered.fits())
  expect winding.stretches(plan).sum(it => it.times * it.yarns.size) == plan.warp.ends()
}
