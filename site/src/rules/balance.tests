import ./examples { Bordered, Marked, Variation, bordered_ribbon, ribbon, snug_loom }
import ./loom { Loom }

fn roomy_loom() -> Loom {
  Loom { ..snug_loom(), reed_width: 600, heddles: List.filled(12, 500), beam_kg: 100 }
}

fn widths(order: Order, loom: Loom) -> List<Width> {
  suggestions(Plan(order, loom)).map(offered => offered.order.width)
}

expect common_repeat(12, 8) == 24 and common_repeat(5, 4) == 20 and common_repeat(8, 4) == 8

// The ribbon balances every 20 ends, which finish at 8 cm. Its selvedges add 2.4 cm.
test "two widths are offered on each side of the nearest" {
  expect widths(Order { ..ribbon(), width: 47 }, roomy_loom()) == [34.4, 42.4, 50.4, 58.4, 66.4]
  expect widths(Order { ..ribbon(), width: 46 }, roomy_loom()) == [26.4, 34.4, 42.4, 50.4, 58.4]
  expect widths(Order { ..ribbon(), width: 1 }, roomy_loom()) == [10.4, 18.4, 26.4, 34.4, 42.4]
}

test "widths that are too small to order don't take the place of others" {
  // This balances every 5 ends, which finish at 0.4 cm.
  order = Order {
    ..ribbon(),
    width: 1,
    ends_per_cm: 10,
    selvedge_ends: 0,
    threading: [0, 1, 2, 3, 0],
  }

  expect widths(order, roomy_loom()) == [1.2, 1.6, 2, 2.4, 2.8]
}

test "an order that's too large is offered the widest that fit" {
  order = Order { ..ribbon(), width: 600 }
  expect widths(order, Loom { ..roomy_loom(), reed_width: 33 }) == [10.4, 18.4, 26.4]
  expect widths(order, Loom { ..roomy_loom(), heddles: [99, 99, 14, 99, 9, 9] }) == [10.4, 18.4]
  expect widths(order, Loom { ..roomy_loom(), beam_kg: 0.3 }) == [10.4]
  expect widths(order, roomy_loom()).last() == 474.4
}

test "nothing is offered on a loom that has too few frames or no room for a repeat" {
  expect widths(ribbon(), Loom { ..roomy_loom(), heddles: [99, 99, 99, 99] }).is_empty()
  expect widths(ribbon(), snug_loom()).is_empty()
}

test "the widths are the nearest that trying every count of ends finds" (
  varied: Variation,
  heddles: u8,
) {
  expect_nearest(varied.order(), heddles)
}

test "so are the widths with borders" (varied: Bordered, heddles: u8) {
  expect_nearest(varied.order(), heddles)
}

test "and those with a mark" (varied: Marked, heddles: u8) {
  expect_nearest(varied.order(), heddles)
}

// Borders of 5 add 4 cm. The ribbon itself is too narrow for borders of 50, which add 40.
test "the widths leave room for the least borders, even if the cloth is too narrow for them" {
  expect widths(Order { ..bordered_ribbon(0, 5), width: 51 }, roomy_loom())
    == [38.4, 46.4, 54.4, 62.4, 70.4]
  expect widths(bordered_ribbon(0, 50), roomy_loom()) == [50.4, 58.4, 66.4, 74.4, 82.4]
}

fn is_wanted(plan: Plan) -> Bool {
  plain = plan.order.colors.borders else return plan.warp.is_balanced()
  between = plan.warp.ends() - 2 * plan.order.selvedge_ends - 2 * plain.least
  (plan.warp.borders.left, plan.warp.borders.right) == (plain.least, plain.least)
    and between % plan.order.colors.repeat().size == 0
    and between % plan.order.threading.size == 0
}

fn expect_nearest(order: Order, heddles: u8) {
  loom = Loom { ..roomy_loom(), reed_width: 45, heddles: List.filled(10, Int(heddles) + 1) }
  plan = Plan(order, loom)

  var good = List<Plan>()
  for ends in 1..=300 {
    finished = measures.finished_width(ends, order.ends_per_cm, order.width_shrinkage)
    other = Plan(Order { ..order, width: Width.of(finished) else continue }, loom)
    if other.warp.ends() == ends and is_wanted(other) and other.can_be_issued() { good.push(other) }
  }

  // In a tie, the wider one is kept.
  good.sort_by(other => ((other.warp.ends() - plan.warp.ends()).abs(), -other.warp.ends()))
  good.truncate(5)
  expect widths(order, loom) == good.map(other => other.order.width).sorted()
}

test "a stripe repeat that's out of step with the weave has easier neighbors" {
  expect easier_repeats(Plan(ribbon(), snug_loom())) == [4, 8]
  expect easier_repeats(Plan(Order { ..ribbon(), threading: [0, 1, 2, 3, 2, 1] }, snug_loom()))
    == [6]
  expect easier_repeats(Plan(Order { ..ribbon(), threading: [0, 1, 2, 3, 4] }, snug_loom()))
    .is_empty()
}
