fn three_stripes() -> Colors {
  Colors {
    yarns: ["a", "b", "spare", "c"].map(name => Yarn { name, rgb: 0, count: 10 }),
    stripes: [
      Stripe { id: 1, yarn: 0, ends: 2 },
      Stripe { id: 2, yarn: 1, ends: 1 },
      Stripe { id: 3, yarn: 3, ends: 3 },
    ],
    selvedge: 1,
    weft: 3,
    is_symmetrical: false,
  }
}

test "a repeat has each stripe's ends, in order" {
  expect three_stripes().repeat() == [0, 0, 1, 3, 3, 3]
}

test "a symmetrical repeat turns at its last stripe, which isn't doubled" {
  colors = Colors { ..three_stripes(), is_symmetrical: true }
  expect colors.repeat() == [0, 0, 1, 3, 3, 3, 1, 0, 0]
  expect colors.repeat_stripes().map(stripe => stripe.id) == [1, 2, 3, 2, 1]
}

test "a repeat's stripes and its threads agree" (rows: List<(Bool, u8)>, is_symmetrical: Bool) {
  var colors = Colors { ..three_stripes(), is_symmetrical }
  for i, (is_first_yarn, ends) in rows {
    colors.add_stripe()
    colors.set_stripe(Stripe {
      id: i + 4,
      yarn: if is_first_yarn { 0 } else { 2 },
      ends: Int(ends) + 1,
    })
  }

  expect colors.repeat() == colors.repeat_stripes().flat_map(it => List.filled(it.ends, it.yarn))
}

test "only a yarn that isn't in use can be removed" {
  var colors = three_stripes()
  for used in [0, 1, 3] { colors.remove_yarn(used) }
  expect colors == three_stripes()
  colors.remove_yarn(2)
  expect colors.yarns.map(yarn => yarn.name) == ["a", "b", "c"]
  expect colors.repeat() == [0, 0, 1, 2, 2, 2] and colors.weft == 2
}

test "stripes are added, moved and removed, but one always stays" {
  var colors = three_stripes()
  colors.remove_stripe(1)
  colors.add_stripe()
  expect colors.stripes.last() == Stripe { id: 4, yarn: 0, ends: 3 }
  colors.move_stripe(2, 1)
  expect colors.stripes.map(stripe => stripe.id) == [3, 2, 4]
  for id in [2, 3, 4] { colors.remove_stripe(id) }
  expect colors.stripes.map(stripe => stripe.id) == [4]
}
