fn three_stripes() -> Colorway {
  Colorway {
    yarns: ["a", "b", "spare", "c"].map(name => Yarn {
      name,
      color: colors.rgb(0, 0, 0),
      count: 10,
    }),
    stripes: [
      Stripe { id: 1, yarn: 0, ends: 2 },
      Stripe { id: 2, yarn: 1, ends: 1 },
      Stripe { id: 3, yarn: 3, ends: 3 },
    ],
    selvedge: 1,
    weft: 3,
    is_symmetrical: false,
  }
}

test "a repeat has each stripe's ends, in order" {
  expect three_stripes().repeat() == [0, 0, 1, 3, 3, 3]
}

test "a symmetrical repeat turns at its last stripe, which isn't doubled" {
  colorway = Colorway { ..three_stripes(), is_symmetrical: true }
  expect colorway.repeat() == [0, 0, 1, 3, 3, 3, 1, 0, 0]
  expect colorway.repeat_stripes().map(stripe => stripe.id) == [1, 2, 3, 2, 1]
}

test "a repeat's stripes and its threads agree" (rows: List<(Bool, u8)>, is_symmetrical: Bool) {
  var colorway = Colorway { ..three_stripes(), is_symmetrical }
  for i, (is_first_yarn, ends) in rows {
    colorway.add_stripe()
    colorway.set_stripe(Stripe {
      id: i + 4,
      yarn: if is_first_yarn { 0 } else { 2 },
      ends: Int(ends) + 1,
    })
  }

  expect colorway.repeat()
    == colorway.repeat_stripes().flat_map(it => List.filled(it.ends, it.yarn))
}

test "only a yarn that isn't in use can be removed" {
  var colorway = three_stripes()
  for used in [0, 1, 3] { colorway.remove_yarn(used) }
  expect colorway == three_stripes()
  colorway.remove_yarn(2)
  expect colorway.yarns.map(yarn => yarn.name) == ["a", "b", "c"]
  expect colorway.repeat() == [0, 0, 1, 2, 2, 2] and colorway.weft == 2
}

test "stripes are added, moved and removed, but one always stays" {
  var colorway = three_stripes()
  colorway.remove_stripe(1)
  colorway.add_stripe()
  expect colorway.stripes.last() == Stripe { id: 4, yarn: 0, ends: 3 }
  colorway.move_stripe(2, 1)
  expect colorway.stripes.map(stripe => stripe.id) == [3, 2, 4]
  for id in [2, 3, 4] { colorway.remove_stripe(id) }
  expect colorway.stripes.map(stripe => stripe.id) == [4]
}

test "borders start in the first stripe's yarn, and can be changed only while they're on" {
  var colorway = three_stripes()
  colorway.move_stripe(3, 0)
  colorway.set_border_yarn(1)
  colorway.set_least_border(5)
  expect colorway.borders is none
  colorway.add_borders()
  expect colorway.borders == Borders { yarn: 3, least: 0 }
  colorway.set_least_border(5)
  for yarn in [1, 4] { colorway.set_border_yarn(yarn) }
  colorway.add_borders()
  expect colorway.borders == Borders { yarn: 1, least: 5 }
}

test "the border yarn is in use, and keeps its color when an earlier yarn is removed" {
  var colorway = Colorway { ..three_stripes(), borders: Borders { yarn: 2, least: 7 } }
  colorway.remove_yarn(2)
  expect colorway.yarns.size == 4
  colorway.remove_stripe(1)
  colorway.remove_yarn(0)
  expect colorway.yarns[1].name == "spare" and colorway.borders == Borders { yarn: 1, least: 7 }
}

test "a mark starts as 2 ends of the first yarn that isn't the selvedge's, if there is one" {
  (selvedge, yarn) = each((0, 1), (1, 0), (3, 0))
  var colorway = Colorway { ..three_stripes(), selvedge }
  colorway.add_mark()
  expect colorway.mark == SelvedgeMark { yarn, ends: 2 }

  var plain = Colorway {
    yarns: colorway.yarns[..1],
    stripes: colorway.stripes[..1],
    selvedge: 0,
    weft: 0,
    is_symmetrical: false,
  }

  plain.add_mark()
  expect plain.mark == SelvedgeMark { yarn: 0, ends: 2 }
}

test "a mark can be changed only while it's on" {
  var colorway = three_stripes()
  colorway.set_mark_yarn(2)
  colorway.set_mark_ends(5)
  expect colorway.mark is none
  colorway.add_mark()
  colorway.set_mark_ends(5)
  for yarn in [2, 4] { colorway.set_mark_yarn(yarn) }
  colorway.add_mark()
  expect colorway.mark == SelvedgeMark { yarn: 2, ends: 5 }
}

test "the mark's yarn is in use, and keeps its color when an earlier yarn is removed" {
  var colorway = Colorway { ..three_stripes(), mark: SelvedgeMark { yarn: 2, ends: 7 } }
  colorway.remove_yarn(2)
  expect colorway.yarns.size == 4
  colorway.remove_stripe(1)
  colorway.remove_yarn(0)
  expect colorway.yarns[1].name == "spare" and colorway.mark == SelvedgeMark { yarn: 1, ends: 7 }
}
