// The page at the limits of what its form takes.
import test_tabs { css }
import ./helpers { add_borders, enter, figures, open_ribbon, yarn_rows }
import ./rules/colorway { SelvedgeMark, Stripe }
import ./rules/examples { ribbon }
import ./rules/loom { Loom }
import ./rules/order { Order }

with test_tabs

fn largest_loom() -> Loom {
  Loom { name: "Vast", reed_width: 600, heddles: List.filled(32, 20_000), beam_kg: 5000, waste: 50 }
}

fn largest_order() -> Order {
  var order = Order {
    ..ribbon(),
    width: 600,
    length: 5000,
    width_shrinkage: 40,
    length_shrinkage: 40,
    ends_per_cm: 60,
    picks_per_cm: 60,
  }

  order.colors.stripes = [Stripe { id: 1, yarn: 0, ends: 1 }, Stripe { id: 2, yarn: 1, ends: 1 }]
  order
}

test "the widest, densest and longest cloth, in stripes of one end" {
  set_time_limit(120s)
  tab = open_ribbon(order: largest_order(), loom: largest_loom())
  expect figures(tab) == ["600 cm", "1000 cm", "60 000 ends", "8383.34 m"]
  expect yarn_rows(tab, ".report")[0] == "Red|Nm 10|29 997|25 147 kg 505 g|–|25 147 kg 505 g"
  expect tab.count(css(".offer")) == 5 and tab.is_disabled("Issue ticket")

  add_borders(tab, "Blue", 2000)
  expect figures(tab)[2] == "60 000 ends" and tab.count(css(".offer")) == 5
  expect tab.texts(css(".edges .said"))[2]
    == "Blue, 2 000 ends (20 cm) on the left and 2 000 ends (20 cm) on the right."
}

test "the same cloth with the widest selvedges and mark" {
  set_time_limit(120s)
  var order = Order { ..largest_order(), selvedge_ends: 200 }
  order.colors.mark = SelvedgeMark { yarn: 0, ends: 20 }
  tab = open_ribbon(order: order, loom: largest_loom())
  expect figures(tab)[2] == "60 000 ends" and tab.count(css(".offer")) == 5
  expect yarn_rows(tab, ".report")[2].starts_with("White|Nm 20|380|")
}

test "repeats that are far wider than any loom" {
  set_time_limit(120s)
  var order = Order { ..ribbon(), threading: List.filled_by(397, end => end % 24) }
  order.colors.stripes = List.filled_by(60, id => Stripe { id, yarn: id % 3, ends: 2000 })
  order.colors.is_symmetrical = true
  tab = open_ribbon(order: order, loom: largest_loom())
  expect tab.texts(css(".no-offers"))
    == ["None fits this loom. A balanced cloth has at least 94 486 006 ends."]
  expect tab.is_disabled("Add a stripe")
  expect tab.texts(css(".verdict p > span"))
    == ["One repeat takes 238 000 ends, but there's room for 19."]
  expect tab.is_disabled("Issue ticket")

  tab.click("Symmetrical")
  tab.click("Issue ticket")
  expect tab.texts(css(".bundle")) == ["3 White", "19 Red", "3 White"]
}

test "a cloth that has no ends at all" {
  tab = open_ribbon(order: Order { ..ribbon(), selvedge_ends: 0, ends_per_cm: 1 })
  tab.click("Symmetrical")
  enter(tab, "Finished width cm", "1")
  expect figures(tab)[2] == "0 ends" and tab.is_disabled("Issue ticket")
  tab.click("Plain borders")
  expect figures(tab)[2] == "0 ends" and tab.is_disabled("Issue ticket")
  tab.click("Selvedge mark")
  expect figures(tab)[2] == "0 ends" and tab.count(css(".close-up")) == 2
}
