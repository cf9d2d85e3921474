import test_tabs { BrowserTab, css }
import ../helpers { enter, open_ribbon }

with test_tabs

fn repeat_size(tab: BrowserTab) -> Text { tab.texts(css(".weave-size strong")).join("").trim() }

test "a structure brings its threading, which can then be changed" {
  tab = open_ribbon()
  tab.type("Structure", "Diamond")
  expect tab.value("Threading") == "1 2 3 4 3 2" and repeat_size(tab) == "One repeat is 6 ends."
  enter(tab, "Threading", "1,2, 3-4 3")
  expect tab.value("Threading") == "1 2 3 4 3" and repeat_size(tab) == "One repeat is 5 ends."
}

test "a threading that can't be read isn't used" {
  tab = open_ribbon()
  enter(tab, "Threading", each("", "1 2 x", "1 25", "0 1"))
  expect repeat_size(tab) == "One repeat is 4 ends."
}

test "the selvedges and the weft can be changed" {
  tab = open_ribbon()
  enter(tab, "Each selvedge ends", "5")
  tab.type("Selvedge yarn", "Red")
  tab.type("Weft yarn", "White")
  expect tab.is_visible("15 + 2 × 5 selvedge")
  expect tab.attribute(css(".bands[fill='#ffffffff']"), "d") == ""
  expect tab.attribute(css(".overview .weft"), "fill") == "#ffffffff"
}
