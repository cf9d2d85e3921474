import test_tabs { BrowserTab, css, wait }
import ../helpers { enter, open_ribbon }

with test_tabs

fn weave_repeat(tab: BrowserTab) -> Text { tab.texts(css(".weave-size strong")).join("").trim() }

test "a structure brings its threading, which can then be changed" {
  tab = open_ribbon()
  tab.type("Structure", "Diamond")
  expect tab.value("Threading") == "1 2 3 4 3 2" and weave_repeat(tab) == "One repeat is 6 ends."
  enter(tab, "Threading", "1,2, 3-4 3")
  expect tab.value("Threading") == "1 2 3 4 3" and weave_repeat(tab) == "One repeat is 5 ends."
}

test "a threading that can't be read isn't used" {
  tab = open_ribbon()
  enter(tab, "Threading", each("", "1 2 x", "1 25", "0 1"))
  expect weave_repeat(tab) == "One repeat is 4 ends."
}

test "a range is written out in the field, even if it leaves the threading as it was" {
  (typed, shown, size) =
    each(("1-4", "1 2 3 4", 4), ("1 - 4, 3-2", "1 2 3 4 3 2", 6), ("1-3-2-4", "1 3 2 4", 4))

  tab = open_ribbon()
  tab.type("Threading", typed)
  tab.press(each("enter", "tab"))
  expect tab.value("Threading") == shown and weave_repeat(tab) == "One repeat is {size} ends."
}

test "a range that's unfinished or too long is marked, and isn't used" {
  tab = open_ribbon()
  enter(tab, "Threading", each("1-25", "1-", "1-24 ".repeat(17).trim()))
  wait(100ms)
  expect weave_repeat(tab) == "One repeat is 4 ends." and tab.count(css("input:invalid")) == 1
  expect tab.has_text(css(".verdict"), entries.threading)
}

test "the selvedges and the weft can be changed" {
  tab = open_ribbon()
  enter(tab, "Each selvedge ends", "5")
  tab.type("Selvedge yarn", "Red")
  tab.type("Weft yarn", "White")
  expect tab.is_visible("15 + 2 × 5 selvedge")
  expect tab.attribute(css(".bands[fill='#ffffffff']"), "d") == ""
  expect tab.attribute(css(".overview .weft"), "fill") == "#ffffffff"
}
