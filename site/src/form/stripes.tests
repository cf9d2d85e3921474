import test_tabs { BrowserTab, css, role }
import ../helpers { add_yarn, enter, is_blue, open_ribbon, stripe_repeat, style }

with test_tabs

fn stripe(tab: BrowserTab, number: Int) -> (Text, Text) {
  (tab.value("Yarn of stripe {number}"), tab.value("Ends in stripe {number}"))
}

test "stripes are added, changed and removed" {
  tab = open_ribbon()
  tab.click("Add a stripe")
  enter(tab, "Ends in stripe 3", "10")
  tab.type("Yarn of stripe 3", "Red")
  expect stripe_repeat(tab) == "One repeat is 15 ends."
  tab.click("Remove stripe 1")
  expect stripe(tab, 1) == ("1", "2") and stripe(tab, 2) == ("0", "10")
  tab.click("Remove stripe 1")
  expect stripe_repeat(tab) == "One repeat is 10 ends." and tab.is_disabled("Remove stripe 1")
}

test "marking the stripes symmetrical mirrors them" {
  tab = open_ribbon()
  expect tab.count(css(".order .repeat-bar span")) == 2
  tab.click("Symmetrical")
  expect stripe_repeat(tab) == "One repeat is 8 ends."
  expect tab.count(css(".order .repeat-bar span")) == 3
  expect is_blue(tab, ".order .repeat-bar :nth-child(2)")
  expect style(tab, ".order .repeat-bar :nth-child(2)").contains("flex-grow: 2")
  expect style(tab, ".order .repeat-bar :nth-child(1)").contains("flex-grow: 3")
}

test "a stripe needs a whole number of ends" {
  tab = open_ribbon()
  enter(tab, "Ends in stripe 1", each("0", "", "2.5", "2001"))
  expect stripe_repeat(tab) == "One repeat is 5 ends."
}

test "a stripe is moved by the keys" {
  tab = open_ribbon()
  tab.focus(css(".stripes > li:first-child > button"))
  for key in ["space", "down", "space"] { tab.press(key) }
  expect stripe(tab, 1) == ("1", "2") and stripe(tab, 2) == ("0", "3")
}

test "a yarn comes from the shade card, and can be removed until it's used" {
  tab = open_ribbon()
  add_yarn(tab, "Bosco")
  expect tab.value("Count of Bosco") == "10.0" and tab.is_enabled("Remove Bosco")
  tab.type("Yarn of stripe 1", "Bosco")
  expect tab.is_disabled("Remove Bosco")
  tab.click("Remove Red")
  expect tab.value("Name of yarn 3") == "Bosco" and stripe(tab, 1) == ("2", "3")
}

test "a yarn's new color and name show wherever it's used" {
  tab = open_ribbon()
  tab.type("Color of Red", "#123456")
  enter(tab, "Name of yarn 1", " ")
  expect tab.count(css(".bands[fill='#123456ff']")) == 1
  expect tab.is_visible("Count of Yarn 1")
}

test "two yarns of one name are told apart" {
  tab = open_ribbon()
  enter(tab, "Name of yarn 3", "Red ")
  expect tab.is_visible("Count of Red (yarn 1)") and tab.is_visible("Count of Red (yarn 3)")
}

test "why a yarn can't be removed is said without a mouse" {
  tab = open_ribbon()
  expect tab.is_disabled("Remove Red")
  expect tab.has_text(css(".order"), "A yarn can't be removed while it's in use.")
}
