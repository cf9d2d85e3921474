import test_tabs { BrowserTab, css }
import ../helpers { enter, is_blue, open_ribbon, stripe_repeat, style }

with test_tabs

fn stripe(tab: BrowserTab, number: Int) -> (Text, Text) {
  (tab.value("Yarn of stripe {number}"), tab.value("Ends in stripe {number}"))
}

test "stripes are added, changed and removed" {
  tab = open_ribbon()
  tab.click("Add a stripe")
  enter(tab, "Ends in stripe 3", "10")
  tab.type("Yarn of stripe 3", "Red")
  expect stripe_repeat(tab) == "One repeat is 15 ends."
  tab.click("Remove stripe 1")
  expect stripe(tab, 1) == ("1", "2") and stripe(tab, 2) == ("0", "10")
  tab.click("Remove stripe 1")
  expect stripe_repeat(tab) == "One repeat is 10 ends." and tab.is_disabled("Remove stripe 1")
}

test "marking the stripes symmetrical mirrors them" {
  tab = open_ribbon()
  expect tab.count(css(".order .repeat-bar span")) == 2
  tab.click("Symmetrical")
  expect stripe_repeat(tab) == "One repeat is 8 ends."
  expect tab.count(css(".order .repeat-bar span")) == 3
  expect is_blue(tab, ".order .repeat-bar :nth-child(2)")
  expect style(tab, ".order .repeat-bar :nth-child(2)").contains("flex-grow: 2")
  expect style(tab, ".order .repeat-bar :nth-child(1)").contains("flex-grow: 3")
}

test "a stripe needs a whole number of ends" {
  tab = open_ribbon()
  enter(tab, "Ends in stripe 1", each("0", "", "2.5", "2001"))
  expect stripe_repeat(tab) == "One repeat is 5 ends."
}

test "a stripe is moved by the keys" {
  tab = open_ribbon()
  tab.focus(css(".stripes > li:first-child > button"))
  for key in ["space", "down", "space"] { tab.press(key) }
  expect stripe(tab, 1) == ("1", "2") and stripe(tab, 2) == ("0", "3")
}
