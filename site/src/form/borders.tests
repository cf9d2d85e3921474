import test_tabs { BrowserTab, css, open_tab, role, wait }
import ../helpers { add_borders, add_yarn, choose_sample, enter, open_ribbon, verdict, yarn_rows }
import ../samples { Sample }

with test_tabs

// The border yarn's place in the list and the least border, if the switch is on.
fn shown(tab: BrowserTab) -> (Text, Text)? {
  is_on = tab.is_checked("Plain borders")
  expect tab.is_visible("Border yarn") == is_on and tab.is_visible("Least border ends") == is_on
  if is_on { (tab.value("Border yarn"), tab.value("Least border ends")) } else { none }
}

test "borders start in the first stripe's yarn, and turning them off forgets their fields" {
  tab = open_ribbon()
  expect shown(tab) is none
  add_borders(tab, "White", 3)
  expect shown(tab) == ("2", "3")
  tab.click("Plain borders")
  expect shown(tab) is none
  tab.type("Yarn of stripe 1", "Blue")
  tab.click("Plain borders")
  expect shown(tab) == ("1", "0")
}

test "borders are kept by a reload, brought back by Undo, and off in every sample" {
  tab = open_tab("/")
  add_borders(tab, "Robbia", 100)
  tab.reload()
  expect shown(tab) == ("2", "100")
  choose_sample(tab, each(Sample.all).order().name)
  expect shown(tab) is none
  tab.click("Undo")
  expect shown(tab) == ("2", "100")
}

test "two tabs can each change a field of the borders" {
  first = open_ribbon()
  first.click("Plain borders")
  second = open_tab("/")
  first.type("Least border ends", "4")
  second.type("Border yarn", "White")
  first.press("enter")
  expect shown(first) == ("2", "4") and shown(second) == ("2", "4")
}

test "a least border that's out of range or not whole is marked, and not used" {
  tab = open_tab("/")
  add_borders(tab, "Robbia", 100)
  before = yarn_rows(tab, ".report")
  enter(tab, "Least border ends", each("2001", "-1", "1.5", ""))
  wait(100ms)
  expect tab.count(css("#order input:invalid")) == 1 and yarn_rows(tab, ".report") == before
  expect verdict(tab) == [
    "The figures leave out the entry that's marked in red.",
    "The least border can be a whole number from 0 to 2000 ends.",
  ]

  tab.click("Plain borders")
  wait(100ms)
  expect tab.has_text(css(".verdict"), "It fits")
}

test "a border yarn is in use, and is weighed against the beam" {
  tab = open_tab("/")
  enter(tab, "Finished length m", "560")
  add_yarn(tab, "Perla")
  enter(tab, "Count of Perla", "7")
  add_borders(tab, "Perla", 0)
  expect yarn_rows(tab, ".report")[4] == "Perla|Nm 7|136|12 kg 138 g|–|12 kg 138 g"
  expect tab.is_disabled("Remove Perla") and tab.is_disabled("Issue ticket")
  expect tab.texts(css(".verdict p > span"))
    == ["The warp weighs 122 kg 449 g, but the beam takes 120 kg."]

  tab.click("Plain borders")
  expect tab.texts(css(".fit .said")).last()
    == "The warp weighs 116 kg 380 g, and the beam takes 120 kg."
  expect tab.is_enabled("Remove Perla") and tab.is_enabled("Issue ticket")
}
