import test_tabs { css }
import ../helpers { add_yarn, enter, open_ribbon }

with test_tabs

test "a yarn comes from the shade card, and can be removed until it's used" {
  tab = open_ribbon()
  add_yarn(tab, "Bosco")
  expect tab.value("Count of Bosco") == "10.0" and tab.is_enabled("Remove Bosco")
  tab.type("Yarn of stripe 1", "Bosco")
  expect tab.is_disabled("Remove Bosco")
  tab.click("Remove Red")
  expect tab.value("Name of yarn 3") == "Bosco"
  expect tab.value("Yarn of stripe 1") == "2" and tab.value("Ends in stripe 1") == "3"
}

test "a yarn's new color and name show wherever it's used" {
  tab = open_ribbon()
  tab.type("Color of Red", "#123456")
  enter(tab, "Name of yarn 1", " ")
  expect tab.count(css(".bands[fill='#123456ff']")) == 1
  expect tab.is_visible("Count of Yarn 1")
}

test "two yarns of one name are told apart" {
  tab = open_ribbon()
  enter(tab, "Name of yarn 3", "Red ")
  expect tab.is_visible("Count of Red (yarn 1)") and tab.is_visible("Count of Red (yarn 3)")
}

test "why a yarn can't be removed is said without a mouse" {
  tab = open_ribbon()
  expect tab.is_disabled("Remove Red")
  expect tab.has_text(css(".order"), "A yarn can't be removed while it's in use.")
}
