// What the page makes of a cloth that has too few ends between its selvedges.
import test_tabs { BrowserTab, css, open_tab, role }
import ./helpers { enter, fixed_book, open_book }

with test_tabs

fn verdict(tab: BrowserTab) -> List<Text> { tab.texts(css(".verdict p > *")) }

fn offered(tab: BrowserTab) -> List<Text> { tab.texts(css(".offer .figure")) }

// A rose scarf with a Barolo band at each side, whose one repeat fills its 45 cm.
fn open_banded_scarf() -> BrowserTab {
  tab = open_tab("/")
  tab.click("Samples")
  tab.click(role(:menuitem, "Chianti scarf"))
  tab.click("Symmetrical")
  for number in [6, 5, 4] { tab.click("Remove stripe {number}") }
  for i, ends in [40, 10, 392] { enter(tab, "Ends in stripe {i + 1}", "{ends}") }
  tab
}

test "a symmetrical cloth with no room for one repeat is refused, and is offered widths" {
  tab = open_banded_scarf()
  expect verdict(tab)[0] == "It fits, and it balances." and tab.is_enabled("Issue ticket")

  enter(tab, "Finished width cm", "44.9")
  why = "One repeat takes 492 ends, but there's room for 491."
  expect tab.is_disabled("Issue ticket")
  expect verdict(tab) == ["This cloth is too narrow for one repeat.", why]
  expect tab.texts(css(".fit .tone-bad .said")) == [why] and offered(tab) == ["45 cm"]
  expect tab.count(css(".edges button")) == 0
  expect tab.texts(css(".loom-choice option"))[3] == "Sample loom, 60 cm"
}

test "stripes that aren't symmetrical can still be issued with less than a repeat" {
  tab = open_banded_scarf()
  tab.click("Symmetrical")
  enter(tab, "Finished width cm", "30")
  tab.click("Issue ticket")
  expect tab.texts(css(".winding dt")) == ["Left selvedge", "Part repeat", "Right selvedge"]
}

test "an old ticket for such a cloth is kept, and can't be issued again" {
  tab = open_book(fixed_book)
  tab.click("Tickets (10)")
  tab.click(css(".stub", showing: "No. 0008"))
  expect tab.count(css(".alert")) == 0
  tab.click("Copy to the form")
  expect tab.is_disabled("Issue ticket")
  expect verdict(tab)[0] == "This cloth is too narrow for one repeat."
}
