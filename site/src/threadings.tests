// What the page makes of a threading that doesn't go with its structure.
import test_tabs { BrowserTab, css, open_tab }
import ./helpers { enter, fixed_book, open_book }

with test_tabs

// The blazer stripe, at a width that has 2592 ends between its selvedges.
fn open_blazer(structure: Str, threading: Str) -> BrowserTab {
  tab = open_tab("/")
  enter(tab, "Finished width cm", "150.42")
  tab.type("Structure", structure)
  enter(tab, "Threading", threading)
  tab
}

fn verdict(tab: BrowserTab) -> List<Text> { tab.texts(css(".verdict p > *")) }

fn ticket_warnings(tab: BrowserTab) -> List<Text> { tab.texts(css(".ticket .threading-warning")) }

test "a threading that weaves no cloth gets no ticket and no widths, and is blamed" {
  (structure, threading, why) = each(
    ("Plain weave", "1 3 5 7", "Pick 1 lifts all of the threading's ends."),
    ("Five-end satin", "1 2 3 4", "Pick 3 lifts all of the threading's ends."),
    ("Chevron", "3 4 7 8", "Pick 1 lifts none of the threading's ends."),
  )

  tab = open_blazer(structure, threading)
  if each(false, true) { tab.reload() }
  expect tab.is_disabled("Issue ticket") and tab.count(css(".offer")) == 0
  expect verdict(tab) == ["This threading weaves no cloth.", why]
  expect tab.texts(css(".fit .tone-bad .said")) == [why]
  expect tab.texts(css(".no-offers")) == ["No width will do, since the threading weaves no cloth."]
  expect tab.texts(css(".loom-choice option"))[0] == "Rapier loom, 190 cm"
  expect tab.value("Threading") == threading and tab.count(css(".saved-warning")) == 0
}

test "it's blamed ahead of the loom, since no other loom would help" {
  tab = open_blazer("Plain weave", "1 3 5 23")
  expect verdict(tab)[0] == "This threading weaves no cloth."
  expect tab.texts(css(".no-offers")) == ["No width will do, since the threading weaves no cloth."]
}

test "an old ticket that weaves no cloth is kept with a warning, and can't be issued again" {
  tab = open_book(fixed_book)
  expect tab.count(css(".saved-warning")) == 0
  tab.click("Tickets (10)")
  tab.click(css(".stub", showing: "No. 0007"))
  expect ticket_warnings(tab)
    == ["This threading weaves no cloth. Pick 5 lifts all of the threading's ends."]
  tab.click("Copy to the form")
  expect tab.value("Threading") == "1 3 5 2 7" and tab.is_disabled("Issue ticket")
}
