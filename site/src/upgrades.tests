// Earlier releases saved the desk and the book in the `:local` area.
import json
import test_tabs { BrowserTab, css, open_blank_tab }
import ./desk { Desk }
import ./helpers { enter, figures, fixed_book, issue, listed, open_book, open_list }
import ./rules/examples { ribbon, snug_loom }

with test_tabs

fn open_earlier_desk(saved: Str) -> BrowserTab {
  tab = open_blank_tab()
  tab.store(:local, "desk", saved)
  tab.visit("/")
  tab
}

test "an earlier release's order and looms are carried on with" {
  tab = open_earlier_desk(json.encode(Desk {
    order: ribbon(),
    looms: [snug_loom()],
    chosen_loom: 0,
  }))

  expect figures(tab)[2] == "25 ends"
  enter(tab, "Finished width cm", "8")
  tab.reload()
  expect figures(tab)[2] == "20 ends" and tab.texts(css(".reed-width")) == ["Snug, 12.5 cm reed"]
}

test "if they can't be read, the page warns until that's dismissed" {
  tab = open_earlier_desk("junk")
  expect tab.is_visible("The saved order and looms can't be read.")
  enter(tab, "Finished width cm", "140")
  tab.reload()
  tab.click("Dismiss")
  tab.reload()
  expect tab.count(css(".saved-warning")) == 0
}

test "an earlier release's ticket stays deleted" {
  tab = open_book(fixed_book)
  before = listed(tab)
  open_list(tab)
  tab.click(css("li:first-child .stub"))
  tab.click("Delete")
  tab.click("Delete ticket")
  tab.reload()
  expect listed(tab) == before[1..]
}

test "what an earlier release couldn't read stays set aside" {
  tab = open_book(fixed_book.replace("hopsack", "tartan"))
  issue(tab, "New")
  tab.store(:local, "tickets", none)
  tab.reload()
  expect listed(tab).size == 10
  open_list(tab)
  expect tab.count(css(".ticket-list .alert")) == 1
}

test "a ticket that's issued during a rollback is taken in" {
  tab = open_book(fixed_book)
  issue(tab, "Before")
  tab.reload()
  name = listed(tab)[1].strip_prefix("No. 0011, ") else panic("the fixed book ends at 11")

  // The earlier release numbers on from the highest that it finds, which is 13.
  rolled_back = fixed_book.replace(`{"number":11`, `{"number":14`)
  tab.store(:local, "tickets", rolled_back.replace(`"last_number":12`, `"last_number":14`))
  tab.reload()
  expect listed(tab)[0] == "No. 0014, {name}" and tab.count(css(".saved-warning")) == 0
  issue(tab, "After")
  tab.reload()
  expect listed(tab)[..3] == ["No. 0015, After", "No. 0014, {name}", "No. 0013, Before"]
}
