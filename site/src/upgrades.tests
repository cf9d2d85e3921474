// The page starts from the desk and the book that earlier releases saved, in the `:local` area.
// rollbacks.tests has what happens if one of them runs again.
import json
import test_tabs { BrowserTab, css, open_blank_tab }
import ./desk { Desk }
import ./helpers { enter, figures, fixed_book, issue, listed, open_book, open_list }
import ./rules/examples { ribbon, snug_loom }

with test_tabs

fn open_earlier_desk(saved: Str) -> BrowserTab {
  tab = open_blank_tab()
  tab.store(:local, "desk", saved)
  tab.visit("/")
  tab
}

test "an earlier release's order and looms are carried on with" {
  tab = open_earlier_desk(json.encode(Desk {
    order: ribbon(),
    looms: [snug_loom()],
    chosen_loom: 0,
  }))

  expect figures(tab)[2] == "25 ends"
  enter(tab, "Finished width cm", "8")
  tab.reload()
  expect figures(tab)[2] == "20 ends" and tab.texts(css(".reed-width")) == ["Snug, 12.5 cm reed"]
}

test "if they can't be read, the page warns until that's dismissed" {
  tab = open_earlier_desk("junk")
  expect tab.is_visible("The saved order and looms can't be read.")
  enter(tab, "Finished width cm", "140")
  tab.reload()
  tab.click("Dismiss")
  tab.reload()
  expect tab.count(css(".saved-warning")) == 0
}

test "an earlier release's ticket stays deleted" {
  tab = open_book(fixed_book)
  before = listed(tab)
  open_list(tab)
  tab.click(css("li:first-child .stub"))
  tab.click("Delete")
  tab.click("Delete ticket")
  tab.reload()
  expect listed(tab) == before[1..]
}

test "what an earlier release couldn't read stays set aside" {
  tab = open_book(fixed_book.replace("hopsack", "tartan"))
  issue(tab, "New")
  tab.store(:local, "tickets", none)
  tab.reload()
  expect listed(tab).size == 10
  open_list(tab)
  expect tab.count(css(".ticket-list .alert")) == 1
}
