// The first release numbers on from its own book, so its tickets can have numbers that this one has
// given too.
import json
import test_tabs { BrowserTab, css }
import time
import ./helpers { enter, open_ribbon }
import ./rules/examples { ribbon, snug_loom }
import ./rules/order { Order }
import ./rules/plan { Plan }
import ./rules/tickets { Book }

with test_tabs

// Rolls back, issues a ticket there and returns to this release.
fn issue_in_first_release(tab: BrowserTab, name: Str) {
  var book = tab.stored(:local, "tickets").map(saved => Book.read(saved)) else Book()
  today = time.Date.parse("2027-03-01") else panic("not a date")
  _ = book.issue(Plan(Order { ..ribbon(), name }, snug_loom()), today)
  tab.store(:local, "tickets", json.encode(book), is_heard: false)
  tab.reload()
}

fn issue(tab: BrowserTab, name: Str) {
  enter(tab, "Name of the cloth", name)
  tab.click("Issue ticket")
  tab.click("Close")
}

fn delete(tab: BrowserTab, name: Str) {
  tab.click(css(".tools > button:last-child"))
  tab.click(css(".stub", showing: name))
  for button in ["Delete", "Delete ticket", "Close the list"] { tab.click(button) }
}

// The list after a reload, oldest first.
fn listed(tab: BrowserTab) -> List<Text> {
  tab.reload()
  tab.click(css(".tools > button:last-child"))
  stubs = tab.texts(css(".stub strong")).reversed()
  tab.click("Close the list")
  stubs
}

fn warns(tab: BrowserTab) -> Bool { tab.is_visible("Not every saved ticket can be read.") }

fn open_after_rollback() -> BrowserTab {
  tab = open_ribbon()
  issue_in_first_release(tab, "first")
  issue(tab, "marked")
  issue_in_first_release(tab, "during")
  tab
}

test "a ticket whose number is taken is set aside, with a warning, until the other is deleted" {
  tab = open_after_rollback()
  expect listed(tab) == ["No. 0001, first", "No. 0002, marked"] and warns(tab)
  delete(tab, "marked")
  expect listed(tab) == ["No. 0001, first", "No. 0002, during"] and not warns(tab)
  delete(tab, "during")
  expect listed(tab) == ["No. 0001, first"] and not warns(tab)
  issue(tab, "next")
  expect listed(tab) == ["No. 0001, first", "No. 0003, next"]
}

test "a deleted ticket doesn't come back when the book is lost" {
  tab = open_ribbon()
  for name in ["first", "second"] { issue_in_first_release(tab, name) }
  delete(tab, "first")
  tab.store(:unsent, "ticket-book", each(none, some("junk")))
  expect listed(tab) == ["No. 0002, second"]
}
