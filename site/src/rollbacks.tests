// The tickets that an earlier release issues after this one has run. The first release numbers on
// from its own book, so its tickets can have numbers that this one has given too.
import json
import test_tabs { BrowserTab, TabStorageArea, css }
import time
import ./helpers { enter, fixed_book, issue, listed, open_book, open_list, open_ribbon }
import ./rules/examples { ribbon, snug_loom }
import ./rules/order { Order }
import ./rules/plan { Plan }
import ./rules/tickets { Book }

with test_tabs

// As that release would after a rollback, or in a tab that has been open since.
fn issue_in_first_release(tab: BrowserTab, name: Str) {
  var book = tab.stored(:local, "tickets").map(saved => Book.read(saved)) else Book()
  today = time.Date.parse("2027-03-01") else panic("not a date")
  _ = book.issue(Plan(Order { ..ribbon(), name }, snug_loom()), today)
  tab.store(:local, "tickets", json.encode(book))
}

// What was set aside comes back as the book is read, so this reloads.
fn delete(tab: BrowserTab, name: Str) {
  open_list(tab)
  tab.click(css(".stub", showing: name))
  for button in ["Delete", "Delete ticket"] { tab.click(button) }
  tab.reload()
}

fn warns(tab: BrowserTab) -> Bool { tab.is_visible("Not every saved ticket can be read.") }

fn open_after_rollback() -> BrowserTab {
  tab = open_ribbon()
  issue_in_first_release(tab, "first")
  issue(tab, "marked")
  issue_in_first_release(tab, "during")
  tab.reload()
  tab
}

test "a ticket that's issued during a rollback is taken in" {
  tab = open_book(fixed_book)
  issue(tab, "Before")
  tab.reload()
  name = listed(tab)[1].strip_prefix("No. 0011, ") else panic("the fixed book ends at 11")

  // The earlier release numbers on from the highest that it finds, which is 13.
  rolled_back = fixed_book.replace(`{"number":11`, `{"number":14`)
  tab.store(:local, "tickets", rolled_back.replace(`"last_number":12`, `"last_number":14`))
  tab.reload()
  expect listed(tab)[0] == "No. 0014, {name}" and tab.count(css(".saved-warning")) == 0
  issue(tab, "After")
  tab.reload()
  expect listed(tab)[..3] == ["No. 0015, After", "No. 0014, {name}", "No. 0013, Before"]
}

test "a ticket whose number is taken is set aside, with a warning, until the other is deleted" {
  tab = open_after_rollback()
  expect listed(tab) == ["No. 0002, marked", "No. 0001, first"] and warns(tab)
  delete(tab, "marked")
  expect listed(tab) == ["No. 0002, during", "No. 0001, first"] and not warns(tab)
  delete(tab, "during")
  expect listed(tab) == ["No. 0001, first"] and not warns(tab)
  issue(tab, "next")
  expect listed(tab) == ["No. 0003, next", "No. 0001, first"]
}

test "a deleted ticket doesn't come back when the book is lost" {
  tab = open_ribbon()
  for name in ["first", "second"] { issue_in_first_release(tab, name) }
  delete(tab, "first")
  tab.store(:unsent, "ticket-book", each(none, some("junk")))
  expect listed(tab) == ["No. 0002, second"]
}

test "an order whose ticket is set aside doesn't get another that day" {
  tab = open_after_rollback()
  enter(tab, "Name of the cloth", "during")
  tab.click("Issue ticket")
  expect tab.count(css(".stamp")) == 0 and tab.is_visible("Tickets (2)")
  expect tab.has_text(css(".toast"), "This order already got ticket 2 today, which is set aside")
}

test "a ticket is taken in though its number went to one that has been deleted" {
  tab = open_ribbon()
  issue(tab, "marked")
  delete(tab, "marked")
  issue_in_first_release(tab, "during")
  expect listed(tab) == ["No. 0001, during"] and not warns(tab)
}

test "its warning comes back after an earlier one was dismissed, and then stays dismissed" {
  tab = open_after_rollback()
  tab.click("Dismiss")
  issue(tab, "third")
  expect not warns(tab)
  issue_in_first_release(tab, "again")
  expect warns(tab)
  tab.click("Dismiss")
  tab.reload()
  expect not warns(tab) and listed(tab).size == 3
}

test "a deleted ticket doesn't come back when damage had given its number to another" {
  tab = open_ribbon()
  for name in ["first", "second"] { issue_in_first_release(tab, name) }
  (area, key) = each((TabStorageArea.local, "tickets"), (TabStorageArea.unsent, "ticket-book"))
  saved = tab.stored(:local, "tickets") else ""
  tab.store(area, key, saved.replace(`{"number":2`, `{"number":1`))
  delete(tab, "first")
  expect listed(tab) == ["No. 0001, second"] and not warns(tab)
}

type Step = issue | issue_earlier | delete_oldest | delete_newest | dismiss | lose_book | reload
type Steps = List<Step> where it.size <= 7

data Issued { number: Int, name: Text, is_earlier: Bool }

// The first ticket to get each number, oldest first.
fn firsts(kept: [Issued]) -> List<Issued> {
  kept
    .filter(it => kept.first_where(other => other.number == it.number) == some(it))
    .sorted_by(it => it.number)
}

test "whichever release issues them, tickets are listed or warned of until deleted" (steps: Steps) {
  set_time_limit(120s)
  tab = open_ribbon()
  var kept = List<Issued>(), last = 0, last_earlier = 0, is_dismissed = false, was_lost = false
  for turn, step in [Step.issue] + steps {
    name = "Cloth {turn}"
    match step {
      :issue => {
        issue(tab, name)
        last += 1
        kept.push(Issued { number: last, name, is_earlier: false })
      }
      :issue_earlier => {
        issue_in_first_release(tab, name)
        last_earlier += 1
        last = max(last, last_earlier)
        if kept.any(it => it.number == last_earlier) { is_dismissed = false }
        kept.push(Issued { number: last_earlier, name, is_earlier: true })
      }
      :delete_oldest | :delete_newest => {
        shown = firsts(kept)
        gone = (if step == :delete_oldest { shown.first() } else { shown.last() }) else continue
        delete(tab, gone.name)
        kept.retain(it => it != gone)
      }
      :dismiss => if warns(tab) {
        tab.click("Dismiss")
        is_dismissed = true
      }
      :lose_book => {
        tab.store(:unsent, "ticket-book", none)
        kept.retain(it => it.is_earlier)
        was_lost = true
      }
      :reload => tab.reload()
    }

    expect listed(tab)
      == firsts(kept).reversed().map(it => "No. {it.number.zero_pad(4)}, {it.name}")

    // A lost book has a warning of its own, which warnings.tests follows.
    is_due = firsts(kept).size < kept.size and not is_dismissed
    expect warns(tab) == is_due or (was_lost and not is_due)
  }
}
