import test_tabs { BrowserTab, css, open_tab, role }
import ./helpers { choose_sample, enter, fixed_book, issue, open_book, open_ribbon, warnings }

with test_tabs

const book_warning: List<Text> = ["Not every saved ticket can be read."]
const desk_warning: List<Text> = ["The saved order and looms can't be read."]

// Two tickets, of which the second has been given a weave that there isn't.
fn open_with_second_spoiled() -> BrowserTab {
  tab = open_ribbon()
  issue(tab, "First")
  tab.type("Structure", "Hopsack")
  issue(tab, "Second")
  saved = tab.stored(:unsent, "ticket-book") else ""
  tab.store(:unsent, "ticket-book", saved.replace("hopsack", "tartan"), is_heard: false)
  tab.reload()
  tab
}

test "there's no warning when nothing is saved, or all of it can be read" {
  expect warnings(open_tab("/")).is_empty()
  expect warnings(open_book(fixed_book)).is_empty()
}

test "with one ticket unreadable, the page warns, lists the other, and goes on numbering" {
  tab = open_with_second_spoiled()
  expect warnings(tab) == ["Not every saved ticket can be read."]
  expect issue(tab, "Third") == "No. 0003"
  tab.reload()
  expect warnings(tab) == ["Not every saved ticket can be read."]
  tab.click("Tickets (2)")
  expect tab.texts(css(".stub strong")) == ["No. 0003, Third", "No. 0001, First"]
}

test "dismissing the warning doesn't erase what couldn't be read" {
  tab = open_with_second_spoiled()
  tab.click("Dismiss")
  tab.reload()
  expect warnings(tab).is_empty()
  tab.click("Tickets (1)")
  expect tab.is_visible("What couldn't be read isn't listed, but is still saved.")
  saved = tab.stored(:unsent, "ticket-book") else ""
  tab.store(:unsent, "ticket-book", saved.replace("tartan", "hopsack"))
  expect tab.texts(css(".stub strong")) == ["No. 0002, Second", "No. 0001, First"]
  expect tab.count(css(".ticket-list .alert")) == 0
}

test "a book that isn't JSON any more is warned of, and its numbers aren't used again" {
  tab = open_book(fixed_book.replace(`"heddles":[`, `"heddles":`))
  expect tab.is_visible("Tickets (0)") and warnings(tab) == ["Not every saved ticket can be read."]
  expect issue(tab, "New") == "No. 0013"
}

test "numbers aren't used again when nothing at all is left of the book" {
  tab = open_ribbon()
  for name in ["First", "Second"] { issue(tab, name) }
  left: Text? = each(none, some(""), some("junk"), some(`{"tickets":[],"last_number":0}`))
  tab.store(:unsent, "ticket-book", left, is_heard: false)
  tab.reload()
  expect tab.is_visible("Tickets (0)") and warnings(tab) == ["Not every saved ticket can be read."]
  if each(false, true) {
    tab.click("Dismiss")
    expect warnings(tab).is_empty()
  }

  expect issue(tab, "Third") == "No. 0003"
}

test "the warning about a lost book stays until it's dismissed, and comes back with another loss" {
  tab = open_ribbon()
  issue(tab, "First")
  for stamp in ["No. 0002", "No. 0003"] {
    tab.store(:unsent, "ticket-book", none, is_heard: false)
    tab.reload()
    expect warnings(tab) == book_warning
    expect issue(tab, "Next") == stamp and warnings(tab) == book_warning
    tab.reload()
    expect warnings(tab) == book_warning and warnings(open_tab("/")) == book_warning
    tab.click("Dismiss")
    tab.reload()
    expect warnings(tab).is_empty()
  }
}

test "the numbers in a book from the first release are safe once the page has seen it" {
  tab = open_book(fixed_book)
  tab.store(:local, "tickets", none, is_heard: false)
  tab.reload()
  expect issue(tab, "New") == "No. 0013"
}

test "a ticket that one tab issues isn't taken for a lost one in another" {
  first = open_ribbon()
  second = open_tab("/")
  always(
    () => warnings(first).is_empty() and warnings(second).is_empty(),
    () => {
      expect issue(first, "First") == "No. 0001" and issue(second, "Second") == "No. 0002"
    },
  )
}

test "the page warns when the mill's looms have given way to the made-up ones" {
  tab = open_ribbon()
  expect warnings(tab).is_empty()
  saved = tab.stored(:unsent, "order-desk") else ""
  tab.store(:unsent, "order-desk", saved.replace(`"weft":1`, `"weft":9`), is_heard: false)
  tab.reload()
  expect warnings(tab) == desk_warning
}

test "that warning stays until it's dismissed, and comes back with more damage" {
  tab = open_tab("/")
  tab.store(:unsent, "order-desk", "junk", is_heard: false)
  tab.reload()
  enter(tab, "Finished width cm", "140")
  expect warnings(tab) == desk_warning
  tab.reload()
  expect warnings(tab) == desk_warning

  tab.click("Dismiss")
  tab.reload()
  expect warnings(tab).is_empty() and tab.value("Finished width cm") == "140.00"

  tab.store(:unsent, "order-desk", "junk", is_heard: false)
  tab.reload()
  expect warnings(tab) == desk_warning
}

type Step =
  | damage
  | damage_and_reload
  | damage_unheard
  | dismiss
  | change
  | edit_loom
  | sample
  | copy_ticket
  | undo
  | redo
  | reload

type Steps = List<(Step, Bool)> where it.size <= 8

fn take_step(tab: BrowserTab, step: Step, turn: Int) {
  match step {
    :damage => tab.store(:unsent, "order-desk", "junk")
    :damage_and_reload => {
      tab.store(:unsent, "order-desk", "junk")
      tab.reload()
    }
    // A tab that was frozen meets the damage only when it next saves.
    :damage_unheard => {
      tab.store(:unsent, "order-desk", "junk", is_heard: false)
      enter(tab, "Name of the cloth", "Cloth {turn}")
    }
    :dismiss => if not warnings(tab).is_empty() { tab.click(css(".saved-warning button")) }
    :change => enter(tab, "Name of the cloth", "Cloth {turn}")
    :edit_loom => {
      tab.click("Edit loom")
      tab.type("Name of the loom", "Loom {turn}")
      tab.click("Save loom")
    }
    :sample => choose_sample(tab, "Chianti scarf")
    :copy_ticket => {
      tab.click("Issue ticket")
      tab.click("Copy to the form")
    }
    :undo => if tab.is_enabled("Undo") { tab.click("Undo") }
    :redo => if tab.is_enabled("Redo") { tab.click("Redo") }
    :reload => tab.reload()
  }
}

test "whatever is done in two tabs, it shows from the damage until it's dismissed" (steps: Steps) {
  set_time_limit(120s)
  tabs = [open_tab("/"), open_tab("/")]
  var is_due = false
  for turn, (step, is_in_second) in [(Step.damage, false)] + steps {
    take_step(tabs[Int(is_in_second)], step, turn)
    if step is :damage | :damage_and_reload | :damage_unheard { is_due = true }
    if step == :dismiss { is_due = false }
    for tab in tabs { expect (warnings(tab) == desk_warning) == is_due }
  }
}

test "Undo brings back neither a dismissed warning nor the time before it" {
  tab = open_tab("/")
  tab.store(:unsent, "order-desk", "junk")
  for width in ["140", "130"] { enter(tab, "Finished width cm", width) }
  tab.click("Undo")
  expect warnings(tab) == desk_warning
  tab.click("Dismiss")
  tab.click("Undo")
  expect warnings(tab).is_empty() and tab.value("Finished width cm") == "150.00"
  expect tab.is_disabled("Undo")
}

test "with the storage full, changes add up and the warning stays until it's dismissed" {
  tab = open_tab("/")
  tab.store(:unsent, "order-desk", "junk")
  tab.set_storage_full(true)
  enter(tab, "Finished width cm", "140")
  enter(tab, "Finished length m", "30")
  expect warnings(tab) == desk_warning and tab.texts(css(".workings .hint"))[0] == "140 cm ordered"
  tab.click(css(".saved-warning button"))
  expect warnings(tab).is_empty()
  enter(tab, "Finished length m", "40")
  expect warnings(tab).is_empty() and tab.texts(css(".workings .hint"))[0] == "140 cm ordered"
}

test "it can be dismissed before any change, and damage that a tab hasn't heard of brings it back" {
  tab = open_tab("/")
  take_step(tab, :damage_and_reload, 0)
  tab.click("Dismiss")
  tab.reload()
  expect warnings(tab).is_empty()
  take_step(tab, :damage_unheard, 1)
  expect warnings(tab) == desk_warning
}
