import json
import test_tabs { BrowserTab, css, open_tab, role }
import ./desk { Desk }
import ./rules/examples { ribbon, snug_loom }
import ./rules/loom { Loom }
import ./rules/order { Order }

// Tickets 1 to 12 as the first release saved them, without 3 and 12, which were deleted. There's
// one for each weave, and number 6 fills its loom's reed, heddles and beam exactly.
pub const fixed_book: Str = embed "tickets/fixed/book.json"

// Opens the page in a browser where an earlier release saved this text as its tickets.
pub fn open_book(saved: Str) -> BrowserTab {
  tab = open_tab("/")
  tab.store(:local, "tickets", saved, is_heard: false)
  tab.reload()
  tab
}

// Opens the page on an order whose 25 ends can be counted by hand.
pub fn open_ribbon(order: Order = ribbon(), loom: Loom = snug_loom()) -> BrowserTab {
  tab = open_tab("/")
  tab.store(:unsent, "order-desk", json.encode(Desk { order, looms: [loom], chosen_loom: 0 }))
  tab.reload()
  tab
}

pub fn open_flannel() -> BrowserTab {
  tab = open_tab("/")
  choose_sample(tab, "Chalk stripe flannel")
  tab
}

pub fn choose_sample(tab: BrowserTab, name: Str) {
  tab.click("Samples")
  tab.click(role(:menuitem, name))
}

// Types in a field and leaves it by Enter, which is when the order changes.
pub fn enter(tab: BrowserTab, label: Str, text: Str) {
  tab.type(label, text)
  tab.press("enter")
}

// Turns the borders on, and fills in their fields.
pub fn add_borders(tab: BrowserTab, yarn: Str, least: Int) {
  tab.click("Plain borders")
  tab.type("Border yarn", yarn)
  enter(tab, "Least border ends", "{least}")
}

pub fn add_yarn(tab: BrowserTab, shade: Str) {
  tab.click("Add a yarn")
  tab.click(role(:menuitem, shade))
}

// Turns the selvedge mark on, and fills in its fields.
pub fn add_mark(tab: BrowserTab, yarn: Str, ends: Int) {
  tab.click("Selvedge mark")
  tab.type("Mark yarn", yarn)
  enter(tab, "Mark width ends", "{ends}")
}

// Gives the flannel a mark of 3 ends in a yarn of its own, which is listed after a spare one.
pub fn add_robbia_mark(tab: BrowserTab) {
  for shade in ["Ocra", "Robbia"] { add_yarn(tab, shade) }
  enter(tab, "Count of Robbia", "10")
  add_mark(tab, "Robbia", 3)
}

// Names the cloth first, so that each name gets a ticket of its own.
pub fn issue(tab: BrowserTab, name: Str) -> ignorable Text {
  enter(tab, "Name of the cloth", name)
  press_issue(tab)
}

// Presses Issue ticket, closes the ticket that it opens, and returns that one's stamp.
pub fn press_issue(tab: BrowserTab) -> ignorable Text {
  tab.click("Issue ticket")
  number = stamp(tab)
  tab.click("Close")
  number
}

// The open ticket's number, as in "No. 0001". It's empty if none is open.
pub fn stamp(tab: BrowserTab) -> Text { tab.texts(css(".stamp")).join("") }

pub fn open_list(tab: BrowserTab) { tab.click(css(".open-list")) }

// Opens the list of tickets, reads it from the top, which is newest first, and closes it again.
pub fn listed(tab: BrowserTab) -> List<Text> {
  open_list(tab)
  stubs = tab.texts(css(".stub strong"))
  tab.click("Close the list")
  stubs
}

// The verdict's headline, and the sentence under it.
pub fn verdict(tab: BrowserTab) -> List<Text> { tab.texts(css(".verdict p > *")) }

// What On the loom shows in red.
pub fn problems(tab: BrowserTab) -> List<Text> { tab.texts(css(".fit .tone-bad .said")) }

// The headlines of the warnings about what was saved.
pub fn warnings(tab: BrowserTab) -> List<Text> { tab.texts(css(".saved-warning strong")) }

pub fn offered(tab: BrowserTab) -> List<Text> { tab.texts(css(".offer .figure")) }

pub fn stripe_repeat(tab: BrowserTab) -> Text {
  tab.texts(css(".repeat-size strong")).join("").trim()
}

pub fn figures(tab: BrowserTab) -> List<Text> { tab.texts(css(".workings .figure")) }

// The rows of the yarn table that's inside this element, with a bar between their cells.
pub fn yarn_rows(tab: BrowserTab, inside: Str) -> List<Text> {
  cells = tab.texts(css("{inside} .yarn-table tbody :is(td, th)"))
  cells.chunks(6).map(row => row.join("|"))
}

pub fn style(tab: BrowserTab, selector: Str) -> Text {
  tab.attribute(css(selector), "style") else ""
}

pub fn is_blue(tab: BrowserTab, selector: Str) -> Bool {
  // The simulated browser keeps a color as it was written, and Chromium respells it.
  style(tab, selector).contains("#0000ff") or style(tab, selector).contains("rgb(0, 0, 255)")
}
