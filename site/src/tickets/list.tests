import test_tabs { BrowserTab, css, open_tab, role }
import ../helpers { enter, issue, open_flannel, open_ribbon, stamp }

with test_tabs

test "with no tickets, the list says how to get one" {
  tab = open_tab("/")
  tab.click("Tickets (0)")
  expect tab.has_text(css(".empty"), "press Issue ticket")
}

test "tickets are kept, newest first, and don't change with the form or the loom" {
  tab = open_ribbon()
  issue(tab, "First")
  enter(tab, "Finished length m", "45")
  issue(tab, "Second")
  tab.click("Edit loom")
  tab.type("Loom waste m", "30")
  tab.click("Save loom")
  tab.reload()
  tab.click("Tickets (2)")
  expect tab.texts(css(".stub strong")) == ["No. 0002, Second", "No. 0001, First"]
  expect tab.texts(css(".stub .hint"))[2] == "10 cm × 90 m, 0 kg 792 g of yarn"
  tab.click(css("li:last-child .stub"))
  expect tab.texts(css(".particulars dd"))[2] == "25 ends × 102 m"
}

test "a ticket is copied back to the form, on the loom that it was for" {
  tab = open_tab("/")
  tab.type("Loom", "Blanket loom, 260 cm")
  issue(tab, "First")
  tab.type("Loom", "Rapier loom, 190 cm")
  enter(tab, "Name of the cloth", "Something else")
  tab.click("Tickets (1)")
  tab.click(css(".stub"))
  tab.click("Copy to the form")
  expect tab.count(css("dialog")) == 0
  expect tab.value("Name of the cloth") == "First" and tab.has_text(css(".reed-width"), "Blanket")
}

test "deleting a ticket asks first, and its number isn't used again" {
  tab = open_ribbon()
  tab.click("Issue ticket")
  tab.click("Delete")
  tab.click("Cancel")
  expect tab.is_visible("No. 0001")
  tab.click("Delete")
  tab.click("Delete ticket")
  expect tab.is_visible("Tickets (0)")
  tab.click("Issue ticket")
  expect tab.is_visible("No. 0002")
}

test "only the ticket that was asked about is deleted, and Escape is a no" {
  tab = open_ribbon()
  for name in ["First", "Second", "Third"] { issue(tab, name) }
  tab.click("Tickets (3)")
  tab.click(css("li:nth-child(2) .stub"))
  tab.click("Delete")
  expect tab.is_visible("Delete ticket 2?")
  tab.press("escape")
  expect tab.count(css(".stub")) == 3
  tab.click("Delete")
  tab.click("Delete ticket")
  tab.reload()
  tab.click("Tickets (2)")
  expect tab.texts(css(".stub strong")) == ["No. 0003, Third", "No. 0001, First"]
}

test "a ticket that another tab issues while the question is open isn't lost" {
  first = open_ribbon()
  second = open_tab("/")
  first.click("Issue ticket")
  first.click("Delete")
  issue(second, "Braid")
  first.click("Delete ticket")
  second.click("Tickets (1)")
  expect second.texts(css(".stub strong")) == ["No. 0002, Braid"]
}

test "a ticket that the browser can't keep is still shown, with a warning" {
  tab = open_ribbon()
  expect tab.texts(role(:alert)).join("").is_blank()
  tab.set_storage_full(true)
  tab.click("Issue ticket")
  expect tab.is_visible("No. 0001")
  expect not tab.texts(role(:alert)).join("").is_blank()
}

test "a ticket says that its number may be used again, until it has been saved" {
  tab = open_ribbon()
  issue(tab, "Saved")
  tab.set_storage_full(true)
  issue(tab, "Unsaved")
  tab.click("Tickets (2)")
  for (row, warnings) in [("first", 1), ("last", 0)] {
    tab.click(css("li:{row}-child .stub"))
    expect tab.count(css(".ticket article .unsaved")) == warnings
    tab.click("Close")
  }

  tab.click("Close the list")
  tab.set_storage_full(false)
  issue(tab, "Later")
  tab.click("Tickets (3)")
  tab.click(css("li:nth-child(2) .stub"))
  expect tab.is_visible("No. 0002") and tab.count(css(".unsaved")) == 0
  tab.reload()
  expect tab.is_visible("Tickets (3)")
}

test "a ticket is copied back to its own loom, when another has the same name" {
  tab = open_tab("/")
  tab.type("Loom", "Blanket loom, 260 cm")
  tab.click("Edit loom")
  tab.type("Name of the loom", "Rapier loom")
  tab.click("Save loom")
  tab.click("Issue ticket")
  tab.click("Copy to the form")
  expect tab.texts(css(".reed-width")) == ["Rapier loom, 260 cm reed"]
  expect not tab.has_text(css(".toast"), "check the loom")
}

test "copying a ticket says so if its loom can't be found" {
  tab = open_tab("/")
  issue(tab, "First")
  tab.click("Edit loom")
  tab.type("Name of the loom", "Number 7")
  tab.click("Save loom")
  tab.type("Loom", "Blanket loom, 260 cm")
  tab.click("Tickets (1)")
  tab.click(css(".stub"))
  tab.click("Copy to the form")
  expect tab.has_text(
    css(".toast"),
    "It was for Rapier loom, which wasn't found, so check the loom.",
  )
}

test "a ticket that has been saved since isn't marked when the storage fills again" {
  tab = open_ribbon()
  for (name, is_full) in [("First", true), ("Second", false), ("Third", true)] {
    tab.set_storage_full(is_full)
    issue(tab, name)
  }

  tab.click("Tickets (3)")
  tab.click(css("li:last-child .stub"))
  expect tab.is_visible("No. 0001") and tab.count(css(".unsaved")) == 0
}

test "however the storage fills and empties, the marked tickets are just those that it lacks" {
  tab = open_ribbon()
  for number in 1..=4 {
    tab.set_storage_full(each(false, true))
    issue(tab, "Cloth {number}")
  }

  saved = tab.stored(:unsent, "ticket-book") else ""
  tab.click("Tickets (4)")
  for number in 1..=4 {
    tab.click(css("li:nth-last-child({number}) .stub"))
    expect (tab.count(css(".unsaved")) == 0) == saved.contains("Cloth {number}")
    tab.click("Close")
  }
}

test "an order whose stripe was removed and put back opens the ticket that it has" {
  tab = open_flannel()
  tab.click("Issue ticket")
  tab.click("Close")
  if each(false, true) { tab.reload() }
  tab.click("Remove stripe 1")
  tab.click("Add a stripe")
  enter(tab, "Ends in stripe 4", "34")
  tab.focus(css(".stripes > li:last-child > button"))
  for key in ["space", "up", "up", "up", "space"] { tab.press(key) }
  tab.click("Issue ticket")
  expect stamp(tab) == "No. 0001"
  expect tab.has_text(css(".toast"), "This order already got ticket 1 today.")
  tab.click("Close")
  expect tab.is_visible("Tickets (1)")

  enter(tab, "Ends in stripe 1", "36")
  tab.click("Issue ticket")
  expect stamp(tab) == "No. 0002"
}

test "so does one whose name has gained a space that can't be seen" {
  tab = open_ribbon()
  for name in ["Red ribbon", "Red ribbon "] { issue(tab, name) }
  expect tab.is_visible("Tickets (1)")
}
