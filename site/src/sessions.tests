// Whole sessions with the flannel, each of which crosses several parts of the page.
import test_tabs { BrowserTab, css }
import ./helpers {
  add_yarn, choose_sample, enter, figures, offered, open_flannel, open_list, press_issue, problems,
  stamp, verdict, warnings, yarn_rows,
}

with test_tabs

// README.md walks through this one, so change the two together.
test "the flannel goes from a sample to a ticket" {
  tab = open_flannel()
  expect tab.value("Finished width cm") == "152.00"
  expect verdict(tab)[0] == "It fits, but the stripes and the weave break at the edge."
  tab.click(css(".offer", showing: "150.3"))
  expect verdict(tab)[0] == "It fits, and it balances."
  expect figures(tab) == ["150.3 cm", "170.8 cm", "3 416 ends", "275.23 m"]

  tab.click("Issue ticket")
  expect stamp(tab) == "No. 0001"
  expect yarn_rows(tab, ".ticket").map(row => "{row.cut('|').0} {row.cut_last('|').1 else ""}")
    == ["Antracite 88 kg 236 g", "Perla 1 kg 294 g", "Celeste 1 kg 734 g", "All yarns 91 kg 264 g"]
  expect tab.texts(css(".winding dt")) == ["Left selvedge", "Repeat × 47", "Right selvedge"]
  expect tab.texts(css(".ticket .load b")) == ["846", "846", "846", "846", "16", "16", "3 416 ends"]
}

test "a threading that weaves no cloth is said before a cloth that's too narrow" {
  tab = open_flannel()
  tab.click("Symmetrical")
  enter(tab, "Finished width cm", "2")
  tab.type("Structure", "Plain weave")
  enter(tab, "Threading", "1 3 5 7")
  expect verdict(tab)[0] == "This threading weaves no cloth." and offered(tab).is_empty()
  expect problems(tab) == [
    "Pick 1 lifts all of the threading's ends.",
    "One repeat takes 142 ends, but there's room for 13.",
  ]

  enter(tab, "Threading", "1 2 3 4")
  expect verdict(tab)[0] == "This cloth is too narrow for one repeat."
  expect offered(tab) == ["13.9 cm", "26.4 cm", "38.9 cm", "51.39 cm", "63.89 cm"]
}

test "a cloth that's too narrow, or whose warp weaves none, is said before the loom's limits" {
  tab = open_flannel()
  tab.type("Structure", "Plain weave")
  enter(tab, "Threading", "1 3 1 3 1 3 1 3 1 3 1 3 1 3 2 24")
  for (width, headline) in [
    ("1", "This cloth is too narrow."),
    ("2", "This threading weaves no cloth at this width."),
    ("2.05", "This can't be woven on this loom."),
  ] {
    enter(tab, "Finished width cm", width)
    expect verdict(tab)[0] == headline
    expect problems(tab).has("The cloth needs 26 frames, but the loom has 12.")
    expect tab.texts(css(".loom-choice option")).count(loom => loom.ends_with("(too small)")) == 4
    expect tab.is_visible("No width will do, since this loom has too few frames.")
  }
}

test "an order gets a new ticket just when it or its loom reads differently" {
  tab = open_flannel()
  expect press_issue(tab) == "No. 0001"
  for _ in 0..2 {
    for switch in ["Plain borders", "Selvedge mark"] { tab.click(switch) }
  }

  expect press_issue(tab) == "No. 0001"
  add_yarn(tab, "Ocra")
  expect press_issue(tab) == "No. 0002"
  tab.click("Remove Ocra")
  expect press_issue(tab) == "No. 0001"
  tab.click("Edit loom")
  tab.type("Loom waste m", "3")
  tab.click("Save loom")
  expect press_issue(tab) == "No. 0003"
}

test "a capital makes a new order, though it isn't enough to tell two yarns apart" {
  tab = open_flannel()
  enter(tab, "Name of yarn 3", "Perla")
  expect press_issue(tab) == "No. 0001"
  enter(tab, "Name of yarn 3", "perla")
  tab.click("Issue ticket")
  expect stamp(tab) == "No. 0002"
  expect tab.texts(css(".bundle"))[..3] == ["16 perla (yarn 3)", "34 Antracite", "2 Perla (yarn 2)"]
  tab.click("Close")
  enter(tab, "Name of yarn 3", " perla  ")
  expect press_issue(tab) == "No. 0002"
}

test "a lost book and a damaged order are each warned of until that one is dismissed" {
  tab = open_flannel()
  press_issue(tab)
  tab.store(:unsent, "ticket-book", none, is_heard: false)
  tab.store(:unsent, "order-desk", "junk", is_heard: false)
  tab.reload()
  expect tab.value("Name of the cloth") == "Biella blazer stripe"
  both = warnings(tab)
  expect both == ["Not every saved ticket can be read.", "The saved order and looms can't be read."]

  (dismissed, left) = each((0, 1), (1, 0))
  tab.click(css(":nth-child({dismissed + 1} of .saved-warning) button"))
  tab.reload()
  expect warnings(tab) == [both[left]]
  expect press_issue(tab) == "No. 0002" and warnings(tab) == [both[left]]
}

fn expect_form(tab: BrowserTab, cloth: Str, loom: Str) {
  expect tab.value("Name of the cloth") == cloth and tab.has_text(css(".reed-width"), loom)
  expect tab.is_visible("Tickets (1)")
}

test "copying a ticket to the form is undone and redone with its loom, until a reload" {
  tab = open_flannel()
  press_issue(tab)
  choose_sample(tab, "Chianti scarf")
  open_list(tab)
  tab.click(css(".stub", showing: "No. 0001"))
  tab.click("Copy to the form")
  expect_form(tab, "Chalk stripe flannel", "Rapier loom")
  tab.press("ctrl+z")
  expect_form(tab, "Chianti scarf", "Sample loom")
  tab.press("ctrl+shift+z")
  expect_form(tab, "Chalk stripe flannel", "Rapier loom")
  tab.reload()
  tab.press_in("Name of the cloth", "ctrl+z")
  expect_form(tab, "Chalk stripe flannel", "Rapier loom")
}
