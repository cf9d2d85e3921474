// test/undo.py has the Undo in the browser's own menu, which a page test can't reach.
import test_tabs { BrowserTab, css, open_tab, role, wait }
import ./helpers { choose_sample, enter, open_flannel, stripe_repeat }

with test_tabs

const length = "Finished length m"
const width = "Finished width cm"

fn press_all(tab: BrowserTab, field: Str, keys: Str) {
  tab.press_in(field, "end")
  for key in keys.words() { tab.press(key) }
}

fn choose_offer(tab: BrowserTab) { tab.click(css(".offer", showing: "150.3")) }

fn size(tab: BrowserTab) -> (F64?, F64?) {
  (tab.value(width).to_float(), tab.value(length).to_float())
}

test "Ctrl+Z takes back the last change, and the ticket is for what the form then shows" {
  mod = each("ctrl", "meta")
  tab = open_flannel()
  press_all(tab, length, "backspace ".repeat(5) + "3 0 enter")
  press_all(tab, length, "0 enter")
  choose_offer(tab)
  tab.press("{mod}+z")
  expect size(tab) == (152.0, 300.0)
  tab.click("Issue ticket")
  expect tab.texts(css(".particulars dd"))[0] == "152.02 cm × 300 m"
  tab.click("Close")

  tab.press("{mod}+z")
  expect size(tab) == (152.0, 30.0)
  for _ in 0..2 { tab.press("{mod}+shift+z") }
  expect size(tab) == (150.3, 300.0)
}

test "after a sample, it brings back the order that was there" {
  tab = open_flannel()
  press_all(tab, "Ends in stripe 2", "backspace 4 enter")
  choose_sample(tab, "Chianti scarf")
  tab.press("ctrl+z")
  expect tab.value("Name of the cloth") == "Chalk stripe flannel"
  expect tab.value("Ends in stripe 2") == "4" and stripe_repeat(tab) == "One repeat is 74 ends."
  tab.click("Issue ticket")
  expect tab.texts(css(".bundle"))[1..3] == ["34 Antracite", "4 Perla"]
}

test "after the Undo button, it goes on back" {
  tab = open_flannel()
  press_all(tab, "Ends in stripe 2", "backspace 4 enter")
  tab.click("Undo")
  expect tab.value("Ends in stripe 2") == "2"
  tab.press("ctrl+z")
  expect tab.value("Name of the cloth") == "Biella blazer stripe"
  expect tab.value("Ends in stripe 2") == "4" and stripe_repeat(tab) == "One repeat is 144 ends."
}

test "it takes back just the typing that isn't entered, and nothing behind a ticket" {
  tab = open_flannel()
  choose_offer(tab)
  tab.type(length, "99")
  tab.press("ctrl+z")
  expect size(tab) == (150.3, 240.0)
  tab.click("Issue ticket")
  tab.press("ctrl+z")
  expect tab.texts(css(".particulars dd"))[0] == "150.3 cm × 240 m"
  tab.click("Close")
  expect size(tab) == (150.3, 240.0)
}

test "Redo brings the typing back, and leaves the order alone until that's entered" {
  tab = open_flannel()
  choose_offer(tab)
  tab.click("Undo")
  tab.type(length, "99")
  for (key, shown) in [("shift+z", 99.0), ("z", 240.0), ("shift+z", 99.0)] {
    tab.press("ctrl+{key}")
    expect size(tab) == (152.0, shown) and tab.is_focused(length) and tab.is_enabled("Redo")
  }

  tab.click("Issue ticket")
  expect tab.texts(css(".particulars dd"))[0] == "152.02 cm × 99 m"
}

test "an entry that's marked in red is taken back by itself, even after it was left" {
  tab = open_flannel()
  enter(tab, length, "4x")
  enter(tab, width, "wide")
  tab.press_in(length, "ctrl+z")
  expect tab.value(length) == "240.0" and tab.value(width) == "wide"
  tab.press_in(width, "ctrl+z")
  wait(100ms)
  expect size(tab) == (152.0, 240.0) and tab.has_text(css(".verdict"), "It fits")
  tab.press("ctrl+z")
  expect tab.value("Name of the cloth") == "Biella blazer stripe" and size(tab) == (150.0, 120.0)
}

test "typing is taken back from a field that was empty" {
  tab = open_flannel()
  enter(tab, "Name of the cloth", "")
  press_all(tab, "Name of the cloth", "a b ctrl+z")
  expect tab.value("Name of the cloth") == ""
}

test "typing that's taken back gives way to what another tab has entered meanwhile" {
  first = open_flannel()
  first.type(length, "99")
  enter(open_tab("/"), length, "77")
  first.press("ctrl+z")
  expect size(first) == (152.0, 77.0)
  for key in ["ctrl+shift+z", "ctrl+z", "enter"] { first.press(key) }
  first.click("Issue ticket")
  expect first.texts(css(".particulars dd"))[0] == "152.02 cm × 77 m"
}

test "in a loom's dialog, the keys take back only the typing in their field" {
  tab = open_flannel()
  tab.click("Edit loom")
  tab.type("Reed width cm", "180")
  tab.type("Name of the loom", "Number 7")
  for key in ["ctrl+z", "ctrl+z", "ctrl+shift+z"] { tab.press(key) }
  tab.press_in("Reed width cm", "ctrl+z")
  tab.click("Save loom")
  expect tab.texts(css(".reed-width")) == ["Number 7, 190 cm reed"] and size(tab) == (152.0, 240.0)
}

test "the keys still work once the button that had the focus is disabled" {
  tab = open_flannel()
  tab.click("Undo")
  tab.press("ctrl+shift+z")
  expect tab.value("Name of the cloth") == "Chalk stripe flannel"
}
