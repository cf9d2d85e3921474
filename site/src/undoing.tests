// test/undo.py has the Undo in the browser's own menu, which a page test can't reach.
import test_tabs { BrowserTab, css, role }
import ./helpers { open_flannel }

with test_tabs

const length = "Finished length m"
const width = "Finished width cm"

fn press_all(tab: BrowserTab, field: Str, keys: Str) {
  tab.press_in(field, "end")
  for key in keys.words() { tab.press(key) }
}

fn choose_offer(tab: BrowserTab) { tab.click(css(".offer", showing: "150.3")) }

fn size(tab: BrowserTab) -> (F64?, F64?) {
  (tab.value(width).to_float(), tab.value(length).to_float())
}

test "Ctrl+Z takes back the last change, and the ticket is for what the form then shows" {
  mod = each("ctrl", "meta")
  tab = open_flannel()
  press_all(tab, length, "backspace ".repeat(5) + "3 0 enter")
  press_all(tab, length, "0 enter")
  choose_offer(tab)
  tab.press("{mod}+z")
  expect size(tab) == (152.0, 300.0)
  tab.click("Issue ticket")
  expect tab.texts(css(".particulars dd"))[0] == "152.02 cm × 300 m"
  tab.click("Close")

  tab.press("{mod}+z")
  expect size(tab) == (152.0, 30.0)
  for _ in 0..2 { tab.press("{mod}+shift+z") }
  expect size(tab) == (150.3, 300.0)
}

test "after a sample, it brings back the order that was there" {
  tab = open_flannel()
  press_all(tab, "Ends in stripe 2", "backspace 4 enter")
  tab.click("Samples")
  tab.click(role(:menuitem, "Chianti scarf"))
  tab.press("ctrl+z")
  expect tab.value("Name of the cloth") == "Chalk stripe flannel"
  expect tab.value("Ends in stripe 2") == "4" and tab.has_text(css(".repeat-size"), "is 74 ends")
  tab.click("Issue ticket")
  expect tab.texts(css(".bundle"))[1..3] == ["34 Antracite", "4 Perla"]
}

test "after the Undo button, it goes on back" {
  tab = open_flannel()
  press_all(tab, "Ends in stripe 2", "backspace 4 enter")
  tab.click("Undo")
  expect tab.value("Ends in stripe 2") == "2"
  tab.press("ctrl+z")
  expect tab.value("Name of the cloth") == "Biella blazer stripe"
  expect tab.value("Ends in stripe 2") == "4" and tab.has_text(css(".repeat-size"), "is 144 ends")
}

test "it takes back just the typing that isn't entered, and nothing behind a ticket" {
  tab = open_flannel()
  choose_offer(tab)
  tab.type(length, "99")
  tab.press("ctrl+z")
  expect size(tab) == (150.3, 240.0)
  tab.click("Issue ticket")
  tab.press("ctrl+z")
  expect tab.texts(css(".particulars dd"))[0] == "150.3 cm × 240 m"
  tab.click("Close")
  expect size(tab) == (150.3, 240.0)
}
