import test_tabs { BrowserTab, css, open_tab, wait }
import ../helpers {
  add_mark, add_robbia_mark, add_yarn, choose_sample, enter, figures, offered, open_flannel,
  open_ribbon, verdict, yarn_rows,
}
import ../samples { Sample }

with test_tabs

// The mark yarn's place in the list and the mark's width, if the switch is on.
fn shown(tab: BrowserTab) -> (Text, Text)? {
  is_on = tab.is_checked("Selvedge mark")
  expect tab.is_visible("Mark yarn") == is_on and tab.is_visible("Mark width ends") == is_on
  if is_on { (tab.value("Mark yarn"), tab.value("Mark width ends")) } else { none }
}

// Each yarn's name, ends and warp weight.
fn warps(tab: BrowserTab) -> List<Text> {
  yarn_rows(tab, ".report").map(row => {
    cells = row.split('|').list()
    "{cells[0]}|{cells[2]}|{cells[3]}"
  })
}

test "a mark's ends are weighed under their own yarn, and one Undo turns it off" {
  tab = open_flannel()
  tab.click("Selvedge mark")
  expect shown(tab) == ("0", "2") and figures(tab)[2] == "3 455 ends"
  expect tab.texts(css(".fit .load b")) == ["856", "856", "856", "855", "16", "16", "3 455 ends"]
  expect warps(tab)[..3]
    == ["Antracite|3 235|44 kg 519 g", "Perla|96|1 kg 322 g", "Celeste|124|1 kg 707 g"]

  tab.click("Undo")
  expect shown(tab) is none and warps(tab)[2].starts_with("Celeste|126|")
}

test "turning the mark off forgets its fields" {
  tab = open_ribbon()
  add_mark(tab, "White", 3)
  expect shown(tab) == ("2", "3")
  tab.click("Selvedge mark")
  expect shown(tab) is none
  tab.type("Selvedge yarn", "Red")
  tab.click("Selvedge mark")
  expect shown(tab) == ("1", "2")
}

test "a mark is kept by a reload, brought back by Undo, and off in every sample" {
  tab = open_tab("/")
  add_mark(tab, "Robbia", 20)
  tab.reload()
  expect shown(tab) == ("2", "20")
  choose_sample(tab, each(Sample.all).order().name)
  expect shown(tab) is none
  tab.click("Undo")
  expect shown(tab) == ("2", "20")
}

test "two tabs can each change a field of the mark" {
  first = open_ribbon()
  first.click("Selvedge mark")
  second = open_tab("/")
  first.type("Mark width ends", "1")
  second.type("Mark yarn", "Blue")
  first.press("enter")
  expect shown(first) == ("1", "1") and shown(second) == ("1", "1")
}

test "a mark's yarn is in use, and stays the mark's when another is removed" {
  tab = open_flannel()
  add_robbia_mark(tab)
  expected: List<Text> = [
    "Celeste|123|1 kg 693 g",
    "Robbia|3|0 kg 083 g",
    "All yarns|3 455|47 kg 589 g",
  ]
  expect warps(tab)[2..] == expected and tab.is_disabled("Remove Robbia")
  tab.click("Remove Ocra")
  expect shown(tab) == ("3", "3") and warps(tab)[2..] == expected
  tab.click("Selvedge mark")
  expect tab.is_enabled("Remove Robbia")
}

test "a mark width that's out of range or not whole is marked, and not used" {
  tab = open_flannel()
  add_robbia_mark(tab)
  for text in ["0", "21", "1.5", ""] {
    enter(tab, "Mark width ends", text)
    wait(100ms)
    expect tab.count(css("#order input:invalid")) == 1 and warps(tab)[3] == "Robbia|3|0 kg 083 g"
    expect verdict(tab) == [
      "The figures leave out the entry that's marked in red.",
      "The mark's width can be a whole number from 1 to 20 ends.",
    ]
  }

  tab.click("Selvedge mark")
  wait(100ms)
  expect tab.has_text(css(".verdict"), "It fits")
}

test "a mark leaves the borders as they are without it" {
  tab = open_flannel()
  add_robbia_mark(tab)
  tab.click("Plain borders")
  said = tab.texts(css(".edges .said"))
  expect said[0] == "47 whole repeats of 72 ends."
  expect said[2] == "Antracite, 2 ends (0.09 cm) on the left and 37 ends (1.63 cm) on the right."
  expect warps(tab)[..4].map(row => row.cut_last('|').0)
    == ["Antracite|3 235", "Perla|94", "Celeste|123", "Robbia|3"]

  tab.click("Issue ticket")
  expect tab.texts(css(".notes p"))[1].ends_with("start at end 3 of the threading.")
}

test "a mark is weighed against the beam, for the offered widths too" {
  tab = open_flannel()
  enter(tab, "Finished length m", "600")
  expect warps(tab)[3] == "All yarns|3 455|118 kg 218 g" and tab.is_enabled("Issue ticket")
  expect offered(tab) == ["140.8 cm", "143.97 cm", "147.14 cm", "150.3 cm", "153.47 cm"]

  add_yarn(tab, "Robbia")
  enter(tab, "Count of Robbia", "2")
  add_mark(tab, "Robbia", 12)
  expect warps(tab)[3] == "Robbia|12|4 kg 106 g" and tab.is_disabled("Issue ticket")
  expect tab.texts(css(".verdict p > span"))
    == ["The warp weighs 121 kg 913 g, but the beam takes 120 kg."]
  expect offered(tab) == ["134.46 cm", "137.63 cm", "140.8 cm", "143.97 cm", "147.14 cm"]
}
