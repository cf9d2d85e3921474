import test_tabs { BrowserTab, css, open_tab }
import ../helpers {
  add_borders, add_mark, add_robbia_mark, choose_sample, enter, is_blue, open_flannel, open_ribbon,
  stamp, verdict, yarn_rows,
}
import ../rules/examples { snug_loom }
import ../rules/loom { Loom }

with test_tabs

test "a ticket has the order's measures, yarn, winding and frames" {
  tab = open_ribbon()
  tab.click("Issue ticket")
  expect stamp(tab) == "No. 0001" and tab.texts(css(".ticket h2")) == ["Ribbon"]
  expect tab.texts(css(".particulars dd")) == [
    "10 cm × 90 m",
    "12.5 cm × 100 m",
    "25 ends × 102 m",
    "2 ends, 3 picks",
    "20% in width, 10% in length",
    "2/2 twill",
  ]
  expect yarn_rows(tab, ".ticket")[1] == "Blue|Nm 7|7|0 kg 102 g|0 kg 536 g|0 kg 638 g"
  expect tab.texts(css(".winding dt"))
    == ["Left selvedge", "Repeat × 3", "Part repeat", "Right selvedge"]
  expect tab.texts(css(".bundle")) == ["3 White", "3 Red", "2 Blue", "3 Red", "1 Blue", "3 White"]
  expect is_blue(tab, ".winding dd:nth-of-type(2) .bundle:last-child .swatch")
  expect tab.texts(css(".ticket .load b")) == ["5", "5", "5", "4", "4", "2", "25 ends"]
  expect tab.texts(css(".notes p"))[2]
    .ends_with("It breaks after 1 of the 2 ends of stripe 2 (Blue).")
}

test "a ticket has the width that will be woven, and the threading that was typed" {
  tab = open_tab("/")
  enter(tab, "Threading", "4 3 2 1")
  tab.click("Issue ticket")
  expect tab.texts(css(".particulars dd"))[0] == "149.96 cm × 120 m"
  expect tab.texts(css(".notes p"))[0] == "Threading: 4 3 2 1"
}

test "the verdict says whether the order fits and balances" {
  tab = open_tab("/")
  expect verdict(tab)[0] == "It fits, but the stripes and the weave break at the edge."
  enter(tab, "Finished width cm", "149.5")
  expect verdict(tab)[0] == "It fits, but the stripes break at the edge."
  enter(tab, "Finished width cm", "150.42")
  expect verdict(tab)[0] == "It fits, and it balances."
  enter(tab, "Threading", "1 2 3 4 6")
  expect verdict(tab)[0] == "It fits, but the weave breaks at the edge."
  enter(tab, "Finished width cm", "184")
  expect verdict(tab)[0] == "This can't be woven on this loom." and tab.is_disabled("Issue ticket")
  expect tab.texts(css(".verdict p"))[0].ends_with("but the reed takes 190 cm.")
}

test "Enter in a field doesn't issue a ticket" {
  tab = open_tab("/")
  enter(tab, "Finished length m", "60")
  expect stamp(tab) == ""
}

test "a value that's typed just before the ticket is issued is on it" {
  tab = open_ribbon()
  tab.type("Finished length m", "45")
  tab.click("Issue ticket")
  expect tab.texts(css(".particulars dd"))[0] == "10 cm × 45 m"
}

test "there's no ticket while a field holds something that can't be used" {
  tab = open_ribbon()
  (label, text) = each(("Finished length m", "4x"), ("Ends in stripe 1", ""), ("Threading", "1 0"))
  tab.type(label, text)
  tab.click("Issue ticket")
  expect stamp(tab) == "" and tab.value(label) == text
}

test "issuing twice gives the same ticket, and a changed order gets the next" {
  tab = open_ribbon()
  tab.click("Issue ticket")
  tab.click("Close")
  tab.click("Issue ticket")
  expect stamp(tab) == "No. 0001" and tab.is_visible("This order already got ticket 1 today.")
  tab.press("escape")
  enter(tab, "Name of the cloth", "")
  tab.click("Issue ticket")
  expect stamp(tab) == "No. 0002" and tab.texts(css(".ticket h2")) == ["Unnamed cloth"]
}

test "two tabs don't give out the same number" {
  first = open_ribbon()
  second = open_tab("/")
  first.click("Issue ticket")
  enter(second, "Name of the cloth", "Braid")
  second.click("Issue ticket")
  expect stamp(first) == "No. 0001" and stamp(second) == "No. 0002"
  expect first.texts(css(".ticket h2")) == ["Ribbon"]
}

test "two yarns whose names only look alike are told apart on a ticket" {
  (first, second, bundles) = each(
    ("Blu  notte", "Blu notte", "3 Blu notte (yarn 1), 2 Blu notte (yarn 2)"),
    ("Yarn 2", "", "3 Yarn 2 (yarn 1), 2 Yarn 2"),
  )

  tab = open_ribbon()
  enter(tab, "Name of yarn 1", first)
  enter(tab, "Name of yarn 2", second)
  tab.click("Issue ticket")
  expect tab.texts(css(".bundle"))[1..3].join(", ") == bundles
}

test "a ticket winds the borders in their places, and says where the threading starts" {
  tab = open_flannel()
  tab.click("Plain borders")
  tab.click("Issue ticket")
  expect tab.texts(css(".winding dt"))
    == ["Left selvedge", "Left border", "Repeat × 47", "Right border", "Right selvedge"]
  expect tab.texts(css(".bundle")).join(", ")
    == "16 Celeste, 2 Antracite, 34 Antracite, 2 Perla, 34 Antracite, 2 Celeste, 37 Antracite, 16 Celeste"
  expect tab.texts(css(".notes p")) == [
    "Threading: 1 2 3 4",
    "Start: After the left selvedge, start at end 3 of the threading.",
    "Weave: 855 whole repeats of 4 ends, with 2 ends over at the left edge and 1 end at the right. "
      + "It doesn't break.",
    "Stripes: 47 whole repeats of 72 ends.",
  ]
  expect tab.texts(css(".ticket .borders"))
    == ["Borders: Antracite, 2 ends (0.09 cm) on the left and 37 ends (1.63 cm) on the right."]
}

test "an empty border isn't wound" {
  tab = open_ribbon(loom: Loom { ..snug_loom(), heddles: List.filled(6, 9) })
  tab.click("Plain borders")
  tab.click("Issue ticket")
  expect tab.texts(css(".winding dt"))
    == ["Left selvedge", "Repeat × 3", "Right border", "Right selvedge"]
  expect tab.texts(css(".notes p"))[1].ends_with("start at end 1 of the threading.")
}

test "tickets with borders and without keep their own, and bring them back to the form" {
  tab = open_tab("/")
  tab.click("Issue ticket")
  plain_notes = tab.texts(css(".notes p"))
  tab.click("Close")
  add_borders(tab, "Robbia", 100)
  tab.click("Issue ticket")
  expect stamp(tab) == "No. 0002"
  tab.click("Close")
  choose_sample(tab, "Casentino blanket")
  tab.reload()

  tab.click("Tickets (2)")
  tab.click(css("li:first-child .stub"))
  expect tab.texts(css(".winding dd:is(:nth-of-type(2), :nth-of-type(4))"))
    == ["140 Robbia", "140 Robbia"]
  expect tab.texts(css(".notes p"))[1].ends_with("start at end 5 of the threading.")
  tab.click("Copy to the form")
  expect tab.is_checked("Plain borders")
  expect tab.value("Border yarn") == "2" and tab.value("Least border ends") == "100"

  tab.click("Tickets (2)")
  tab.click(css("li:last-child .stub"))
  expect tab.texts(css(".winding dt"))
    == ["Left selvedge", "Part repeat", "Repeat × 17", "Part repeat", "Right selvedge"]
  expect tab.texts(css(".notes p")) == plain_notes and tab.count(css(".ticket .borders")) == 0
  tab.click("Copy to the form")
  expect not tab.is_checked("Plain borders")
}

// The first and the last line of the open ticket's winding.
fn selvedges(tab: BrowserTab) -> (Text, Text) {
  (
    tab.texts(css(".winding dd:first-of-type .bundle")).join(", "),
    tab.texts(css(".winding dd:last-of-type .bundle")).join(", "),
  )
}

test "a ticket winds the mark in its place" {
  tab = open_flannel()
  tab.click("Selvedge mark")
  tab.click("Issue ticket")
  expect selvedges(tab) == ("7 Celeste, 2 Antracite, 7 Celeste", "16 Celeste")
}

test "for symmetrical stripes, it winds the right selvedge as the left one's mirror image" {
  tab = open_tab("/")
  add_mark(tab, "Robbia", 3)
  tab.click("Issue ticket")
  expect selvedges(tab) == ("5 Ecru, 3 Robbia, 4 Ecru", "4 Ecru, 3 Robbia, 5 Ecru")
}

// The ends of Barolo and of Ecru on the scarf's ticket.
fn scarf_ends(tab: BrowserTab) -> (Text, Text) {
  ends = yarn_rows(tab, ".ticket").map(row => Text(row.split('|').list()[2]))
  (ends[0], ends[4])
}

test "a mark that's wider than the selvedge fills it, and doesn't stop a ticket" {
  tab = open_tab("/")
  choose_sample(tab, "Chianti scarf")
  add_mark(tab, "Ecru", 6)
  expect tab.texts(css(".edges .said"))[2]
    == "Ecru, 4 ends in the left selvedge. There's room for 4 of its 6 ends."
  tab.click("Issue ticket")
  expect selvedges(tab) == ("4 Ecru", "4 Barolo") and scarf_ends(tab) == ("172", "46")
  tab.click("Close")

  enter(tab, "Each selvedge ends", "10")
  tab.click("Issue ticket")
  expect selvedges(tab) == ("2 Barolo, 6 Ecru, 2 Barolo", "10 Barolo")
  expect scarf_ends(tab) == ("182", "45")
  tab.click("Close")

  enter(tab, "Each selvedge ends", "0")
  tab.click("Issue ticket")
  expect tab.texts(css(".winding dt")) == ["Repeat × 6", "Part repeat"]
  expect scarf_ends(tab).1 == "42"
}

test "tickets with a mark and without keep their own, and bring it back to the form" {
  set_time_limit(120s)
  tab = open_flannel()
  tab.click("Issue ticket")
  tab.click("Close")
  add_robbia_mark(tab)
  tab.click("Issue ticket")
  expect stamp(tab) == "No. 0002"
  tab.click("Close")
  choose_sample(tab, "Chianti scarf")
  tab.reload()

  tab.click("Tickets (2)")
  tab.click(css("li:first-child .stub"))
  expect selvedges(tab) == ("7 Celeste, 3 Robbia, 6 Celeste", "16 Celeste")
  tab.click("Copy to the form")
  expect tab.is_checked("Selvedge mark")
  expect tab.value("Mark yarn") == "4" and tab.value("Mark width ends") == "3"

  tab.click("Tickets (2)")
  tab.click(css("li:last-child .stub"))
  expect stamp(tab) == "No. 0001" and selvedges(tab) == ("16 Celeste", "16 Celeste")
  tab.click("Copy to the form")
  expect not tab.is_checked("Selvedge mark")
}
