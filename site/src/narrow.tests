// What the page makes of a cloth that has too few ends between its selvedges.
import test_tabs { BrowserTab, css, open_tab, role }
import ./helpers {
  choose_sample, enter, fixed_book, offered, open_book, open_flannel, problems, verdict,
}

with test_tabs

// A rose scarf with a Barolo band at each side, whose one repeat fills its 45 cm.
fn open_banded_scarf() -> BrowserTab {
  tab = open_tab("/")
  choose_sample(tab, "Chianti scarf")
  tab.click("Symmetrical")
  for number in [6, 5, 4] { tab.click("Remove stripe {number}") }
  for i, ends in [40, 10, 392] { enter(tab, "Ends in stripe {i + 1}", "{ends}") }
  tab
}

test "a symmetrical cloth with no room for one repeat is refused, and is offered widths" {
  tab = open_banded_scarf()
  expect verdict(tab)[0] == "It fits, and it balances." and tab.is_enabled("Issue ticket")

  enter(tab, "Finished width cm", "44.9")
  why = "One repeat takes 492 ends, but there's room for 491."
  expect tab.is_disabled("Issue ticket")
  expect verdict(tab) == ["This cloth is too narrow for one repeat.", why]
  expect problems(tab) == [why] and offered(tab) == ["45 cm"]
  expect tab.count(css(".edges button")) == 0
  expect tab.texts(css(".loom-choice option"))[3] == "Sample loom, 60 cm"
}

test "stripes that aren't symmetrical can still be issued with less than a repeat" {
  tab = open_banded_scarf()
  tab.click("Symmetrical")
  enter(tab, "Finished width cm", "30")
  tab.click("Issue ticket")
  expect tab.texts(css(".winding dt")) == ["Left selvedge", "Part repeat", "Right selvedge"]
}

test "an old ticket for such a cloth is kept, and can't be issued again" {
  tab = open_book(fixed_book)
  tab.click("Tickets (10)")
  tab.click(css(".stub", showing: "No. 0008"))
  expect tab.count(css(".alert")) == 0
  tab.click("Copy to the form")
  expect tab.is_disabled("Issue ticket")
  expect verdict(tab)[0] == "This cloth is too narrow for one repeat."
}

// Only the last two ends of this threading stay down when the rest lift.
fn open_plain_flannel(width: Str) -> BrowserTab {
  tab = open_flannel()
  tab.type("Structure", "Plain weave")
  enter(tab, "Threading", "1 3 1 3 1 3 1 3 1 3 1 3 1 3 2 4")
  enter(tab, "Finished width cm", width)
  tab
}

test "a warp whose few ends all lift together is refused, and is offered widths" {
  tab = open_plain_flannel("2")
  why = "Pick 1 lifts all of the ends between the selvedges."
  expect tab.is_disabled("Issue ticket")
  expect verdict(tab) == ["This threading weaves no cloth at this width.", why]
  expect problems(tab) == [why]
  expect offered(tab) == ["7.74 cm", "14.08 cm", "20.42 cm", "26.75 cm", "33.09 cm"]
}

test "with one end that lifts apart from them, it's only warned of" {
  tab = open_plain_flannel("2.05")
  expect verdict(tab)[0] == "It fits, but the threading doesn't suit the structure."
  tab.click("Issue ticket")
  expect tab.texts(css(".ticket .alert")) == [
    "The threading doesn't suit the structure. As it repeats, its ends don't lift as 1 2 3 4 do.",
  ]
}

test "one that's too narrow as well says that" {
  (width, switch, headline) = each(
    ("1", "Selvedge mark", "This cloth is too narrow."),
    ("2", "Symmetrical", "This cloth is too narrow for one repeat."),
    ("2", "Plain borders", "This cloth is too narrow for one repeat and its borders."),
  )

  tab = open_plain_flannel(width)
  tab.click(switch)
  expect verdict(tab)[0] == headline and tab.count(css(".fit .finding.tone-bad")) == 1
}

test "an old ticket for such a warp is kept with a warning, and can't be issued again" {
  tab = open_plain_flannel("2.05")
  tab.click("Issue ticket")
  saved = tab.stored(:unsent, "ticket-book") else ""
  tab.store(:unsent, "ticket-book", saved.replace(`"width":2.05`, `"width":2.00`))
  expect tab.texts(css(".ticket .alert"))[0]
    == "This threading weaves no cloth at this width. "
      + "Pick 1 lifts all of the ends between the selvedges."
  tab.click("Copy to the form")
  expect tab.is_disabled("Issue ticket") and tab.count(css(".saved-warning")) == 0
}
