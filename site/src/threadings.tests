// What the page makes of a threading that doesn't go with its structure.
import test_tabs { BrowserTab, css, open_tab }
import ./helpers { enter, fixed_book, offered, open_book, open_ribbon, problems, verdict }
import ./rules/drafts { Draft, is_suited, is_woven }
import ./rules/examples { ribbon, snug_loom }
import ./rules/loom { Loom }
import ./rules/order { Order }

with test_tabs

// The blazer stripe, at a width that has 2592 ends between its selvedges.
fn open_blazer(structure: Str, threading: Str) -> BrowserTab {
  tab = open_tab("/")
  enter(tab, "Finished width cm", "150.42")
  tab.type("Structure", structure)
  enter(tab, "Threading", threading)
  tab
}

fn ticket_warnings(tab: BrowserTab) -> List<Text> { tab.texts(css(".ticket .threading-warning")) }

test "a threading that weaves no cloth gets no ticket and no widths, and is blamed" {
  (structure, threading, why) = each(
    ("Plain weave", "1 3 5 7", "Pick 1 lifts all of the threading's ends."),
    ("Five-end satin", "1 2 3 4", "Pick 3 lifts all of the threading's ends."),
    ("Chevron", "3 4 7 8", "Pick 1 lifts none of the threading's ends."),
  )

  tab = open_blazer(structure, threading)
  if each(false, true) { tab.reload() }
  expect tab.is_disabled("Issue ticket") and tab.count(css(".offer")) == 0
  expect verdict(tab) == ["This threading weaves no cloth.", why]
  expect problems(tab) == [why]
  expect tab.texts(css(".no-offers")) == ["No width will do, since the threading weaves no cloth."]
  expect tab.texts(css(".loom-choice option"))[0] == "Rapier loom, 190 cm"
  expect tab.value("Threading") == threading and tab.count(css(".saved-warning")) == 0
}

test "it's blamed ahead of the loom, since no other loom would help" {
  tab = open_blazer("Plain weave", "1 3 5 23")
  expect verdict(tab)[0] == "This threading weaves no cloth."
  expect tab.texts(css(".no-offers")) == ["No width will do, since the threading weaves no cloth."]
}

test "an old ticket that weaves no cloth is kept with a warning, and can't be issued again" {
  tab = open_book(fixed_book)
  expect tab.count(css(".saved-warning")) == 0
  tab.click("Tickets (10)")
  tab.click(css(".stub", showing: "No. 0007"))
  expect ticket_warnings(tab) == [
    "This threading weaves no cloth. Pick 5 lifts all of the threading's ends.",
    "The threading doesn't suit the structure. As it repeats, its ends don't lift as 1 2 3 4 5 do.",
  ]
  tab.click("Copy to the form")
  expect tab.value("Threading") == "1 3 5 2 7" and tab.is_disabled("Issue ticket")
}

const unsuited_verdict = "It fits, but the threading doesn't suit the structure."

test "a threading that spoils its structure is warned of, and still gets widths and a ticket" {
  warning =
    "The threading doesn't suit the structure. As it repeats, its ends don't lift as 1 2 3 4 do."

  tab = open_blazer("2/2 twill", "1 2 3 4 5 6")
  expect verdict(tab) == [unsuited_verdict, "Check the threading, or issue it as it is."]
  expect tab.name_of(css(".verdict .tone-icon")) == "Warning"
  expect tab.texts(css(".fit .tone-doubtful .said")) == [warning]
  expect offered(tab) == ["133.86 cm", "142.14 cm", "150.42 cm", "158.7 cm", "166.98 cm"]

  tab.click("Issue ticket")
  tab.set_printing(true)
  expect ticket_warnings(tab) == [warning]
  expect tab.texts(css(".ticket .loads li:not(.total) b"))
    == ["432", "432", "432", "432", "432", "432", "12", "12"]
}

test "the verdict warns of it ahead of a cut repeat, and the report even if it doesn't fit" {
  tab = open_blazer("2/2 twill", "1 2 3 4 5 6")
  enter(tab, "Finished width cm", "150")
  expect verdict(tab) == [
    unsuited_verdict,
    "Also, the stripes and the weave break at the edge. Check the threading, or issue it as it is.",
  ]

  enter(tab, "Finished width cm", each("1", "300"))
  expect tab.is_disabled("Issue ticket") and tab.name_of(css(".verdict .tone-icon")) == "Problem"
  expect tab.count(css(".fit .finding.tone-doubtful")) == 1
}

test "each kind of structure warns of a threading that doesn't suit it" {
  (structure, threading, why) = each(
    ("Plain weave", "1 3 2 4", "its ends don't lift as 1 2 3 4 do."),
    ("Five-end satin", "1 3 5 2 4", "its ends don't lift as 1 2 3 4 5 do."),
    ("Chevron", "1 2 3 4 8 7 6", "two neighboring ends lift alike."),
    ("Diamond", "1 2 3 4 3 2 1", "two neighboring ends lift alike."),
  )

  tab = open_blazer(structure, threading)
  expect verdict(tab)[0] == unsuited_verdict
  tab.click("Issue ticket")
  expect ticket_warnings(tab) == ["The threading doesn't suit the structure. As it repeats, {why}"]
}

test "a threading that suits its structure isn't warned of" {
  (structure, threading) = each(
    ("2/2 twill", "1 2 3 4 5 6 7 8"),
    ("2/2 twill", "2 1 4 3"),
    ("Plain weave", "1 2 3 4 5 6"),
    ("Hopsack", "1 3 4 2"),
    ("Herringbone", "1 2 3 4 2 1 4 3"),
  )

  tab = open_blazer(structure, threading)
  expect verdict(tab)[0] == "It fits, and it balances." and tab.count(css(".tone-doubtful")) == 0
  tab.click("Issue ticket")
  expect tab.is_visible("No. 0001") and ticket_warnings(tab).is_empty()
}

test "any threading is warned of everywhere if it doesn't suit, and nowhere if it does" (
  draft: Draft,
) {
  set_time_limit(120s)
  (weave, threading) = (draft.weave, draft.threading())
  tab = open_ribbon(order: Order { ..ribbon(), weave, threading }, loom: Loom {
    ..snug_loom(),
    reed_width: 600,
    heddles: List.filled(26, 900),
    beam_kg: 100,
  })

  warnings = Int(not is_suited(weave, threading))
  expect tab.count(css(".report .finding"), showing: "doesn't suit") == warnings
  expect tab.is_enabled("Issue ticket") == is_woven(weave, threading)
  if not is_woven(weave, threading) { return }

  // At a width that balances, only the threading can keep the verdict from being good.
  tab.click(css(".offer:first-child"))
  expect tab.count(css(".verdict"), showing: "doesn't suit") == warnings
  expect tab.name_of(css(".verdict .tone-icon")) == if warnings == 0 { "Fine" } else { "Warning" }
  tab.click("Issue ticket")
  expect tab.is_visible("No. 0001") and ticket_warnings(tab).size == warnings
}
