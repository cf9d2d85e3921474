import test_tabs { BrowserTab, css, open_tab }
import ../helpers { add_borders, enter, figures, offered, open_ribbon, verdict, yarn_rows }

with test_tabs

// Each is (repeats × 144 + 24) ÷ 16 × 0.92.
test "the nearest balanced widths are offered, and choosing one mends the edges" {
  tab = open_tab("/")
  expect offered(tab) == ["133.86 cm", "142.14 cm", "150.42 cm", "158.7 cm", "166.98 cm"]
  expect tab.texts(css(".offer .change"))[1..3] == ["7.86 cm narrower", "0.42 cm wider"]
  expect tab.texts(css(".offer .hint"))[2] == "18 repeats, 2 616 ends"
  expect tab.count(css(".offer[aria-pressed=true], .advice")) == 0

  tab.click(css(".offer:nth-child(3)"))
  expect tab.value("Finished width cm") == "150.42"
  expect figures(tab)[..3] == ["150.42 cm", "163.5 cm", "2 616 ends"]
  expect tab.texts(css(".offer[aria-pressed=true] .change")) == ["Your width"]
  expect tab.count(css(".edges .tone-cut")) == 0
}

test "nothing wider than the reed is offered" {
  tab = open_tab("/")
  enter(tab, "Finished width cm", "300")

  // 21 repeats would be 190.5 cm in a 190 cm reed.
  expect tab.texts(css(".offer .hint")).last() == "20 repeats, 2 904 ends"
}

test "nothing that overloads a frame is offered" {
  tab = open_tab("/")
  enter(tab, "Threading", "1 3")

  // 13 repeats would put 936 ends on 900 heddles.
  expect tab.texts(css(".offer .hint")).last() == "12 repeats, 1 752 ends"
}

test "the page says why there's no width, and what would help" {
  tab = open_ribbon()
  expect tab.texts(css(".no-offers"))
    == ["None fits this loom. A balanced cloth has at least 26 ends."]
  expect tab.texts(css(".advice")) == [
    "The stripes and the weave finish together only every 20 ends. "
      + "With a stripe repeat of 4 or 8 ends, every whole repeat would balance.",
  ]
  tab.type("Structure", "Five-end satin")
  expect tab.is_visible("No width will do, since this loom has too few frames.")
}

test "with borders, the widths are those at which both are exactly the least" {
  tab = open_tab("/")
  add_borders(tab, "Robbia", 100)
  expect offered(tab) == ["137.08 cm", "145.36 cm", "153.64 cm", "161.92 cm", "170.2 cm"]
  expect tab.texts(css(".widths header .hint"))[0].starts_with("Both borders exactly the least")
  expect stripes_and_borders(tab)
    == (
      "16 whole repeats of 144 ends.",
      "Robbia, 140 ends (8.05 cm) on the left and 140 ends (8.05 cm) on the right.",
    )
  expect yarn_rows(tab, ".report")[2] == "Robbia|Nm 14|856|8 kg 306 g|–|8 kg 306 g"
  expect tab.count(css(".offer[aria-pressed=true]")) == 0

  tab.click(css(".offer:nth-child(3)"))
  expect tab.texts(css(".offer[aria-pressed=true] .hint")) == ["17 repeats, 2 672 ends"]
  expect stripes_and_borders(tab)
    == (
      "17 whole repeats of 144 ends.",
      "Robbia, 100 ends (5.75 cm) on the left and 100 ends (5.75 cm) on the right.",
    )
}

fn stripes_and_borders(tab: BrowserTab) -> (Text, Text) {
  said = tab.texts(css(".edges .said"))
  (said[0], said[2])
}

test "a cloth that's too narrow for a repeat and its borders is offered widths, but no ticket" {
  tab = open_tab("/")
  add_borders(tab, "Blu notte", 1220)
  expect stripes_and_borders(tab).0 == "1 whole repeat of 144 ends."
  expect tab.is_enabled("Issue ticket")

  enter(tab, "Least border ends", "1221")
  expect tab.is_disabled("Issue ticket")
  expect verdict(tab) == [
    "This cloth is too narrow for one repeat and its borders.",
    "One repeat and its borders take 2 586 ends, but there's room for 2 585.",
  ]
  expect yarn_rows(tab, ".report").map(row => row.split('|').list()[2]) == ["2 584", "24", "2 608"]
  expect tab.texts(css(".edges .finding.tone-bad .said"))
    == ["Blu notte, 1 292 ends (74.29 cm) on the left and 1 292 ends (74.29 cm) on the right."]
  expect offered(tab) == ["150.08 cm", "158.36 cm", "166.64 cm"]

  enter(tab, "Least border ends", "2000")
  expect tab.texts(css(".no-offers"))
    == ["None fits this loom. Such a cloth has at least 4 168 ends."]
}
