import test_tabs { BrowserTab, css, open_tab }
import ../helpers { enter, figures, open_ribbon }

with test_tabs

fn offered(tab: BrowserTab) -> List<Text> { tab.texts(css(".offer .figure")) }

// Each is (repeats × 144 + 24) ÷ 16 × 0.92.
test "the nearest balanced widths are offered, and choosing one mends the edges" {
  tab = open_tab("/")
  expect offered(tab) == ["133.86 cm", "142.14 cm", "150.42 cm", "158.7 cm", "166.98 cm"]
  expect tab.texts(css(".offer .change"))[1..3] == ["7.86 cm narrower", "0.42 cm wider"]
  expect tab.texts(css(".offer .hint"))[2] == "18 repeats, 2 616 ends"
  expect tab.count(css(".offer[aria-pressed=true], .advice")) == 0

  tab.click(css(".offer:nth-child(3)"))
  expect tab.value("Finished width cm") == "150.42"
  expect figures(tab)[..3] == ["150.42 cm", "163.5 cm", "2 616 ends"]
  expect tab.texts(css(".offer[aria-pressed=true] .change")) == ["Your width"]
  expect tab.count(css(".edges .tone-cut")) == 0
}

test "nothing wider than the reed is offered" {
  tab = open_tab("/")
  enter(tab, "Finished width cm", "300")

  // 21 repeats would be 190.5 cm in a 190 cm reed.
  expect tab.texts(css(".offer .hint")).last() == "20 repeats, 2 904 ends"
}

test "nothing that overloads a frame is offered" {
  tab = open_tab("/")
  enter(tab, "Threading", "1 3")

  // 13 repeats would put 936 ends on 900 heddles.
  expect tab.texts(css(".offer .hint")).last() == "12 repeats, 1 752 ends"
}

test "the page says why there's no width, and what would help" {
  tab = open_ribbon()
  expect tab.texts(css(".no-offers"))
    == ["None fits this loom. A balanced cloth has at least 26 ends."]
  expect tab.texts(css(".advice")) == [
    "The stripes and the weave finish together only every 20 ends. "
      + "With a stripe repeat of 4 or 8 ends, every whole repeat would balance.",
  ]
  tab.type("Structure", "Five-end satin")
  expect tab.is_visible("No width will do, since this loom has too few frames.")
}
