import test_tabs { BrowserTab, css }
import ../helpers { enter, is_blue, open_ribbon, problems, yarn_rows }
import ../rules/examples { snug_loom }
import ../rules/loom { Loom }

with test_tabs

test "the ends by frame and by color come to the same total" {
  tab = open_ribbon(loom: Loom { ..snug_loom(), heddles: [10, 9, 8, 7, 6, 5, 4] })
  expect tab.texts(css(".loads .load"))
    == ["5 of 10", "5 of 9", "5 of 8", "4 of 7", "4 of 6", "2 of 5", "25 ends"]
  expect tab.texts(css(".loads .frame"))[3..] == ["Frame 4", "Frame 5 selvedge", "Frame 6 selvedge"]
  expect (tab.attribute(css(".loads li:first-child .fill"), "style") else "").contains(" 50%")
  expect yarn_rows(tab, ".report") == [
    "Red|Nm 10|12|0 kg 123 g|–|0 kg 123 g",
    "Blue|Nm 7|7|0 kg 102 g|0 kg 536 g|0 kg 638 g",
    "White|Nm 20|6|0 kg 031 g|–|0 kg 031 g",
    "All yarns||25|0 kg 256 g|0 kg 536 g|0 kg 792 g",
  ]
  expect is_blue(tab, ".yarn-table tr:nth-child(2) .swatch")
}

test "a yarn that's only in the weft is listed, and one that's unused isn't" {
  tab = open_ribbon()
  tab.type("Yarn of stripe 2", "Red")
  tab.type("Selvedge yarn", "Red")
  enter(tab, "Weft density picks/cm", "7")
  enter(tab, "Count of Red", "5")
  expect yarn_rows(tab, ".report") == [
    "Red|Nm 5|25|0 kg 510 g|–|0 kg 510 g",
    "Blue|Nm 7|0|–|1 kg 250 g|1 kg 250 g",
    "All yarns||25|0 kg 510 g|1 kg 250 g|1 kg 760 g",
  ]
}

test "an order that just fits passes each check" {
  tab = open_ribbon()
  expect problems(tab).is_empty() and tab.count(css(".loads .over")) == 0
  expect tab.texts(css(".fit .said")) == [
    "The warp is 12.5 cm wide, and the reed takes 12.5 cm.",
    "The cloth needs 6 frames, and the loom has 6.",
    "Every frame has a heddle for each of its ends.",
    "The warp weighs 0 kg 256 g, and the beam takes 0.3 kg.",
  ]
}

test "each limit that's passed is explained" {
  tab = open_ribbon()
  enter(tab, "Finished width cm", "10.4")
  enter(tab, "Finished length m", "180")
  expect problems(tab) == [
    "The warp is 13 cm wide, but the reed takes 12.5 cm.",
    "Frame 4 has 5 ends and 4 heddles.",
    "The warp weighs 0 kg 535 g, but the beam takes 0.3 kg.",
  ]
  expect tab.texts(css(".loads .over .frame")) == ["Frame 4"]
}

test "too few frames, and no room for stripes, are explained too" {
  tab = open_ribbon()
  tab.type("Structure", "Five-end satin")
  expect problems(tab).has("The cloth needs 7 frames, but the loom has 6.")
  enter(tab, "Finished width cm", "2")
  expect problems(tab).has("The selvedges fill the whole width, and leave no room for stripes.")
}
