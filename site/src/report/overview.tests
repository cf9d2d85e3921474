import test_tabs { BrowserTab, css }
import ../helpers { add_borders, add_mark, enter, open_ribbon, style }
import ../rules/examples { snug_loom }
import ../rules/loom { Loom }

with test_tabs

fn band_starts(tab: BrowserTab, color: Str) -> List<Text> {
  path = tab.attribute(css(".bands[fill='{color}ff']"), "d") else ""
  path.split('M').list()[1..].map(band => band.cut(' ').0)
}

test "each stripe is drawn in its yarn's color, from the end where it starts" {
  tab = open_ribbon()
  expect band_starts(tab, "#ffffff") == ["0", "22"]
  expect band_starts(tab, "#ff0000") == ["3", "8", "13", "18"]
  expect band_starts(tab, "#0000ff") == ["6", "11", "16", "21"]
}

test "the borders are drawn inside the selvedges" {
  tab = open_ribbon()
  add_borders(tab, "Blue", 3)
  expect band_starts(tab, "#0000ff") == ["3", "11", "16"]
  expect band_starts(tab, "#ff0000") == ["8", "13"] and band_starts(tab, "#ffffff") == ["0", "22"]
}

test "the mark is drawn in the left selvedge" {
  tab = open_ribbon()
  add_mark(tab, "Blue", 1)
  expect band_starts(tab, "#0000ff") == ["1", "6", "11", "16", "21"]
  expect band_starts(tab, "#ffffff") == ["0", "2", "22"]
}

fn mark_lines(tab: BrowserTab) -> List<Text> {
  List.filled_by(tab.count(css(".mark-line")), side => {
    line = css(":nth-child({side + 1} of .mark-line)")
    "{tab.attribute(line, "stroke") else ""} {(tab.attribute(line, "d") else "").cut(' ').0}"
  })
}

test "each mark also has a line, so that a fine one can be seen in a wide cloth" {
  tab = open_ribbon()
  expect mark_lines(tab).is_empty()
  add_mark(tab, "Blue", 1)
  expect mark_lines(tab) == ["#0000ffff M1"]
  tab.click("Symmetrical")
  expect mark_lines(tab) == ["#0000ffff M1", "#0000ffff M22"]
  enter(tab, "Each selvedge ends", "0")
  expect mark_lines(tab).is_empty()
}

test "the reed, the warp and the finished cloth are to one scale" {
  tab = open_ribbon(loom: Loom { ..snug_loom(), reed_width: 25 })
  expect tab.texts(css(".dimension")) == ["Snug, 25 cm reed", "10 cm finished"]
  expect style(tab, ".warp").contains(" 50%") and style(tab, ".finished-width").contains(" 40%")
  expect tab.count(css(".too-wide")) == 0

  enter(tab, "Finished width cm", "80")
  expect style(tab, ".warp").contains(" 100%") and style(tab, ".reed").contains(" 25%")
  expect tab.count(css(".too-wide")) == 1
}

test "the cloth draws in by its shrinkage in width" {
  tab = open_ribbon()

  // 20% of 25 ends is 2.5 on each side.
  expect (tab.attribute(css(".overview .weft"), "d") else "").contains(" 2.5 85V100H22.5V85")
}
