import test_tabs { css, open_tab }
import ./helpers { enter, figures }

with test_tabs

// 150 cm ÷ 0.92 × 16 is 2,609 ends, and symmetry leaves one out. 120 m ÷ 0.9 is 133.34 m.
const first_figures: List<Text> = ["149.96 cm", "163 cm", "2,608 ends", "135.84 m"]

test "the page opens on a worked order" {
  tab = open_tab("/")
  expect figures(tab) == first_figures
  expect tab.texts(css(".workings .hint")) == [
    "150 cm ordered",
    "before it shrinks 8%",
    "2,584 + 2 × 12 selvedge",
    "with 2.5 m of loom waste",
  ]
}

test "the figures follow the form, and are still there after a reload" {
  tab = open_tab("/")
  enter(tab, "Finished width cm", "140")
  enter(tab, "Shrinkage in width %", "12.5")
  enter(tab, "Warp density ends/cm", "18")
  enter(tab, "Finished length m", "76")
  enter(tab, "Shrinkage in length %", "5")
  expect figures(tab) == ["140 cm", "160 cm", "2,880 ends", "82.5 m"]
  tab.reload()
  expect figures(tab) == ["140 cm", "160 cm", "2,880 ends", "82.5 m"]
}

test "a width that can't be read leaves the order as it was" {
  tab = open_tab("/")
  enter(tab, "Finished width cm", each("", "wide", "0", "601", "-150", "150.123"))
  expect figures(tab) == first_figures
}
