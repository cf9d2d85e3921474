import test_tabs { BrowserTab, css, open_tab }
import ../helpers { add_borders, enter, figures, open_ribbon, yarn_rows }

with test_tabs

fn said(tab: BrowserTab) -> List<Text> { tab.texts(css(".edges .said")) }

// Where a mark starts, and how many ends it covers.
fn marked(tab: BrowserTab, selector: Str) -> (Text?, Text?) {
  (tab.attribute(css(selector), "x"), tab.attribute(css(selector), "width"))
}

fn path(tab: BrowserTab, selector: Str) -> Text {
  tab.attribute(css(".side-left {selector}"), "d") else ""
}

test "the break in each repeat is named and marked" {
  tab = open_ribbon()
  expect said(tab) == [
    "3 whole repeats of 5 ends, with 4 ends over at the right edge. "
      + "It breaks after 1 of the 2 ends of stripe 2 (Blue).",
    "4 whole repeats of 4 ends, with 3 ends over at the right edge. It breaks after frame 3.",
  ]
  expect marked(tab, ".side-right .cut-stripes") == (some("18"), some("4"))
  expect marked(tab, ".side-right .cut-weave") == (some("19"), some("3"))
  expect tab.count(css(".side-left .cut-stripes, .side-left .cut-weave")) == 0
  expect tab.count(css(".edges .finding.tone-cut")) == 2
}

test "symmetrical stripes break at both edges" {
  tab = open_tab("/")
  expect said(tab) == [
    "17 whole repeats of 144 ends, with 68 ends over at each edge. "
      + "It breaks just after stripe 5 (Ocra).",
    "161 whole repeats of 16 ends, with 8 ends over at the right edge. It breaks after frame 4.",
    "The colors read the same from both edges. One end is left out to keep it so.",
  ]
  expect marked(tab, ".side-left .cut-stripes") == (some("12"), some("68"))
  expect marked(tab, ".side-right .cut-stripes") == (some("2528"), some("68"))
  expect tab.texts(css("figcaption"))
    == ["Left edge ends 1 to 88", "Right edge ends 2 521 to 2 608"]
}

test "a balanced width has no marks" {
  tab = open_ribbon()
  enter(tab, "Finished width cm", "10.4")
  expect said(tab) == ["4 whole repeats of 5 ends.", "5 whole repeats of 4 ends."]
  expect tab.count(css(".cut-stripes, .cut-weave, .edges .tone-cut")) == 0
}

test "a close-up draws each end in its own color, rising as its frame does" {
  tab = open_ribbon()

  // The first red end is on frame 1, which is up for picks 0, 3 and 4. The first blue is on
  // frame 4.
  expect path(tab, ".ends[stroke='#ff0000ff']").starts_with("M3.5 0.3V0.7M3.5 3.3V4.7")
  expect path(tab, ".ends[stroke='#0000ffff']").starts_with("M6.5 2.3V3.7M6.5 6.3V7.7")
  expect path(tab, ".picks[stroke='#0000ffff']").starts_with("M1.3 0.5H1.7M5.3 0.5H6.7")
  expect path(tab, ".threading").starts_with("M0 -6h1v1h-1zM1 -7h1v1h-1zM2 -6h1v1h-1zM3 -2h1")
}

test "a wide selvedge doesn't crowd the pattern out of the close-ups" {
  tab = open_tab("/")
  enter(tab, "Each selvedge ends", "116")
  expect tab.texts(css("figcaption"))
    == ["Left edge ends 101 to 188", "Right edge ends 2 421 to 2 508"]
  expect tab.attribute(css(".side-left svg"), "viewBox") == "100 -7 88 33"
  expect tab.attribute(css(".side-right svg"), "viewBox") == "2420 -7 88 33"
}

test "a close-up draws the borders, and doesn't mark a cut that's within one" {
  tab = open_ribbon()
  add_borders(tab, "Blue", 0)
  expect said(tab) == [
    "3 whole repeats of 5 ends.",
    "4 whole repeats of 4 ends. It's cut only within a border, which doesn't matter.",
    "Blue, 3 ends (1.2 cm) on the left and 1 end (0.4 cm) on the right.",
  ]
  expect tab.count(css(".cut-stripes, .cut-weave, .edges .tone-cut")) == 0

  // The border's first end is on frame 2, so that the stripes' first is on frame 1.
  expect path(tab, ".ends[stroke='#0000ffff']").starts_with("M3.5 0.3V1.7M3.5 4.3V5.7")
  expect path(tab, ".ends[stroke='#ff0000ff']").starts_with("M6.5 0.3V0.7M6.5 3.3V4.7")
}

test "the weave breaks if the border is too narrow to finish the stripes' last repeat of it" {
  tab = open_tab("/")
  enter(tab, "Ends in stripe 6", "10")
  tab.click("Plain borders")
  enter(tab, "Finished width cm", "145.59")
  expect said(tab) == [
    "17 whole repeats of 146 ends.",
    "155 whole repeats of 16 ends, with 15 ends over at the right edge. It breaks after frame 4.",
    "Blu notte, 13 ends (0.75 cm) on the left and 13 ends (0.75 cm) on the right.",
    "The colors read the same from both edges.",
  ]
  expect tab.texts(css(".verdict strong")) == ["It fits, but the weave breaks at the edge."]
  expect marked(tab, ".side-right .cut-weave") == (some("2505"), some("15"))
  expect tab.count(css(".cut-stripes, .cut-weave")) == 1
  expect tab.texts(css(".edges .finding.tone-cut strong")) == ["Weave"]

  enter(tab, "Finished width cm", "145.71")
  expect said(tab)[2].starts_with("Blu notte, 14 ends (0.81 cm) on the left and 14 ends")
  expect tab.texts(css(".verdict strong")) == ["It fits, and it balances."]
  expect tab.count(css(".cut-stripes, .cut-weave, .edges .tone-cut")) == 0
}

test "stripes that aren't symmetrical are centered by their plain ground" {
  tab = open_tab("/")
  tab.click("Samples")
  tab.click(css(".sample:nth-child(2)"))
  tab.click("Plain borders")
  expect figures(tab)[2] == "3 455 ends" and said(tab)[0] == "47 whole repeats of 72 ends."
  expect said(tab)[2]
    == "Antracite, 2 ends (0.09 cm) on the left and 37 ends (1.63 cm) on the right."
  expect tab.texts(css(".fit .load b")) == ["856", "855", "856", "856", "16", "16", "3 455 ends"]

  enter(tab, "Least border ends", "40")
  expect said(tab)[0] == "46 whole repeats of 72 ends."
  expect said(tab)[2]
    == "Antracite, 40 ends (1.76 cm) on the left and 71 ends (3.12 cm) on the right."

  enter(tab, "Least border ends", "0")
  tab.type("Border yarn", "Perla")
  expect said(tab)[0] == "47 whole repeats of 72 ends."
  expect said(tab)[2] == "Perla, 19 ends (0.84 cm) on the left and 20 ends (0.88 cm) on the right."
  expect yarn_rows(tab, ".report")[1] == "Perla|Nm 20|133|1 kg 831 g|–|1 kg 831 g"
}
