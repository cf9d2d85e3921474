import test_tabs { BrowserTab, css, open_tab, wait }
import ../helpers { add_borders, add_mark, enter, figures, open_flannel, open_ribbon, yarn_rows }

with test_tabs

fn said(tab: BrowserTab) -> List<Text> { tab.texts(css(".edges .said")) }

// Where a mark starts, and how many ends it covers.
fn marked(tab: BrowserTab, selector: Str) -> (Text?, Text?) {
  (tab.attribute(css(selector), "x"), tab.attribute(css(selector), "width"))
}

fn path(tab: BrowserTab, selector: Str) -> Text {
  tab.attribute(css(".side-left {selector}"), "d") else ""
}

test "the break in each repeat is named and marked" {
  tab = open_ribbon()
  expect said(tab) == [
    "3 whole repeats of 5 ends, with 4 ends over at the right edge. "
      + "It breaks after 1 of the 2 ends of stripe 2 (Blue).",
    "4 whole repeats of 4 ends, with 3 ends over at the right edge. It breaks after frame 3.",
  ]
  expect marked(tab, ".side-right .cut-stripes") == (some("18"), some("4"))
  expect marked(tab, ".side-right .cut-weave") == (some("19"), some("3"))
  expect tab.count(css(".side-left .cut-stripes, .side-left .cut-weave")) == 0
  expect tab.count(css(".edges .finding.tone-cut")) == 2
}

test "symmetrical stripes break at both edges" {
  tab = open_tab("/")
  expect said(tab) == [
    "17 whole repeats of 144 ends, with 68 ends over at each edge. "
      + "It breaks just after stripe 5 (Ocra).",
    "161 whole repeats of 16 ends, with 8 ends over at the right edge. It breaks after frame 4.",
    "The colors read the same from both edges. One end is left out to keep it so.",
  ]
  expect marked(tab, ".side-left .cut-stripes") == (some("12"), some("68"))
  expect marked(tab, ".side-right .cut-stripes") == (some("2528"), some("68"))
  expect tab.texts(css("figcaption"))
    == ["Left edge ends 1 to 88", "Right edge ends 2 521 to 2 608"]
}

test "a balanced width has no marks" {
  tab = open_ribbon()
  enter(tab, "Finished width cm", "10.4")
  expect said(tab) == ["4 whole repeats of 5 ends.", "5 whole repeats of 4 ends."]
  expect tab.count(css(".cut-stripes, .cut-weave, .edges .tone-cut")) == 0
}

test "a close-up draws each end in its own color, rising as its frame does" {
  tab = open_ribbon()

  // The first red end is on frame 1, which is up for picks 0, 3 and 4. The first blue is on
  // frame 4.
  expect path(tab, ".ends[stroke='#ff0000ff']").starts_with("M3.5 0.3V0.7M3.5 3.3V4.7")
  expect path(tab, ".ends[stroke='#0000ffff']").starts_with("M6.5 2.3V3.7M6.5 6.3V7.7")
  expect path(tab, ".picks[stroke='#0000ffff']").starts_with("M1.3 0.5H1.7M5.3 0.5H6.7")
  expect path(tab, ".threading").starts_with("M0 -6h1v1h-1zM1 -7h1v1h-1zM2 -6h1v1h-1zM3 -2h1")
}

test "a wide selvedge doesn't crowd the pattern out of the close-ups" {
  tab = open_tab("/")
  enter(tab, "Each selvedge ends", "116")
  expect tab.texts(css("figcaption"))
    == ["Left edge ends 101 to 188", "Right edge ends 2 421 to 2 508"]
  expect tab.attribute(css(".side-left svg"), "viewBox") == "100 -7 88 33"
  expect tab.attribute(css(".side-right svg"), "viewBox") == "2420 -7 88 33"
}

// The ends that a close-up draws in the ribbon's blue.
fn blue_ends(tab: BrowserTab, side: Str) -> Set<Int> {
  floats = tab.attribute(css(".side-{side} .ends[stroke='#0000ffff']"), "d") else ""
  Set.of(floats.split('M').list().filter_map(float => float.cut('.').0.to_int()))
}

test "a close-up draws the mark, however wide the selvedge is" {
  tab = open_ribbon()
  enter(tab, "Finished width cm", "400")
  tab.type("Yarn of stripe 2", "Red")
  add_mark(tab, "Blue", 2)
  for (edge, first) in [(3, 1), (16, 7), (34, 16), (116, 57), (200, 99)] {
    enter(tab, "Each selvedge ends", "{edge}")
    expect blue_ends(tab, "left") == Set.of([first, first + 1])
      and blue_ends(tab, "right").size == 0
  }

  // It shows as much of the pattern as it does without a mark.
  expect tab.texts(css("figcaption")) == ["Left edge ends 96 to 272", "Right edge ends 729 to 816"]
  expect tab.attribute(css(".side-left svg"), "viewBox") == "95 -7 177 33"
  expect tab.attribute(css(".side-right svg"), "viewBox") == "728 -7 88 33"

  tab.click("Symmetrical")
  expect blue_ends(tab, "right") == Set.of([899, 900])
  expect tab.attribute(css(".side-right svg"), "viewBox") == "728 -7 177 33"
}

test "a close-up draws the borders, and doesn't mark a cut that's within one" {
  tab = open_ribbon()
  add_borders(tab, "Blue", 0)
  expect said(tab) == [
    "3 whole repeats of 5 ends.",
    "4 whole repeats of 4 ends, with 3 ends over at the left edge. It doesn't break.",
    "Blue, 3 ends (1.2 cm) on the left and 1 end (0.4 cm) on the right.",
  ]
  expect tab.count(css(".cut-stripes, .cut-weave, .edges .tone-cut")) == 0

  // The border's first end is on frame 2, so that the stripes' first is on frame 1.
  expect path(tab, ".ends[stroke='#0000ffff']").starts_with("M3.5 0.3V1.7M3.5 4.3V5.7")
  expect path(tab, ".ends[stroke='#ff0000ff']").starts_with("M6.5 0.3V0.7M6.5 3.3V4.7")
}

test "the weave breaks if the border is too narrow to finish the stripes' last repeat of it" {
  tab = open_tab("/")
  enter(tab, "Ends in stripe 6", "10")
  tab.click("Plain borders")
  enter(tab, "Finished width cm", "145.59")
  expect said(tab) == [
    "17 whole repeats of 146 ends.",
    "155 whole repeats of 16 ends, with 13 ends over at the left edge and 15 ends at the right. "
      + "It breaks on the right, after frame 4.",
    "Blu notte, 13 ends (0.75 cm) on the left and 13 ends (0.75 cm) on the right.",
    "The colors read the same from both edges.",
  ]
  expect tab.texts(css(".verdict strong")) == ["It fits, but the weave breaks at the edge."]
  expect marked(tab, ".side-right .cut-weave") == (some("2505"), some("15"))
  expect tab.count(css(".cut-stripes, .cut-weave")) == 1
  expect tab.texts(css(".edges .finding.tone-cut strong")) == ["Weave"]

  enter(tab, "Finished width cm", "145.71")
  expect said(tab)[2].starts_with("Blu notte, 14 ends (0.81 cm) on the left and 14 ends")
  expect tab.texts(css(".verdict strong")) == ["It fits, and it balances."]
  expect tab.count(css(".cut-stripes, .cut-weave, .edges .tone-cut")) == 0
}

test "stripes that aren't symmetrical are centered by their plain ground" {
  tab = open_flannel()
  tab.click("Plain borders")
  expect figures(tab)[2] == "3 455 ends" and said(tab)[0] == "47 whole repeats of 72 ends."
  expect said(tab)[2]
    == "Antracite, 2 ends (0.09 cm) on the left and 37 ends (1.63 cm) on the right."
  expect tab.texts(css(".fit .load b")) == ["856", "855", "856", "856", "16", "16", "3 455 ends"]

  enter(tab, "Least border ends", "40")
  expect said(tab)[0] == "46 whole repeats of 72 ends."
  expect said(tab)[2]
    == "Antracite, 40 ends (1.76 cm) on the left and 71 ends (3.12 cm) on the right."

  enter(tab, "Least border ends", "0")
  tab.type("Border yarn", "Perla")
  expect said(tab)[0] == "47 whole repeats of 72 ends."
  expect said(tab)[2] == "Perla, 19 ends (0.84 cm) on the left and 20 ends (0.88 cm) on the right."
  expect yarn_rows(tab, ".report")[1] == "Perla|Nm 20|133|1 kg 831 g|–|1 kg 831 g"
}

const keep = "Keep this width with plain borders"

test "one press keeps the width with plain borders, and one Undo takes them off" {
  tab = open_tab("/")
  tab.click(keep)
  expect not tab.is_visible(keep) and tab.is_focused(css(".edges"))
  expect tab.is_checked("Plain borders")
  expect tab.texts(css(".verdict strong")) == ["It fits, and it balances."]
  expect figures(tab)[..3] == ["149.96 cm", "163 cm", "2 608 ends"]
  expect tab.texts(css(".workings .hint"))[2] == "2 584 + 2 × 12 selvedge"
  expect said(tab) == [
    "17 whole repeats of 144 ends.",
    "161 whole repeats of 16 ends, with 4 ends over at each edge. It doesn't break.",
    "Blu notte, 68 ends (3.91 cm) on the left and 68 ends (3.91 cm) on the right.",
    "The colors read the same from both edges. One end is left out to keep it so.",
  ]
  expect yarn_rows(tab, ".report")[..4] == [
    "Blu notte|Nm 14|1 564|15 kg 176 g|23 kg 287 g|38 kg 463 g",
    "Ecru|Nm 14|296|2 kg 873 g|–|2 kg 873 g",
    "Robbia|Nm 14|612|5 kg 939 g|–|5 kg 939 g",
    "Ocra|Nm 14|136|1 kg 320 g|–|1 kg 320 g",
  ]
  expect tab.texts(css(".fit .load b")) == ["646", "646", "646", "646", "12", "12", "2 608 ends"]

  tab.click("Issue ticket")
  expect tab.texts(css(".winding dt"))
    == ["Left selvedge", "Left border", "Repeat × 17", "Right border", "Right selvedge"]
  expect tab.texts(css(".notes p"))[1].ends_with("start at end 13 of the threading.")
  tab.click("Close")

  tab.click("Undo")
  expect tab.is_visible(keep) and not tab.is_checked("Plain borders")
  expect yarn_rows(tab, ".report")[4].starts_with("All yarns||2 608|25 kg 307 g|")
}

test "borders aren't suggested if the warp would then be too heavy" {
  tab = open_tab("/")
  enter(tab, "Finished length m", "434")
  enter(tab, "Count of Blu notte", "9")
  expect tab.texts(css(".verdict strong"))
    == ["It fits, but the stripes and the weave break at the edge."]
  expect not tab.is_visible(keep)
}

test "borders are suggested if they'd make the warp light enough" {
  tab = open_tab("/")
  enter(tab, "Finished length m", "465")
  enter(tab, "Count of Robbia", "7")
  expect tab.is_disabled("Issue ticket")
  tab.click(keep)
  expect tab.is_enabled("Issue ticket")
}

test "borders aren't suggested for whole stripes, less than a repeat or a threading that's no cloth" {
  tab = open_tab("/")
  (label, text) =
    each(("Finished width cm", "150.42"), ("Finished width cm", "8"), ("Threading", "1 2"))

  enter(tab, label, text)
  expect not tab.is_visible(keep)
}

test "a double click on the button for borders keeps the width" {
  tab = open_tab("/")
  tab.resize(each(360, 960, 1280), 1000)
  tab.point_at(keep, 20.0, 3.0)
  for _ in 0..2 {
    tab.pointer_down()
    tab.pointer_up()
    wait(100ms)
  }

  expect tab.is_checked("Plain borders") and tab.value("Finished width cm") == "150.00"
}

test "the report says where the mark is, and how much of it there's room for" {
  tab = open_ribbon()
  add_mark(tab, "Blue", 3)
  expect said(tab)[2] == "Blue, 3 ends in the left selvedge."
  expect tab.texts(css(".edges .finding.tone-good strong")) == ["Mark"]

  enter(tab, "Mark width ends", "4")
  expect said(tab)[2] == "Blue, 3 ends in the left selvedge. There's room for 3 of its 4 ends."
  expect tab.texts(css(".edges .finding.tone-doubtful strong")) == ["Mark"]

  // The selvedges now fill the whole width.
  enter(tab, "Finished width cm", "1")
  expect said(tab) == ["Blue, 3 ends in the left selvedge. There's room for 3 of its 4 ends."]

  enter(tab, "Each selvedge ends", "0")
  expect said(tab)[2] == "With no selvedge, there's room for 0 of its 4 ends."
}

test "it says that symmetrical stripes have the mark on both sides, and both are weighed" {
  tab = open_tab("/")
  add_mark(tab, "Robbia", 3)
  expect said(tab)[2..] == [
    "Robbia, 3 ends in each selvedge, since the stripes are symmetrical.",
    "The colors read the same from both edges. One end is left out to keep it so.",
  ]
  expect yarn_rows(tab, ".report")[1..3]
    == ["Ecru|Nm 14|298|2 kg 892 g|–|2 kg 892 g", "Robbia|Nm 14|654|6 kg 346 g|–|6 kg 346 g"]
}
