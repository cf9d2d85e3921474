import test_tabs { css, open_blank_tab, open_tab, wait }
import ./helpers { enter, figures, verdict }

with test_tabs

// 150 cm ÷ 0.92 × 16 is 2,609 ends, and symmetry leaves one out. 120 m ÷ 0.9 is 133.34 m.
const first_figures: List<Text> = ["149.96 cm", "163 cm", "2 608 ends", "135.84 m"]

test "the page opens on a worked order" {
  tab = open_tab("/")
  expect figures(tab) == first_figures
  expect tab.texts(css(".workings .hint")) == [
    "150 cm ordered",
    "before it shrinks 8%",
    "2 584 + 2 × 12 selvedge",
    "with 2.5 m of loom waste",
  ]
}

test "the figures follow the form, and are still there after a reload" {
  tab = open_tab("/")
  enter(tab, "Finished width cm", "140")
  enter(tab, "Shrinkage in width %", "12.5")
  enter(tab, "Warp density ends/cm", "18")
  enter(tab, "Finished length m", "76")
  enter(tab, "Shrinkage in length %", "5")
  expect figures(tab) == ["140 cm", "160 cm", "2 880 ends", "82.5 m"]
  tab.reload()
  expect figures(tab) == ["140 cm", "160 cm", "2 880 ends", "82.5 m"]
}

test "a width that can't be read leaves the order as it was" {
  tab = open_tab("/")
  enter(tab, "Finished width cm", each("", "wide", "0", "601", "-150", "150.123"))
  expect figures(tab) == first_figures
}

test "an entry that can't be used is explained until it's gone" {
  tab = open_tab("/")
  enter(tab, "Finished width cm", "900")
  wait(100ms)
  expect verdict(tab) == [
    "The figures leave out the entry that's marked in red.",
    "The width can be 1 to 600 cm, with up to two decimals.",
  ]

  match each("retype", "choose") {
    "retype" => enter(tab, "Finished width cm", "150")
    else => tab.click(css(".offer:first-child"))
  }

  wait(100ms)
  expect tab.has_text(css(".verdict"), "It fits")
}

test "a tap on Issue ticket doesn't get past an entry that can't be used" {
  tab = open_blank_tab()
  tab.add_touch_screen()
  tab.visit("/")
  tab.type("Finished length m", "4x")
  for _ in 0..2 {
    tab.tap("Issue ticket")
    wait(1s)
    expect tab.is_visible("Tickets (0)") and tab.value("Finished length m") == "4x"
  }
}

test "a cloth that's all selvedge isn't blamed on the loom" {
  tab = open_tab("/")
  enter(tab, "Finished width cm", "1")
  expect verdict(tab) == [
    "This cloth is too narrow for one repeat.",
    "One repeat takes 144 ends, but there's room for 0.",
  ]
  tab.click("Symmetrical")
  expect tab.texts(css(".verdict strong")) == ["This cloth is too narrow."]
  tab.click("Symmetrical")
  expect tab.texts(css(".loom-choice option"))[0] == "Rapier loom, 190 cm"
  expect tab.count(css(".offer")) == 5 and tab.count(css(".edges")) == 0
}

test "a double click on Issue ticket leaves one ticket open" {
  tab = open_tab("/")
  tab.resize(1280, 760)
  tab.point_at("Issue ticket", 20.0, 10.0)
  for _ in 0..2 {
    tab.pointer_down()
    tab.pointer_up()
    wait(100ms)
  }

  expect tab.is_visible("No. 0001") and tab.count(css(".toast")) == 0
}

test "saved data that's damaged gives way to the first order" {
  tab = open_tab("/")
  enter(tab, "Finished width cm", "140")
  saved = tab.stored(:unsent, "order-desk") else ""
  expect saved.contains(`"weft":0`)
  tab.store(:unsent, "order-desk", saved.replace(`"weft":0`, `"weft":9`))
  tab.reload()
  expect figures(tab) == first_figures
}

test "the page survives whatever is pressed and typed" {
  set_time_limit(120s)
  open_tab("/").run_random_steps(100)
}

test "the page and a ticket fit a phone, with the verdict in sight" {
  tab = open_tab("/")
  tab.resize(360, 740)
  expect not tab.overflows_horizontally(css("html"))
  button = tab.bounding_box("Issue ticket")
  expect button.y + button.height <= 740.0
  tab.click("Issue ticket")
  expect not tab.overflows_horizontally(css(".ticket"))
}

test "a ticket is printed without the page behind it" {
  tab = open_tab("/")
  tab.click("Issue ticket")
  expect tab.bounding_box(css(".workbench")).height > 0.0 and tab.is_visible("Print")
  tab.set_printing(true)
  expect tab.is_visible("No. 0001")
  expect not tab.is_visible("Print") and not tab.is_visible(css(".workbench"))
}

// The form's fields are the exception, since the verdict repeats a title when its field is wrong.
test "nothing is said only in a title, which takes a mouse to see" {
  tab = open_tab("/")
  tab.click(each("Edit loom", "Issue ticket", "Tickets (0)", "Samples", "Add a yarn"))
  expect tab.count(css("[title]:not(#order input)")) == 0
}
