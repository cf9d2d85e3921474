// A ticket has to read the same to everyone. test/layout.py looks at how its figures are laid out.
import test_tabs { css, open_blank_tab }
import ./helpers { enter, figures, yarn_rows }

with test_tabs

test "weights and counts are written alike in an English and an Italian browser" {
  tab = open_blank_tab()
  tab.set_language(each("en-US", "it-IT"))
  tab.visit("/")
  expect figures(tab)[2] == "2 608 ends"
  tab.click("Issue ticket")
  for place in [".report", ".ticket"] {
    rows = yarn_rows(tab, place)
    expect rows[1] == "Ecru|Nm 14|304|2 kg 950 g|–|2 kg 950 g"
    expect rows[4] == "All yarns||2 608|25 kg 307 g|23 kg 287 g|48 kg 594 g"
  }

  tab.click("Close")
  enter(tab, "Finished length m", "5000")
  expect tab.texts(css(".verdict p span"))
    == ["The warp weighs 1 035 kg 389 g, but the beam takes 120 kg."]
}
