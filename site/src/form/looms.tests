import test_tabs { BrowserTab, css, open_tab, role, wait }
import ../helpers { figures, problems }

with test_tabs

fn choices(tab: BrowserTab) -> List<Text> { tab.texts(css(".loom-choice option")) }

fn findings(tab: BrowserTab) -> List<Text> { tab.texts(css(".fit .said")) }

test "the list of looms says which are too small, and the report follows the choice" {
  tab = open_tab("/")
  expect choices(tab) == [
    "Rapier loom, 190 cm",
    "Shuttle loom, 170 cm (too small)",
    "Blanket loom, 260 cm",
    "Sample loom, 60 cm (too small)",
  ]
  tab.type("Loom", "Shuttle loom, 170 cm (too small)")
  expect figures(tab)[3] == "134.84 m"
  expect problems(tab)
    == ["Frame 3 has 646 ends and 600 heddles. One more frame is overloaded too."]
}

test "a loom is changed to match the mill's, and is kept" {
  tab = open_tab("/")
  tab.type("Loom", "Shuttle loom, 170 cm (too small)")
  tab.click("Edit loom")
  tab.type("Name of the loom", "Number 7")
  tab.type("Reed width cm", "163")
  tab.type("Warp beam takes kg", "30")
  tab.type("Loom waste m", "0.66")
  tab.type("Frame 3", "646")
  tab.type("Frame 4", "650")
  tab.click("Add a frame")
  tab.click("Save loom")
  tab.reload()
  expect choices(tab)[..2] == ["Rapier loom, 190 cm", "Number 7, 163 cm"]
  expect tab.texts(css(".loads .load"))[2..4] == ["646 of 646", "646 of 650"]
  expect findings(tab).has("The cloth needs 6 frames, and the loom has 7.")
  expect findings(tab).has("The warp weighs 24 kg 964 g, and the beam takes 30 kg.")
}

test "a loom isn't saved with a field that can't be read, or after Cancel" {
  tab = open_tab("/")
  tab.click("Edit loom")
  tab.click("Remove a frame")
  tab.type(each("Reed width cm", "Frame 2"), "")
  tab.click("Save loom")
  expect tab.is_visible(role(:dialog, "Edit loom"))
  tab.click("Cancel")
  expect findings(tab).has("The cloth needs 6 frames, and the loom has 12.")
  tab.click("Edit loom")
  expect tab.value("Reed width cm") == "190.00" and tab.value("Frame 12") == "300"
}

test "a click beside the loom's dialog doesn't lose what has been typed in it" {
  tab = open_tab("/")
  tab.click("Edit loom")
  tab.type("Frame 3", "123")
  tab.point_at(css(".loom-dialog"), -20.0, 20.0)
  tab.pointer_down()
  tab.pointer_up()
  wait(1s)
  expect tab.count(css(".loom-dialog")) == 1 and tab.value("Frame 3") == "123"
  tab.press("escape")
  expect tab.count(css(".loom-dialog")) == 0
}

test "saving a loom doesn't undo what another tab changed while its dialog was open" {
  (first, second) = (open_tab("/"), open_tab("/"))
  for tab in [first, second] { tab.click("Edit loom") }
  second.type("Reed width cm", "150")
  second.click("Save loom")
  first.type("Loom waste m", "1")
  first.click("Save loom")
  expect choices(second)[0] == "Rapier loom, 150 cm (too small)"
    and figures(second)[3] == "134.34 m"
}

const edits: List<(Text, Text)> = [
  ("Name of the loom", "Number 7"),
  ("Reed width cm", "150.00"),
  ("Warp beam takes kg", "30.0"),
  ("Loom waste m", "1.00"),
  ("Frame 1", "111"),
  ("Frame 2", "222"),
]

test "however two tabs share out the edits to a loom, it ends up with all of them" {
  (alone, is_alone_first) = (each(0..=edits.size), each(false, true))
  (one, other) = (open_tab("/"), open_tab("/"))
  for tab in [one, other] { tab.click("Edit loom") }
  for i, (label, text) in edits {
    (if i == alone { one } else { other }).type(label, text)
  }

  (if alone == edits.size { one } else { other }).click("Remove a frame")
  for tab in if is_alone_first { [one, other] } else { [other, one] } { tab.click("Save loom") }

  one.click("Edit loom")
  for (label, text) in edits { expect one.value(label) == text }
  expect one.count(css(".heddles input")) == 11
}
