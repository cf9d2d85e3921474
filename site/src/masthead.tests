import test_tabs { css, open_tab, role, wait }
import ./helpers { choose_sample, enter, figures, open_ribbon }

with test_tabs

test "each sample fits the loom that it's put on" {
  sample = Sample.all[each(0..4)]
  tab = open_tab("/")
  choose_sample(tab, sample.order().name)
  expect tab.value("Name of the cloth") == sample.order().name
  expect tab.has_text(css(".reed-width"), sample.loom_name)
  expect tab.is_enabled("Issue ticket") and tab.count(css(".offer")) == 5
}

test "changes are undone and redone one at a time, a sample included" {
  tab = open_ribbon()
  expect tab.is_disabled("Undo") and tab.is_disabled("Redo")
  enter(tab, "Finished width cm", "8")
  choose_sample(tab, "Chianti scarf")
  tab.click("Undo")
  expect tab.value("Name of the cloth") == "Ribbon" and figures(tab)[2] == "20 ends"
  tab.click("Undo")
  expect figures(tab)[2] == "25 ends" and tab.is_disabled("Undo")
  tab.click("Redo")
  tab.reload()
  expect tab.value("Finished width cm") == "8.00"
}

test "Undo can't erase what another tab has done" {
  first = open_tab("/")
  second = open_tab("/")
  enter(first, "Finished width cm", "140")
  enter(second, "Finished length m", "30")
  expect first.value("Finished length m") == "30.0" and first.is_disabled("Undo")
}

test "the keyboard's focus shows what Undo's icon means" {
  tab = open_ribbon()
  enter(tab, "Finished width cm", "8")
  tab.press_in("Samples", "shift+tab")
  wait(1s)
  expect tab.is_focused(role(:button, "Undo")) and tab.texts(role(:tooltip)) == ["Undo"]
}
