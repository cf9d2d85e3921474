// A crash can undo any recent save outside the `:unsent` area. These tests undo all of them, and
// test/crash.py kills a real browser.
import test_tabs { BrowserTab, css, role }
import ./helpers { choose_sample, enter, open_list, open_ribbon }

with test_tabs

type Work = issue | delete | rename | edit_loom | sample | undo

fn carry_out(tab: BrowserTab, work: Work, turn: Int) {
  match work {
    :issue | :delete => {
      if tab.is_disabled("Issue ticket") { return }
      tab.click("Issue ticket")
      tab.click(if work == :issue { "Close" } else { "Delete" })
      if work == :delete { tab.click("Delete ticket") }
    }
    :rename => enter(tab, "Name of the cloth", "Cloth {turn}")
    :edit_loom => {
      tab.click("Edit loom")
      tab.type("Name of the loom", "Loom {turn}")
      tab.click("Save loom")
    }
    :sample => choose_sample(tab, "Chianti scarf")
    :undo => if tab.is_enabled("Undo") { tab.click("Undo") }
  }
}

// The form, the report and the list of tickets, as they are after a reload.
fn what_is_kept(tab: BrowserTab) -> Text {
  tab.reload()
  page = tab.screen()
  open_list(tab)
  page + tab.screen()
}

test "whatever has been done, a crash loses none of it" {
  set_time_limit(120s)
  tab = open_ribbon()
  on_disk = Map.of(tab.stored_keys(:local), key => (key, tab.stored(:local, key) else ""))
  for turn, work in [each(Work.all), each(Work.all)] { carry_out(tab, work, turn) }

  without_crash = what_is_kept(tab)
  for key in tab.stored_keys(:local) { tab.store(:local, key, on_disk.get(key), is_heard: false) }
  expect what_is_kept(tab) == without_crash
}
