// What an open tab does when the site's data is cleared. full_storage.tests clears it after a
// failed save, and test/killed.mjs with no tab open.
import test_tabs { open_tab, wait }
import ../steps { clear_site_data, figures, win_round }

with test_tabs

test "a tab keeps its open plan when what's saved is cleared, spoiled or has no plan for it" {
  damage: List<Text?> = [none, "?", `{"round":"forwarding","drafts":[],"best":[]}`]
  tab = open_tab("/")
  tab.type("Exit time", "-28")
  tab.store(:local, "progress", each(damage))
  expect tab.value("Exit time") == "-28" and not tab.is_disabled("Undo")
}

test "a tab that has earned a postmark puts back what was cleared, without waiting for a change" {
  tab = open_tab("/")
  win_round(tab, 1)
  clear_site_data(tab)
  wait(1s)
  tab.close()
  next_visit = open_tab("/")
  expect next_visit.is_visible("Postmarks 1/7") and figures(next_visit)[2] == "−0.28 s"
}
