// What an open tab does when the site's data is cleared. full_storage.tests clears it after a
// failed save, and test/killed.mjs with no tab open.
import test_tabs { open_tab }

with test_tabs

test "a tab keeps its open plan when what's saved is cleared, spoiled or has no plan for it" {
  damage: List<Text?> = [none, "?", `{"round":"forwarding","drafts":[],"best":[]}`]
  tab = open_tab("/")
  tab.type("Exit time", "-28")
  tab.store(:local, "progress", each(damage))
  expect tab.value("Exit time") == "-28" and not tab.is_disabled("Undo")
}
