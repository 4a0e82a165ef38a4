// What the page does when its saves fail, and once there's room again.
import test_tabs { BrowserTab, css, open_tab }
import ./steps { clear_site_data, loops, mail, open_round, read_dials, set_dials, win_round }

with test_tabs

fn is_warning(tab: BrowserTab) -> Bool {
  tab.has_text(css("body"), "Your changes couldn't be saved on this device.")
}

fn win_and_run_out_of_room() -> BrowserTab {
  tab = open_tab("/")
  win_round(tab, 0)
  tab.set_storage_full(true)
  open_round(tab, 1)
  expect is_warning(tab)
  tab
}

test "once full storage has been cleared, the tab saves all its postmarks and plans" {
  set_time_limit(2m)
  tab = win_and_run_out_of_room()
  if each(true, false) { tab.click("Dismiss") }
  tab.set_storage_full(false)
  clear_site_data(tab)
  for round in 1..=2 { win_round(tab, round) }
  expect not is_warning(tab)

  tab.reload()
  expect tab.is_visible("Postmarks 3/7")
  for round, dials in loops {
    open_round(tab, round)
    expect read_dials(tab) == dials
  }
}

test "a postmark that can't be saved comes with a warning, though an earlier one was dismissed" {
  tab = win_and_run_out_of_room()
  set_dials(tab, loops[1])
  tab.click("Dismiss")
  expect not is_warning(tab)
  mail(tab)
  expect tab.is_visible("Postmarks 2/7") and is_warning(tab)
}
