// The chute takes a parcel only once, and the page says so.
import test_tabs { css, open_tab }
import ./steps { open_plan, set_dials }

with test_tabs

const label = css(".stage text", text: "Already mailed")
const blue_goes_in = [-321, 150, 26, 0, 10, 497]

test "a blue parcel that slides into the chute is labeled, and its loop stands" {
  tab = open_plan(6, blue_goes_in)
  expect tab.is_visible(label) and tab.texts(css(".mismatch")) == ["81%"]
  tab.click("Mail it")
  expect tab.is_visible(label)
  tab.click("Skip")
  tab.click("Keep tuning")
  expect tab.is_visible("Round 6 (postmarked)")

  set_dials(tab, [-298, 150, 45, 8, -10, 476])
  expect not tab.is_visible(label) and tab.texts(css(".mismatch")) == ["8%"]
}

test "the help says that the chute takes a parcel only once" {
  tab = open_tab("/")
  tab.click("How to play")
  expect tab.has_text(css("dialog"), "The chute takes a parcel only once")
}
