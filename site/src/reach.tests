// Whether a player who has no mouse can get to everything.
import test_tabs { css, open_tab }

with test_tabs

const stage = css(".stage")

test "a phone on its side can be scrolled past the floor" {
  tab = open_tab("/")
  tab.resize(844, 390)
  tab.scroll_by(css("h1"), 0.0, 200.0)
  (before, page) = (tab.bounding_box(stage).y, tab.bounding_box(css("main")))

  // A thumb swipes up, 60 pixels in from the right edge.
  tab.finger_down(css("main"), 784.0, 300.0 - page.y)
  tab.finger_move(css("main"), 784.0, 100.0 - page.y)
  tab.finger_up()
  expect tab.bounding_box(stage).y < before - 100.0
}
