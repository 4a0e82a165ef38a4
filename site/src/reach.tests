// Whether a player who has no mouse can get to everything.
import test_tabs { css, open_tab, role, wait }
import ./steps { stage }

with test_tabs

test "a phone on its side can be scrolled past the floor" {
  tab = open_tab("/")
  tab.resize(844, 390)
  tab.scroll_by(css("h1"), 0.0, 200.0)
  (before, page) = (tab.bounding_box(stage).y, tab.bounding_box(css("main")))

  // A thumb swipes up, 60 pixels in from the right edge. It slows as it ends, since a busy Chromium
  // can lose half of one fast move.
  tab.finger_down(css("main"), 784.0, 300.0 - page.y)
  for y in [200.0, 140.0, 110.0, 100.0] {
    tab.finger_move(css("main"), 784.0, y - tab.bounding_box(css("main")).y)
  }

  tab.finger_up()
  expect tab.bounding_box(stage).y < before - 100.0
}

// A finger on the floor drags, and never scrolls.
test "on any screen the whole floor fits, and leaves a fifth of the width or height to scroll by" {
  set_time_limit(2m)
  tab = open_tab("/")
  for width in [320, 390, 568, 667, 768, 844, 896, 897, 1024, 1366, 1920] {
    for height in [280, 320, 390, 568, 700, 800, 900, 1080] {
      tab.resize(width, height)
      floor = tab.bounding_box(stage)
      shares = [floor.width / F64(width), floor.height / F64(height)]
      expect shares.all(share => share <= 1.0) and shares.any(share => share <= 0.8)
    }
  }
}

test "the keyboard can find out what the mismatch means" {
  tab = open_tab("/")
  tab.focus("Exit speed up")
  tab.press("tab")
  wait(1s)
  expect tab.texts(role(:tooltip))
    == ["The worst gap, as a share of what’s allowed. The loop closes at 100% or less."]
}

test "every tooltip is on something that the keyboard gets to" {
  set_time_limit(2m)
  tab = open_tab("/")

  // This leaves Undo, Redo and an offer all there to be pressed.
  for button in ["Exit time up", "Exit time up", "Undo", "Assist"] { tab.click(button) }
  tab.focus("Round 1")
  var reached = 0
  while not tab.is_focused("No thanks") {
    tab.press("tab")
    reached += tab.count(css("[data-tip]:focus"))
  }

  expect reached == tab.count(css("[data-tip], [title]"))
}
