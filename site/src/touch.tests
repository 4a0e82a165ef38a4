// A finger on a phone, which may be setting a dial or only scrolling.
import test_tabs { BrowserTab, css, open_blank_tab, wait }
import ./rules/plan { Dial }
import ./steps { loops, read_dials, set_dials }

with test_tabs

const page = css("main")

fn open_phone() -> BrowserTab {
  tab = open_blank_tab()
  tab.add_touch_screen()
  tab.resize(390, 800)
  tab.visit("/")
  tab
}

fn slider(dial: Dial) -> Text { css("#dial-{dial.name}") }

// Puts a finger a share of the way along a control, and gives its place in the window. The control
// is first scrolled to where the page can still go either way.
fn touch(tab: BrowserTab, target: Str, share: F64) -> (F64, F64) {
  tab.scroll_by(css(".stage"), 0.0, tab.bounding_box(target).y - 650.0)
  box = tab.bounding_box(target)
  tab.finger_down(target, box.width * share, box.height / 2.0)
  (box.x + box.width * share, box.y + box.height / 2.0)
}

// It slows as it ends, since a busy Chromium can lose half of one fast move.
fn slide(tab: BrowserTab, from: (F64, F64), right: F64, down: F64) {
  for share in [0.5, 0.9, 1.0] {
    box = tab.bounding_box(page)
    tab.finger_move(page, from.0 + right * share - box.x, from.1 + down * share - box.y)
  }
}

test "a swipe up from each slider scrolls the page and leaves the plan, and a tap sets the dial" {
  set_time_limit(2m)
  tab = open_phone()
  set_dials(tab, loops[0])
  tab.reload()
  for dial in Dial.all {
    from = touch(tab, slider(dial), 0.75)
    top = tab.bounding_box(page).y
    slide(tab, from, 0.0, -120.0)
    tab.finger_up()
    expect tab.bounding_box(page).y < top - 50.0
    expect read_dials(tab) == loops[0] and tab.texts(css(".mismatch")) == ["6%"]
    expect tab.is_disabled("Undo")
  }

  _ = touch(tab, slider(:exit_tick), 0.75)
  tab.finger_up()
  expect tab.value("Exit time setting") == "1.80 s"
  tab.click("Undo")
  expect tab.value("Exit time setting") == "−0.28 s" and tab.is_disabled("Undo")
}
