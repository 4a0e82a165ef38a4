// A finger on a phone, which may be setting a dial or only scrolling.
import test_tabs { BrowserTab, css, open_blank_tab, wait }
import ./rules/plan { Dial }
import ./steps { figures, loop_for, read_dials, set_dials, stage }

with test_tabs

const page = css("main")

fn open_phone() -> BrowserTab {
  tab = open_blank_tab()
  tab.add_touch_screen()
  tab.resize(390, 800)
  tab.visit("/")
  tab
}

fn slider(dial: Dial) -> Text { css("#dial-{dial.name}") }

// Puts a finger a share of the way along a control, and gives its place in the window. The control
// is first scrolled to where the page can still go either way.
fn touch(tab: BrowserTab, target: Str, share: F64) -> (F64, F64) {
  unscrolled = tab.bounding_box(target)
  tab.scroll_by(stage, 0.0, unscrolled.y + unscrolled.height / 2.0 - 600.0)
  box = tab.bounding_box(target)
  tab.finger_down(target, box.width * share, box.height / 2.0)
  (box.x + box.width * share, box.y + box.height / 2.0)
}

// It slows as it ends, since a busy Chromium can lose half of one fast move.
fn slide(tab: BrowserTab, from: (F64, F64), right: F64, down: F64) {
  for share in [0.5, 0.9, 1.0] {
    box = tab.bounding_box(page)
    tab.finger_move(page, from.0 + right * share - box.x, from.1 + down * share - box.y)
  }
}

test "a swipe up from each slider scrolls the page and leaves the plan, and a tap sets the dial" {
  set_time_limit(2m)
  tab = open_phone()
  set_dials(tab, loop_for(1))
  tab.reload()
  for dial in Dial.all {
    from = touch(tab, slider(dial), 0.75)
    top = tab.bounding_box(page).y
    slide(tab, from, 0.0, -120.0)
    tab.finger_up()
    expect tab.bounding_box(page).y < top - 50.0
    expect read_dials(tab) == loop_for(1) and tab.texts(css(".mismatch")) == ["6%"]
    expect tab.is_disabled("Undo")
  }

  _ = touch(tab, slider(:exit_tick), 0.75)
  tab.finger_up()
  expect tab.value("Exit time setting") == "1.80 s"
  tab.click("Undo")
  expect tab.value("Exit time setting") == "−0.28 s" and tab.is_disabled("Undo")
}

// This leaves something to undo and to redo, an offer, and a parcel that's on its way.
fn open_busy_phone() -> BrowserTab {
  tab = open_phone()
  tab.set_frame_rate(1)
  for button in ["Exit time up", "Exit time up", "Undo", "Assist", "Mail it"] { tab.click(button) }
  tab
}

test "a touch that scrolls changes nothing, whichever control it starts on and however it goes" {
  set_time_limit(3m)
  control = each(
    "#dial-aim",
    "#dial-exit_tick",
    `[aria-label="Exit speed up"]`,
    `[aria-label="Throw angle down"]`,
    ".exit_place .pin",
    ".exit_angle .setting",
    `[aria-label="Chart cells"]`,
  )
  (rest, right, down) = each((0ms, -40.0, 90.0), (600ms, 25.0, -120.0))

  tab = open_busy_phone()
  before = (read_dials(tab), figures(tab), tab.texts(css(".offer")))
  saved = tab.stored(:local, "progress")
  from = touch(tab, css(control), 0.75)
  top = tab.bounding_box(page).y
  wait(rest)
  slide(tab, from, right, down)
  tab.finger_up()
  expect (tab.bounding_box(page).y - top) / down > 0.4
  expect (read_dials(tab), figures(tab), tab.texts(css(".offer"))) == before
  expect tab.stored(:local, "progress") == saved and tab.is_visible("Skip")

  tab.click("Redo")
  expect tab.value("Exit time") == "52" and tab.is_disabled("Redo")
  for _ in 0..2 { tab.click("Undo") }
  expect tab.value("Exit time") == "50" and tab.is_disabled("Undo")
}

test "a sideways drag moves its dial as it goes, and is one step to undo" {
  set_time_limit(2m)
  tab = open_phone()
  for (share, right) in [(0.75, -80.0), (0.1, 60.0)] {
    before = tab.value("Exit time setting")
    slide(tab, touch(tab, slider(:exit_tick), share), right, 10.0)
    dragged_to = tab.value("Exit time setting")
    tab.finger_up()
    expect dragged_to != before and tab.value("Exit time setting") == dragged_to
  }

  for _ in 0..2 { tab.click("Undo") }
  expect tab.value("Exit time") == "50" and tab.is_disabled("Undo")
}

test "a finger that has gone only a little way sideways sets its dial when it lifts" {
  set_time_limit(2m)
  tab = open_phone()
  slide(tab, touch(tab, slider(:exit_tick), 0.75), 10.0, 0.0)
  wait(2s)
  expect tab.value("Exit time setting") == "0.50 s"
  tab.finger_up()
  expect tab.value("Exit time setting") == "1.80 s"
  tab.click("Undo")
  expect tab.value("Exit time setting") == "0.50 s" and tab.is_disabled("Undo")
}

test "a finger that's held on a button still repeats it" {
  tab = open_phone()
  _ = touch(tab, "Exit time down", 0.5)
  wait(820ms)
  tab.finger_up()
  expect tab.value("Exit time") == "40"
}

test "after a swipe from a slider, the keys and the mouse move it at once" {
  set_time_limit(2m)
  tab = open_phone()

  // The first of these starts on the thumb.
  slide(tab, touch(tab, slider(:exit_tick), each(0.5, 0.75)), 0.0, -120.0)
  tab.finger_up()
  tab.press_in(slider(:exit_tick), "right")
  expect tab.value("Exit time setting") == "0.51 s"

  box = tab.bounding_box(slider(:exit_tick))
  tab.point_at(slider(:exit_tick), box.width * 0.75, 10.0)
  tab.pointer_down()
  expect tab.value("Exit time setting") == "1.80 s"
  tab.point_at(slider(:exit_tick), box.width + 20.0, 10.0)
  tab.pointer_up()
  expect tab.value("Exit time setting") == "3.00 s"
}
