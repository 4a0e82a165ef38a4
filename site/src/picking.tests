// Pointing at the chart's cells, and picking them.
import random
import test_tabs { BoundingBox, BrowserTab, css, open_tab }
import ./rules/plan { Dial }
import ./steps { click_in_place, figures, mail, note, open_plan, open_round, visit_round }
import ./views/units { dial_name }

with test_tabs

const cells = css(".cells")
const readout = css("#readout p")
const mismatch = css(".mismatch")

fn point(tab: BrowserTab, right: Int, up: Int) {
  tab.point_at(cells, F64(right) + 0.5, 0.5 - F64(up))
}

fn click(tab: BrowserTab, right: Int, up: Int) {
  point(tab, right, up)
  click_in_place(tab)
}

fn walk(tab: BrowserTab, right: Int, up: Int) {
  tab.focus("Chart cells")
  for _ in 0..right.abs() {
    tab.press(if right < 0 { "left" } else { "right" })
  }

  for _ in 0..up.abs() {
    tab.press(if up < 0 { "down" } else { "up" })
  }
}

fn paths(tab: BrowserTab, class: Str) -> List<Text?> {
  ["younger", "older"].map(age => tab.attribute(css(".{class}.{age}"), "d"))
}

test "two picks close round 5, and mailing it earns a red postmark" {
  tab = visit_round(5)
  first = figures(tab)
  tab.type("Up", "Exit angle")
  point(tab, 0, 0)
  expect tab.texts(readout)[1] == "No collision. Mismatch 265 cm wide"
  point(tab, 7, 8)
  expect tab.texts(readout)[1] == "Goes in. Mismatch 107%"
  point(tab, 8, 6)
  expect tab.texts(readout) == ["Throw angle 26.0°, Exit angle 22.0°", "Closed. Mismatch 79%"]

  click(tab, 8, 6)
  tab.click("Fine")
  click(tab, -3, 3)
  expect figures(tab) == ["25.7°", "220 cm/s", "0.94 s", "−49 cm", "22.3°", "400 cm/s"]
  expect tab.texts(mismatch) == ["62%"] and tab.is_visible("Postmarks 0/7")
  mail(tab)
  expect tab.texts(css(".sorter")) == ["Sorted by hand"]
  for button in ["Keep tuning", "Undo", "Undo"] { tab.click(button) }
  expect figures(tab) == first and tab.is_disabled("Undo")
}

test "pointing changes nothing, and its preview goes when the pointer or the focus does" {
  tab = open_tab("/")
  tab.click("Assist")
  saved = tab.stored(:local, "progress")
  point(tab, 3, 3)
  expect tab.count(css(".preview")) == 2 and tab.texts(mismatch) == ["225%"]
  tab.hover("Mail it")
  expect tab.count(css(".preview")) == 0
  walk(tab, -14, 1)
  expect tab.texts(readout)[0] == "Throw angle −12.0°, Throw speed 424 cm/s"
  tab.press("tab")
  expect tab.count(css(".preview")) == 0 and tab.stored(:local, "progress") == saved
  expect tab.is_visible("Apply") and tab.is_disabled("Undo")
}

test "a cell that's blank, dimmed or in the middle changes nothing" {
  tab = visit_round(2)
  click(tab, -8, 1)
  expect tab.texts(readout) == ["That’s beyond a dial’s range."] and tab.is_disabled("Undo")
  for button in ["Pin Throw angle", "Assist"] { tab.click(button) }
  click(tab, 0, 0)
  click(tab, 11, -7)
  tab.press("enter")
  expect tab.texts(readout)[1] == "First class. Mismatch 8% (pinned)"
  expect figures(tab)[..2] == ["−25.0°", "330 cm/s"] and tab.is_visible("Apply")
  click(tab, 0, -7)
  expect figures(tab)[..2] == ["−25.0°", "190 cm/s"]
}

test "a pick withdraws an offer and calls back a parcel, but doesn't clear the mark" {
  tab = open_tab("/")
  for button in ["Fine", "Assist", "Apply", "Assist", "Mail it"] { tab.click(button) }
  walk(tab, 0, 1)
  expect tab.is_visible("Skip") and tab.is_visible("Apply")
  for _ in 0..2 { tab.press("enter") }
  expect tab.value("Throw speed") == "405" and tab.count(note) == 0
  mail(tab)
  expect tab.texts(css(".sorter")) == ["Clerk assisted"]
}

test "a tap picks once, and so does a double click" {
  tab = open_tab("/")
  tab.finger_down(cells, 2.5, -0.5)
  tab.finger_up()
  expect figures(tab)[..2] == ["16.0°", "424 cm/s"]
  point(tab, -3, 0)
  tab.double_click(cells)
  expect figures(tab)[..2] == ["10.0°", "424 cm/s"]
}

test "a click that takes a typed setting doesn't pick the cell that has moved under it" {
  tab = open_tab("/")
  tab.type("Throw angle setting", "0")
  click(tab, 2, 1)
  expect figures(tab)[..2] == ["0.0°", "404 cm/s"]
}

test "on the very edge of a cell, a click picks the one that the readout gave" {
  set_time_limit(2m)
  tab = open_tab("/")
  tab.click("Fine")
  for hair in -5..=5 {
    tab.point_at(cells, 3.0 + F64(hair) / 50.0, 2.0 + F64(hair) / 50.0)
    shown = tab.texts(readout)[0]
    click_in_place(tab)
    expect shown == "Throw angle {figures(tab)[0]}, Throw speed {figures(tab)[1]}"
  }
}

test "picking any cell gives the settings, mismatch and paths that it showed, and nothing else" {
  set_time_limit(3m)
  var rng = random.new(each(1..=2))
  tab = open_tab("/")
  for number in 1..=7 {
    open_round(tab, number)
    var dials = Dial.all.map(dial => dial)
    rng.shuffle(edit dials)
    tab.type("Across", dial_name(dials[0]))
    tab.type("Up", dial_name(dials[1]))
    tab.click(["Wide", "Near", "Fine"][rng.below(3)])
    before = figures(tab)
    walk(tab, rng.below(9) - 4, [-2, -1, 1, 2][rng.below(4)])

    shown = (tab.texts(readout)[0], tab.texts(css("#readout strong")), paths(tab, "preview"))
    tab.press("enter")
    after = figures(tab)
    settings = dials[..2].map(dial => "{dial_name(dial)} {after[Int(dial)]}").join(", ")
    expect shown == (settings, tab.texts(mismatch), paths(tab, "course"))
    expect dials[2..].all(dial => after[Int(dial)] == before[Int(dial)])
  }
}

fn open_at_bottom(width: Int) -> BrowserTab {
  tab = open_tab("/")
  tab.resize(width, 800)
  tab.scroll_by(css("h1"), 0.0, 2000.0)
  tab
}

test "in a window about 900 wide, a jump from the lower left cell picks the one that it names" {
  set_time_limit(2m)
  tab = open_at_bottom(each(900, 897, 930, 960))
  before = tab.bounding_boxes(css(".cells, .chart"))
  point(tab, -12, -12)
  expect tab.bounding_boxes(css(".cells, .chart")) == before
  tab.scroll_by(cells, 0.0, 2000.0)

  point(tab, 0, 4)
  expect tab.texts(readout) == ["Throw angle 12.0°, Throw speed 484 cm/s", "Goes in. Mismatch 249%"]
  expect tab.bounding_boxes(css(".cells, .chart")) == before
  click_in_place(tab)
  expect figures(tab)[..2] == ["12.0°", "484 cm/s"] and tab.texts(mismatch) == ["249%"]
}

const landmarks = css("main, .stage, .docket, .chart, .cells, .choices, #readout, .cell-key")

fn holds(outer: BoundingBox, inner: BoundingBox) -> Bool {
  outer.y <= inner.y + 0.1 and inner.y + inner.height <= outer.y + outer.height + 0.1
}

// Each of these gives some of the longest readouts, and one walk goes beyond a dial's range.
test "at any size, reaching a cell moves nothing, and its readout shows in full" {
  set_time_limit(5m)
  (across, up, dials) = each(
    ("Throw angle", "Throw speed", [-380, 100, -200, 21, 11, 382]),
    ("Exit position", "Throw speed", [120, 100, -200, -60, 11, 382]),
  )

  tab = open_plan(1, dials)
  tab.type("Across", across)
  tab.type("Up", up)
  tab.click("Pin Throw speed")
  for width in [280, 320, 390, 512, 540, 700, 897, 930, 960, 1000, 1060, 1248, 1920] {
    tab.resize(width, if width == 700 { 390 } else { 800 })
    tab.focus("Chart cells")
    before = tab.bounding_boxes(landmarks)
    for key in ["", "down", "down", "left", "left"] {
      if key != "" { tab.press(key) }
      expect tab.bounding_boxes(landmarks) == before
      box = tab.bounding_box(css("#readout"))
      expect tab.bounding_boxes(readout).all(line => holds(box, line))
    }

    expect not tab.overflows_horizontally(css("#readout"))
    tab.press("tab")
  }
}

type Interruption = nothing | arrow_key | enter | scroll | resize

test "whatever happens while the pointer rests, a click gives the settings in the readout" {
  set_time_limit(2m)
  tab = open_at_bottom(900)
  tab.focus("Chart cells")
  point(tab, 2, 3)
  match each(Interruption.all) {
    :nothing => {}
    :arrow_key => tab.press("left")
    :enter => tab.press("enter")
    :scroll => tab.scroll_by(cells, 0.0, -20.0)
    :resize => tab.resize(930, 800)
  }

  shown = tab.texts(readout)[0]
  click_in_place(tab)
  expect shown == "Throw angle {figures(tab)[0]}, Throw speed {figures(tab)[1]}"
}
