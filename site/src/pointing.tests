// Pointing at the chart moves nothing, and a click picks the cell that the readout names.
import test_tabs { BoundingBox, BrowserTab, css, open_tab }
import ./steps { figures, open_plan }

with test_tabs

const cells = css(".cells")
const readout = css("#readout p")

fn open_at_bottom(width: Int) -> BrowserTab {
  tab = open_tab("/")
  tab.resize(width, 800)
  tab.scroll_by(css("h1"), 0.0, 2000.0)
  tab
}

fn point(tab: BrowserTab, right: Int, up: Int) {
  tab.point_at(cells, F64(right) + 0.5, 0.5 - F64(up))
}

test "in a window about 900 wide, a jump from the lower left cell picks the one that it names" {
  set_time_limit(2m)
  tab = open_at_bottom(each(900, 897, 930, 960))
  before = tab.bounding_boxes(css(".cells, .chart"))
  point(tab, -12, -12)
  expect tab.bounding_boxes(css(".cells, .chart")) == before
  tab.scroll_by(cells, 0.0, 2000.0)

  point(tab, 0, 4)
  expect tab.texts(readout) == ["Throw angle 12.0°, Throw speed 484 cm/s", "Goes in. Mismatch 249%"]
  expect tab.bounding_boxes(css(".cells, .chart")) == before
  tab.pointer_down()
  tab.pointer_up()
  expect figures(tab)[..2] == ["12.0°", "484 cm/s"] and tab.texts(css(".mismatch")) == ["249%"]
}

const landmarks = css("main, .stage, .docket, .chart, .cells, .choices, #readout, .cell-key")

fn holds(outer: BoundingBox, inner: BoundingBox) -> Bool {
  outer.y <= inner.y + 0.1 and inner.y + inner.height <= outer.y + outer.height + 0.1
}

// Each of these gives some of the longest readouts, and one walk goes beyond a dial's range.
test "at any size, reaching a cell moves nothing, and its readout shows in full" {
  set_time_limit(5m)
  (across, up, dials) = each(
    ("Throw angle", "Throw speed", [-380, 100, -200, 21, 11, 382]),
    ("Exit position", "Throw speed", [120, 100, -200, -60, 11, 382]),
  )

  tab = open_plan(1, dials)
  tab.type("Across", across)
  tab.type("Up", up)
  tab.click("Pin Throw speed")
  for width in [280, 320, 390, 512, 540, 700, 897, 930, 960, 1000, 1060, 1248, 1920] {
    tab.resize(width, if width == 700 { 390 } else { 800 })
    tab.focus("Chart cells")
    before = tab.bounding_boxes(landmarks)
    for key in ["", "down", "down", "left", "left"] {
      if key != "" { tab.press(key) }
      expect tab.bounding_boxes(landmarks) == before
      box = tab.bounding_box(css("#readout"))
      expect tab.bounding_boxes(readout).all(line => holds(box, line))
    }

    expect not tab.overflows_horizontally(css("#readout"))
    tab.press("tab")
  }
}

type Interruption = nothing | arrow_key | enter | scroll | resize

test "whatever happens while the pointer rests, a click gives the settings in the readout" {
  set_time_limit(2m)
  tab = open_at_bottom(900)
  tab.focus("Chart cells")
  point(tab, 2, 3)
  match each(Interruption.all) {
    :nothing => {}
    :arrow_key => tab.press("left")
    :enter => tab.press("enter")
    :scroll => tab.scroll_by(cells, 0.0, -20.0)
    :resize => tab.resize(930, 800)
  }

  shown = tab.texts(readout)[0]
  tab.pointer_down()
  tab.pointer_up()
  expect shown == "Throw angle {figures(tab)[0]}, Throw speed {figures(tab)[1]}"
}
