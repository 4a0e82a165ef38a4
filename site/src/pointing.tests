// Pointing at the chart moves nothing, and a click picks the cell that the readout names.
import test_tabs { BoundingBox, BrowserTab, css, open_tab }
import ./steps { figures }

with test_tabs

const cells = css(".cells")
const readout = css("#readout p")

fn open_at_bottom(width: Int) -> BrowserTab {
  tab = open_tab("/")
  tab.resize(width, 800)
  tab.scroll_by(css("h1"), 0.0, 2000.0)
  tab
}

fn point(tab: BrowserTab, right: Int, up: Int) {
  tab.point_at(cells, F64(right) + 0.5, 0.5 - F64(up))
}

test "in a window about 900 wide, a jump from the lower left cell picks the one that it names" {
  set_time_limit(2m)
  tab = open_at_bottom(each(900, 897, 930, 960))
  before = tab.bounding_boxes(css(".cells, .chart"))
  point(tab, -12, -12)
  expect tab.bounding_boxes(css(".cells, .chart")) == before
  tab.scroll_by(cells, 0.0, 2000.0)

  point(tab, 0, 4)
  expect tab.texts(readout) == ["Throw angle 12.0°, Throw speed 484 cm/s", "Goes in. Mismatch 249%"]
  expect tab.bounding_boxes(css(".cells, .chart")) == before
  tab.pointer_down()
  tab.pointer_up()
  expect figures(tab)[..2] == ["12.0°", "484 cm/s"] and tab.texts(css(".mismatch")) == ["249%"]
}
