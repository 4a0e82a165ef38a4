import test_tabs { BrowserTab, css, open_tab }
import ./steps { open_round, stage, visit_round }

with test_tabs

// The cells that have a class, as (right, up). Each is drawn as "M{right} {-up} …".
fn spots(tab: BrowserTab, class: Str) -> List<(Int, Int)> {
  shapes = tab.attribute(css(".cells .{class}"), "d") else panic("it has no shape")
  shapes.split('M').filter_map(shape => {
    [x, y, ..] = shape.split(' ').list() else return none
    (try x.to_int(), -(try y.to_int()))
  })
}

fn going_in(tab: BrowserTab) -> List<(Int, Int)> {
  [0, 1, 2, 3, 4].flat_map(shade => spots(tab, "goes_in.shade-{shade}"))
}

fn drawn_spots(tab: BrowserTab) -> List<(Int, Int)> {
  others = ["first_class", "closed", "jams", "collides", "nothing"]
  going_in(tab) + others.flat_map(class => spots(tab, class))
}

test "the chart starts at Wide, draws each cell in range once, and marks those that close" {
  tab = visit_round(2)
  expect tab.texts(css(".plot p"))
    == ["Throw speed, 20 cm/s a cell →", "Throw angle, 2.0° a cell →"]
  drawn = drawn_spots(tab)
  expect drawn.size == 500 and Set.of(drawn).size == 500 and drawn.all(spot => spot.0 >= -7)

  (first_class, closed) = (spots(tab, "first_class"), spots(tab, "closed"))
  expect first_class.size == 2 and first_class.has((11, -7)) and spots(tab, "star") == first_class
  expect closed.size == 6 and closed.has((-2, -4)) and spots(tab, "dot") == closed
  expect tab.texts(css(".cell-key li"))[1..7]
    == ["First class", "Closed", "Goes in (darker is closer)", "Jams", "Collides", "No collision"]
}

test "round 1's top three rows are blank, and the key says why" {
  tab = open_tab("/")
  expect drawn_spots(tab).size == 22 * 25 and drawn_spots(tab).all(spot => spot.1 <= 9)
  expect tab.texts(css(".cell-key li:has(.blank)")) == ["Out of range"]
}

test "a cell that goes in is shaded by its mismatch, and the middle follows the plan" {
  tab = open_tab("/")
  expect tab.texts(css(".own")) == ["225%"] and spots(tab, "goes_in.shade-1").has((0, 0))
  tab.type("Exit time", "10")
  expect tab.texts(css(".own")) == ["116%"] and spots(tab, "goes_in.shade-0").has((0, 0))
  tab.type("Exit time", "-28")
  expect tab.texts(css(".own")) == ["6%"] and spots(tab, "first_class").has((0, 0))
}

test "the two dials are always different" {
  tab = open_tab("/")
  tab.type("Across", "Throw speed")
  tab.click("Near")
  expect tab.value("Up") == "aim" and tab.is_disabled("Undo")
  expect tab.texts(css(".plot p")) == ["Throw angle, 0.5° a cell →", "Throw speed, 5 cm/s a cell →"]
}

test "just the cells that would move a pinned dial are dimmed" {
  tab = visit_round(2)
  for button in ["Pin Exit time", "Pin Throw angle"] { tab.click(button) }
  dimmed = spots(tab, "dimmed")
  expect dimmed.size == 19 * 25 and dimmed.all(spot => spot.0 != 0)
}

test "the chart can be put away, which gives the floor its room back" {
  tab = open_tab("/")
  tab.click("Fine")
  tab.click("Put the chart away")
  expect tab.count(css(".cells")) == 0 and tab.is_focused("Chart")
  expect tab.bounding_box(stage).width == 816.0
  tab.click("Chart")
  expect tab.attribute("Fine", "aria-pressed") == some("true")
}

test "the chart's choices stay from round to round, but not from visit to visit" {
  tab = open_tab("/")
  tab.type("Up", "Exit angle")
  tab.click("Fine")
  open_round(tab, 5)
  expect tab.texts(css(".plot p")) == ["Exit angle, 0.1° a cell →", "Throw angle, 0.1° a cell →"]

  tab.click("Put the chart away")
  tab.reload()
  expect tab.texts(css(".room h2")) == ["Forwarding"]
  expect tab.attribute("Wide", "aria-pressed") == some("true")
  expect tab.value("Across") == "aim" and tab.value("Up") == "speed"
}

fn check_in_sight(tab: BrowserTab, width: F64, selectors: [Str]) {
  boxes = selectors.map(selector => tab.bounding_box(css(selector)))
  for i, box in boxes {
    expect box.x >= 0.0 and box.x + box.width <= width
    expect box.y >= 0.0 and box.y + box.height <= 800.0
    expect not boxes[..i].any(other => other.overlaps(box))
  }
}

test "at 1280 by 800, the chart, floor and gauges are in sight together" {
  tab = open_tab("/")
  tab.resize(1280, 800)
  for number in 1..=7 {
    open_round(tab, number)
    check_in_sight(tab, 1280.0, [".chart", ".stage", ".gauges", ".mismatch", ".timeline"])
  }
}

test "at 390 by 800, so are the chart and the mismatch, under the floor" {
  tab = visit_round(5)
  tab.resize(390, 800)
  tab.scroll_by(css("h1"), 0.0, tab.bounding_box(css(".chart")).y - 258.0)
  check_in_sight(tab, 390.0, [".stage", ".chart"])
  expect tab.texts(css(".own")) == ["265 cm wide"] and not tab.overflows_horizontally(css(".chart"))
}

test "at 390 by 800, none of the key is cut off on a fresh visit" {
  tab = open_tab("/")
  tab.resize(390, 800)
  tab.scroll_by(css("h1"), 0.0, tab.bounding_box(css(".chart")).y - 258.0)
  expect tab.count(css(".cell-key li")) == 9
  entries = List.filled_by(9, i => ".cell-key li:nth-child({i + 1})")
  check_in_sight(tab, 390.0, entries.map(entry => entry[..]))
}
