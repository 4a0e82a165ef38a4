// Pointing at the chart's cells, and picking them.
import random
import test_tabs { BrowserTab, css, open_tab }
import ./rules/plan { Dial }
import ./steps { figures, mail, note, open_round, visit_round }
import ./views/units { dial_name }

with test_tabs

const cells = css(".cells")
const readout = css("#readout p")
const mismatch = css(".mismatch")

fn point(tab: BrowserTab, right: Int, up: Int) {
  tab.point_at(cells, F64(right) + 0.5, 0.5 - F64(up))
}

fn click(tab: BrowserTab, right: Int, up: Int) {
  point(tab, right, up)
  tab.pointer_down()
  tab.pointer_up()
}

fn walk(tab: BrowserTab, right: Int, up: Int) {
  tab.focus("Chart cells")
  for _ in 0..right.abs() {
    tab.press(if right < 0 { "left" } else { "right" })
  }

  for _ in 0..up.abs() {
    tab.press(if up < 0 { "down" } else { "up" })
  }
}

fn paths(tab: BrowserTab, class: Str) -> List<Text?> {
  ["younger", "older"].map(age => tab.attribute(css(".{class}.{age}"), "d"))
}

test "two picks close round 5, and mailing it earns a red postmark" {
  tab = visit_round(5)
  first = figures(tab)
  tab.type("Up", "Exit angle")
  point(tab, 0, 0)
  expect tab.texts(readout)[1] == "No collision. Mismatch 265 cm wide"
  point(tab, 7, 8)
  expect tab.texts(readout)[1] == "Goes in. Mismatch 107%"
  point(tab, 8, 6)
  expect tab.texts(readout) == ["Throw angle 26.0°, Exit angle 22.0°", "Closed. Mismatch 79%"]

  click(tab, 8, 6)
  tab.click("Fine")
  click(tab, -3, 3)
  expect figures(tab) == ["25.7°", "220 cm/s", "0.94 s", "−49 cm", "22.3°", "400 cm/s"]
  expect tab.texts(mismatch) == ["62%"] and tab.is_visible("Postmarks 0/7")
  mail(tab)
  expect tab.texts(css(".sorter")) == ["Sorted by hand"]
  for button in ["Keep tuning", "Undo", "Undo"] { tab.click(button) }
  expect figures(tab) == first and tab.is_disabled("Undo")
}

test "pointing changes nothing, and its preview goes when the pointer or the focus does" {
  tab = open_tab("/")
  tab.click("Assist")
  saved = tab.stored(:local, "progress")
  point(tab, 3, 3)
  expect tab.count(css(".preview")) == 2 and tab.texts(mismatch) == ["225%"]
  tab.hover("Mail it")
  expect tab.count(css(".preview")) == 0
  walk(tab, -14, 1)
  expect tab.texts(readout)[0] == "Throw angle −12.0°, Throw speed 424 cm/s"
  tab.press("tab")
  expect tab.count(css(".preview")) == 0 and tab.stored(:local, "progress") == saved
  expect tab.is_visible("Apply") and tab.is_disabled("Undo")
}

test "a cell that's blank, dimmed or in the middle changes nothing" {
  tab = visit_round(2)
  click(tab, -8, 1)
  expect tab.texts(readout) == ["That’s beyond a dial’s range."] and tab.is_disabled("Undo")
  for button in ["Pin Throw angle", "Assist"] { tab.click(button) }
  click(tab, 0, 0)
  click(tab, 11, -7)
  tab.press("enter")
  expect tab.texts(readout)[1] == "First class. Mismatch 8% (pinned)"
  expect figures(tab)[..2] == ["−25.0°", "330 cm/s"] and tab.is_visible("Apply")
  click(tab, 0, -7)
  expect figures(tab)[..2] == ["−25.0°", "190 cm/s"]
}

test "a pick withdraws an offer and calls back a parcel, but doesn't clear the mark" {
  tab = open_tab("/")
  for button in ["Fine", "Assist", "Apply", "Assist", "Mail it"] { tab.click(button) }
  walk(tab, 0, 1)
  expect tab.is_visible("Skip") and tab.is_visible("Apply")
  for _ in 0..2 { tab.press("enter") }
  expect tab.value("Throw speed") == "405" and tab.count(note) == 0
  mail(tab)
  expect tab.texts(css(".sorter")) == ["Clerk assisted"]
}

test "a tap picks once, and so does a double click" {
  tab = open_tab("/")
  tab.finger_down(cells, 2.5, -0.5)
  tab.finger_up()
  expect figures(tab)[..2] == ["16.0°", "424 cm/s"]
  point(tab, -3, 0)
  tab.double_click(cells)
  expect figures(tab)[..2] == ["10.0°", "424 cm/s"]
}

test "a click that takes a typed setting doesn't pick the cell that has moved under it" {
  tab = open_tab("/")
  tab.type("Throw angle setting", "0")
  click(tab, 2, 1)
  expect figures(tab)[..2] == ["0.0°", "404 cm/s"]
}

test "on the very edge of a cell, a click picks the one that the readout gave" {
  set_time_limit(2m)
  tab = open_tab("/")
  tab.click("Fine")
  for hair in -5..=5 {
    tab.point_at(cells, 3.0 + F64(hair) / 50.0, 2.0 + F64(hair) / 50.0)
    shown = tab.texts(readout)[0]
    tab.pointer_down()
    tab.pointer_up()
    expect shown == "Throw angle {figures(tab)[0]}, Throw speed {figures(tab)[1]}"
  }
}

test "picking any cell gives the settings, mismatch and paths that it showed, and nothing else" {
  set_time_limit(3m)
  var rng = random.new(each(1..=2))
  tab = open_tab("/")
  for number in 1..=7 {
    open_round(tab, number)
    var dials = Dial.all.map(dial => dial)
    rng.shuffle(edit dials)
    tab.type("Across", dial_name(dials[0]))
    tab.type("Up", dial_name(dials[1]))
    tab.click(["Wide", "Near", "Fine"][rng.below(3)])
    before = figures(tab)
    walk(tab, rng.below(9) - 4, [-2, -1, 1, 2][rng.below(4)])

    shown = (tab.texts(readout)[0], tab.texts(css("#readout strong")), paths(tab, "preview"))
    tab.press("enter")
    after = figures(tab)
    settings = dials[..2].map(dial => "{dial_name(dial)} {after[Int(dial)]}").join(", ")
    expect shown == (settings, tab.texts(mismatch), paths(tab, "course"))
    expect dials[2..].all(dial => after[Int(dial)] == before[Int(dial)])
  }
}
