import test_tabs { css, open_tab }
import ./steps { figures, open_plan, plan_square_hit }

with test_tabs

const note = css(".note")

test "an offer changes nothing until it's applied, and then does just what it said" {
  tab = open_tab("/")
  before = figures(tab)
  tab.click("Assist")
  expect figures(tab) == before
  expect tab.texts(css(".note li")) == ["Exit time 0.50 s → −0.40 s"]
  [from, to] = tab.texts(css(".promise strong")) else panic("it made no promise")
  expect tab.texts(css(".mismatch")) == [from]
  advised_path = tab.attribute(css(".advised"), "d")
  expect tab.texts(css(".legend li")).has("The clerk’s path")

  tab.click("Apply")
  expect tab.value("Exit time") == "-40" and tab.texts(css(".mismatch")) == [to]
  expect tab.attribute(css(".course.younger"), "d") == advised_path
  expect tab.count(note) == 0 and tab.is_focused("Assist")
  tab.click("Undo")
  expect figures(tab) == before
}

test "an offer can be turned down" {
  tab = plan_square_hit()
  tab.click("Assist")
  tab.click("No thanks")
  expect tab.count(note) == 0 and tab.texts(css(".mismatch")) == ["188%"]
}

test "an offer is withdrawn when the plan that it was for changes" {
  tab = plan_square_hit()
  tab.click("Assist")
  expect tab.count(note) == 1
  tab.click(each("Exit speed up", "Undo", "Start over", "Round 3"))
  expect tab.count(note) == 0
}

test "each offer lowers the mismatch that shows, until the clerk says that it can't" {
  tab = plan_square_hit()
  var percent = 188
  loop {
    tab.click("Assist")
    if not tab.is_visible("Apply") { break }
    tab.click("Apply")
    shown = tab.texts(css(".mismatch"))[0].replace("%", "").to_int() else panic("it now misses")
    expect shown < percent
    percent = shown
  }

  expect percent <= 25
  expect tab.texts(note) == ["None of the clerk’s trial runs did better than this."]
}

test "for a parcel that misses, the clerk finds a way into the chute" {
  tab = open_tab("/")
  tab.click("Round {each(2..=7)}")
  expect tab.count(css(".marker")) == 0
  tab.click("Assist")
  expect tab.has_text(note, "this got the parcel into the chute")
  tab.click("Apply")
  expect tab.count(css(".marker")) == 3
}

test "for a parcel that's late, the clerk's note says how short it was" {
  tab = open_plan(2, [80, 120, 60, 10, -270, 300])
  tab.click("Assist")
  expect tab.has_text(note, "this got the parcel into the chute")
  [to, from] = tab.texts(css(".promise strong")) else panic("it made no promise")
  tab.click("Apply")
  expect from == "5 cm short" and tab.texts(css(".mismatch")) == [to]
}

test "an offer that turns all six dials is wholly in sight" {
  tab = open_plan(5, [326, 220, 94, -54, 100, 400])
  tab.click("Assist")
  lines = tab.bounding_boxes(css(".note li"))
  expect lines.size == 6 and lines.all(line => line.y + line.height <= 800.0)
  expect tab.bounding_box(css(".chart")).y >= 0.0
}
