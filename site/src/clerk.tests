import test_tabs { css, open_tab }
import ./rules/plan { Dial }
import ./steps { figures, mail, mismatch_percent, note, open_plan, plan_square_hit, visit_round }
import ./views/units { dial_name }

with test_tabs

test "an offer changes nothing until it's applied, and then does just what it said" {
  tab = open_tab("/")
  before = figures(tab)
  tab.click("Assist")
  expect figures(tab) == before
  expect tab.texts(css(".note li")) == ["Exit time 0.50 s → −0.40 s"]
  [from, to] = tab.texts(css(".promise strong")) else panic("it made no promise")
  expect tab.texts(css(".mismatch")) == [from]
  advised_path = tab.attribute(css(".advised"), "d")
  expect tab.texts(css(".legend li")).has("The clerk’s path")

  tab.click("Apply")
  expect tab.value("Exit time") == "-40" and tab.texts(css(".mismatch")) == [to]
  expect tab.attribute(css(".course.younger"), "d") == advised_path
  expect tab.count(note) == 0 and tab.is_focused("Assist")
  tab.click("Undo")
  expect figures(tab) == before
}

test "an offer can be turned down" {
  tab = plan_square_hit()
  tab.click("Assist")
  tab.click("No thanks")
  expect tab.count(note) == 0 and tab.texts(css(".mismatch")) == ["188%"]
}

test "an offer is withdrawn when the plan that it was for changes" {
  tab = plan_square_hit()
  tab.click("Assist")
  expect tab.count(note) == 1
  tab.click(each("Exit speed up", "Undo", "Start over", "Round 3"))
  expect tab.count(note) == 0
}

test "each offer lowers the mismatch that shows, until the clerk says that it can't" {
  tab = plan_square_hit()
  var percent = 188
  loop {
    tab.click("Assist")
    if not tab.is_visible("Apply") { break }
    tab.click("Apply")
    shown = mismatch_percent(tab) else panic("it now misses")
    expect shown < percent
    percent = shown
  }

  expect percent <= 25
  expect tab.texts(note) == ["None of the clerk’s trial runs did better than this."]
}

test "for a parcel that misses, the clerk finds a way into the chute" {
  tab = visit_round(each(2..=7))
  expect tab.count(css(".marker")) == 0
  tab.click("Assist")
  expect tab.has_text(note, "this got the parcel into the chute")
  tab.click("Apply")
  expect tab.count(css(".marker")) == 3
}

test "for a parcel that's late, the clerk's note says how short it was" {
  tab = open_plan(2, [80, 120, 60, 10, -270, 300])
  tab.click("Assist")
  expect tab.has_text(note, "this got the parcel into the chute")
  [to, from] = tab.texts(css(".promise strong")) else panic("it made no promise")
  tab.click("Apply")
  expect from == "5 cm short" and tab.texts(css(".mismatch")) == [to]
}

test "an offer that turns all six dials is wholly in sight" {
  tab = open_plan(5, [326, 220, 94, -54, 100, 400])
  tab.click("Assist")
  lines = tab.bounding_boxes(css(".note li"))
  expect lines.size == 6 and lines.all(line => line.y + line.height <= 800.0)
  expect tab.bounding_box(css(".chart")).y >= 0.0
}

test "advice comes in round figures, and the other dials keep their settings" {
  tab = open_tab("/")
  tab.click("Assist")
  expect tab.texts(css(".note li")) == ["Exit time 0.50 s → −0.40 s"]
  expect tab.texts(css(".promise strong")) == ["225%", "38%"]
  for button in ["Apply", "Assist"] { tab.click(button) }
  expect tab.texts(css(".note li")) == ["Exit time −0.40 s → −0.30 s"]
  expect tab.texts(css(".promise strong")) == ["38%", "10%"]
  tab.click("Apply")
  expect figures(tab) == ["12.0°", "404 cm/s", "−0.30 s", "21 cm", "1.1°", "382 cm/s"]
  mail(tab)
  expect tab.texts(css(".sorter")) == ["Clerk assisted"] and tab.is_visible("★ First class ★")
}

test "the note, its promise, the green path and Apply all go by the rounded advice" {
  tab = open_plan(3, [76, 158, 152, 44, -210, 300])
  before = figures(tab)
  tab.click("Assist")
  expect tab.texts(css(".note li")) == [
    "Throw angle 7.6° → 9.0°",
    "Throw speed 158 cm/s → 160 cm/s",
    "Exit time 1.52 s → 1.50 s",
    "Exit position 44 cm → 40 cm",
    "Exit angle −21.0° → −19.0°",
    "Exit speed 300 cm/s → 380 cm/s",
  ]
  expect tab.texts(css(".promise strong")) == ["495%", "170%"]
  advised_path = tab.attribute(css(".advised"), "d")

  tab.click("Apply")
  expect figures(tab) == ["9.0°", "160 cm/s", "1.50 s", "40 cm", "−19.0°", "380 cm/s"]
  expect tab.texts(css(".mismatch")) == ["170%"]
  expect tab.attribute(css(".course.younger"), "d") == advised_path
  tab.click("Undo")
  expect figures(tab) == before and tab.texts(css(".mismatch")) == ["495%"]
}

test "a dial that rounds back to where it is isn't listed" {
  tab = open_plan(2, [20, 170, 30, -40, -130, 410])
  tab.click("Assist")
  expect tab.texts(css(".note li")) == [
    "Throw speed 170 cm/s → 180 cm/s",
    "Exit angle −13.0° → −14.0°",
    "Exit speed 410 cm/s → 425 cm/s",
  ]
  expect tab.texts(css(".promise strong")) == ["56%", "23%"]
}

test "a way into the chute is rounded, but not advice that would then miss it" {
  tab = visit_round(7)
  tab.click("Assist")
  expect tab.texts(css(".own")) == ["402 cm wide"]
  expect tab.texts(css(".note li")) == ["Throw angle 0.0° → 29.0°"]
  expect tab.texts(css(".promise"))
    == ["In a trial run, this got the parcel into the chute, with a mismatch of 536%."]

  // At 310 cm/s it would be 24 cm wide.
  for button in ["Apply", "Assist"] { tab.click(button) }
  expect tab.texts(css(".note li")) == ["Throw speed 300 cm/s → 308 cm/s"]
  expect tab.texts(css(".promise strong")) == ["536%", "410%"]
}

test "Apply sets just the figures that the note shows, at every offer in every round" {
  set_time_limit(2m)
  tab = visit_round(each(1..=7))
  tab.click("Assist")
  while tab.is_visible("Apply") {
    (before, shown) = (figures(tab), tab.texts(css(".note li")))
    tab.click("Apply")
    after = figures(tab)
    changed = Dial.all.filter(dial => after[Int(dial)] != before[Int(dial)])
    expect not shown.is_empty()
      and shown == changed.map(dial => "{dial_name(dial)} {before[Int(dial)]} → {after[Int(dial)]}")
    tab.click("Assist")
  }

  expect tab.count(css(".within")) == 3
}
