// The chute takes a parcel only once, and the page says so.
import random
import test_tabs { css, open_tab }
import ./rules/plan { Dial, Plan }
import ./rules/room { Room }
import ./rules/rounds { Round }
import ./rules/vector { Vector }
import ./steps { figures, open_plan, open_round, set_dials, settings_of, stage }

with test_tabs

const label = css(".stage text", text: "Already mailed")
const blue_goes_in = [-321, 150, 26, 0, 10, 497]

test "a blue parcel that slides into the chute is labeled, and its loop stands" {
  tab = open_plan(6, blue_goes_in)
  expect tab.is_visible(label) and tab.texts(css(".mismatch")) == ["81%"]
  tab.click("Mail it")
  expect tab.is_visible(label)
  tab.click("Skip")
  tab.click("Keep tuning")
  expect tab.is_visible("Round 6 (postmarked)")

  set_dials(tab, [-298, 150, 45, 8, -10, 476])
  expect not tab.is_visible(label) and tab.texts(css(".mismatch")) == ["8%"]
}

test "the help says that the chute takes a parcel only once" {
  tab = open_tab("/")
  tab.click("How to play")
  expect tab.has_text(css("dialog"), "The chute takes a parcel only once")
}

fn blue_end(room: Room, plan: Plan) -> Vector { room.play(plan).older.end().position }

// Random plans whose blue paths end on the IN mouth's edge of the floor, in order along that edge.
// Each comes with how far from the middle of the mouth it ends.
fn plans_along_edge(round: Round) -> List<(F64, Plan)> {
  room = round.puzzle.room
  var rng = random.new(1), plan = round.puzzle.first_plan, found = List<(F64, Plan)>()
  for _ in 0..20_000 {
    for dial in Dial.all {
      plan = plan.turned(dial, dial.low + rng.below(dial.high - dial.low + 1))
    }

    offset = blue_end(room, plan) - room.inlet.center
    (along, depth) = if room.inlet.side is :top | :bottom {
      (offset.x, offset.y)
    } else {
      (offset.y, offset.x)
    }

    if depth.abs() < 1e-6 { found.push((along, plan)) }
  }

  found.sorted_by(it => it.0)
}

test "in each round, the label is at the blue path's end just when that's in the mouth, and fits a phone" {
  set_time_limit(3m)
  round = each(Round.all)
  plans = plans_along_edge(round)
  first = plans.find_where(it => it.0 >= -90.0) else panic("none went in")
  last = plans.find_last_where(it => it.0 <= 90.0) else panic("none went in")
  expect first <= last

  tab = open_tab("/")
  tab.resize(320, 700)
  open_round(tab, round.number())
  for (along, plan) in [first - 1, first, last, last + 1].filter_map(i => plans.get(i)) {
    set_dials(tab, settings_of(plan))
    expect tab.is_visible(label) == (along.abs() <= 90.0)
    if along.abs() > 90.0 { continue }

    (words, floor) = (tab.bounding_box(label), tab.bounding_box(css(`[fill="url(#parquet)"]`)))
    expect words.height >= 13.0
    expect floor.x <= words.x and words.x + words.width <= floor.x + floor.width
    expect floor.y <= words.y and words.y + words.height <= floor.y + floor.height

    end = Vector(floor.x, floor.y) + blue_end(round.puzzle.room, plan) * (floor.width / 900.0)
    expect words.x - 12.0 <= end.x <= words.x + words.width + 12.0
    expect words.y - 12.0 <= end.y <= words.y + words.height + 12.0
  }
}

// The throw's arrow ends at (176.2, 292.9), and this picks it up 20 cm higher, among the words.
test "the label doesn't get in the way of dragging" {
  tab = open_plan(6, [-400, 600, 300, 44, -58, 400])
  expect tab.attribute(css(".already-mailed"), "transform") == some("translate(0 325)")
  expect tab.attribute(label, "transform") == some("translate(20 -55)")
  tab.point_at(stage, 176.2, 272.9)
  tab.pointer_down()
  tab.point_at(stage, 380.0, 320.0)
  tab.pointer_up()
  expect figures(tab)[..2] == ["9.0°", "250 cm/s"]
}
