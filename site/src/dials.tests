import test_tabs { BrowserTab, css, open_tab, wait }
import ./rules/plan { Dial }
import ./rules/rounds { Round }
import ./rules/trial { Trial }
import ./steps { figures, open_plan, open_round, plan_square_hit, settings_of }

with test_tabs

test "each slider sets its own number, and shows it in its own unit" {
  tab = open_tab("/")
  tab.type("Throw angle", "-125")
  tab.type("Throw speed", "200")
  tab.type("Exit time", "-5")
  tab.type("Exit position", "-60")
  tab.type("Exit angle", "3")
  tab.type("Exit speed", "555")
  expect figures(tab) == ["−12.5°", "200 cm/s", "−0.05 s", "−60 cm", "0.3°", "555 cm/s"]
  expect tab.attribute(css(".parcel.older"), "transform") == some("translate(0 300) scale(1)")
}

test "the buttons beside a slider move it a step, and stop at its end" {
  tab = open_tab("/")
  tab.click("Exit time down")
  expect tab.value("Exit time") == "49"
  tab.type("Exit position", "89")
  tab.click("Exit position up")
  tab.click("Exit position up")
  expect tab.value("Exit position setting") == "90 cm"
}

test "a button that's held down repeats until it's let go, and is undone in one step" {
  tab = open_tab("/")
  tab.hover("Exit time down")
  tab.pointer_down()
  wait(820ms)
  tab.pointer_up()
  wait(1s)
  expect tab.value("Exit time") == "40"
  tab.click("Undo")
  expect tab.value("Exit time") == "50" and tab.is_disabled("Undo")
}

test "each change can be undone and redone, and so can starting over" {
  tab = open_tab("/")
  tab.type("Throw speed", "200")
  tab.click("Throw speed up")
  tab.click("Start over")
  expect tab.value("Throw speed") == "404"
  tab.click("Undo")
  expect tab.value("Throw speed") == "201"
  tab.click("Undo")
  expect tab.value("Throw speed") == "200"
  tab.click("Redo")
  expect tab.value("Throw speed") == "201"
}

test "Undo doesn't bring one round's plan into another" {
  tab = open_tab("/")
  tab.click("Throw speed up")
  open_round(tab, 2)
  expect tab.is_disabled("Undo")
}

// A stretch is drawn as "M{from} 0 H{to} …".
fn ends_of(shape: Str) -> (Int, Int) {
  ends = shape.split(' ').filter_map(word => word[1..].to_int())
  (ends[0], ends[1])
}

// Where each of a slider's colors begins and ends, from left to right.
fn painted(tab: BrowserTab, dial: Dial) -> List<(Int, Int)> {
  paths = ".{dial.name} .groove path"
  List.filled_by(tab.count(css(paths)), i => {
    ends_of(tab.attribute(css("{paths}:nth-child({i + 1})"), "d") else panic("no stretch"))
  })
}

test "a slider's colors tell the truth about where they are" {
  (color, summary) = each(
    ("goes_in", "It goes in, but comes out differently."),
    ("collides", "They collide, but it misses the chute."),
  )

  tab = plan_square_hit()

  // This takes the first stretch of its color.
  shape = tab.attribute(css(".aim .{color}:not(.{color} ~ .{color})"), "d") else panic("no stretch")
  (from, to) = ends_of(shape)

  // The setting at which two colors meet is the second one's.
  is_met = painted(tab, :aim).any(other => other.0 == to)
  samples = List.filled_by(181, i => -400 + 800 * i / 180)
  last = if is_met { samples[samples.count(sample => sample < to) - 1] } else { to }
  for end in [from, last] {
    tab.type("Throw angle", "{end}")
    expect tab.texts(css(".summary")) == [summary]
  }
}

test "green meets amber, with no gray between them" {
  stretches = painted(open_plan(6, [-321, 150, 26, 0, 10, 497]), :aim)
  expect stretches.size == 4 and stretches[0].0 == -400 and stretches[3].1 == 400
  for i in 1..4 { expect stretches[i - 1].1 == stretches[i].0 }
}

test "every gray gap between a slider's colors has a setting at which they don't collide" {
  set_time_limit(2m)
  round = each(Round.all)
  plan = each(round.puzzle.first_plan, round.puzzle.known_loop)
  tab = open_plan(round.number(), settings_of(plan))
  for dial in Dial.all {
    stretches = painted(tab, dial)
    for i in 1..stretches.size {
      (from, to) = (stretches[i - 1].1, stretches[i].0)
      runs =
        List.filled_by(to - from, step => Trial(round.puzzle.room, plan.turned(dial, from + step)))
      expect from == to or runs.any(run => run.meeting.bumps.is_empty())
    }
  }
}
