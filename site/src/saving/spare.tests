// What the page has after its browser was killed. test/killed.mjs kills a real one.
import json
import random
import test_tabs { BrowserTab, TabStorageArea, css, open_blank_tab, open_tab, wait }
import ../steps {
  loop_for, open_round, open_saved, pinned, read_dials, saved_attempt, saved_text, warns_of_damage,
  warns_of_failed_save, win_round,
}

with test_tabs

data Stored { area: TabStorageArea, key: Text, text: Text? }

fn all_stored(tab: BrowserTab) -> List<Stored> {
  [TabStorageArea.local, :unsent].flat_map(area => {
    tab.stored_keys(area).map(key => Stored { area, key, text: tab.stored(area, key) })
  })
}

// A kill takes `:local` back to what had reached the disk. Stet puts back `:unsent`, a moment after
// the page opens.
fn kill_and_reopen(tab: BrowserTab, on_disk: [Stored]) -> BrowserTab {
  wait(5s)
  newest = all_stored(tab)
  tab.close()
  wait(1s)

  reopened = open_blank_tab(browser: "reopened")
  for it in on_disk.filter(stored => stored.area == :local) {
    reopened.store(it.area, it.key, it.text)
  }

  reopened.visit("/")
  wait(100ms)
  for it in newest.filter(stored => stored.area == :unsent) {
    reopened.store(it.area, it.key, it.text)
  }

  reopened
}

// The open round, the album, and the first three rounds' settings and pins.
fn all_shown(tab: BrowserTab) -> (List<Text>, List<Text>, List<(List<Int>, List<Text>)>) {
  (title, album) = (tab.texts(css(".room h2")), tab.texts(css("[role=tab]")))
  var plans = List<(List<Int>, List<Text>)>()
  for round in 1..=3 {
    open_round(tab, round)
    plans.push((read_dials(tab), pinned(tab)))
  }

  (title, album, plans)
}

fn play_a_step(tab: BrowserTab, edit rng: random.Rng) {
  round = 1 + rng.below(3)
  open_round(tab, round)
  match rng.below(4) {
    0 => tab.click("Throw speed up")
    1 => tab.click("Pin Exit speed")
    2 => tab.click("Start over")
    else => {
      tab.click("Start over")
      win_round(tab, round)
    }
  }
}

test "wherever the disk had got to, the page comes back as one that was closed properly does" {
  set_time_limit(3m)
  (seed, steps_on_disk) = each((1, -1), (2, 0), (3, 2), (4, 3), (5, 5))
  (killed, closed) = (open_tab("/"), open_tab("/", browser: "another"))
  var killed_rng = random.new(seed), closed_rng = random.new(seed)
  var on_disk = List<Stored>()
  for step in 0..6 {
    if step == steps_on_disk { on_disk = all_stored(killed) }
    wait(1s)
    play_a_step(killed, edit killed_rng)
    play_a_step(closed, edit closed_rng)
  }

  closed.reload()
  expect all_shown(kill_and_reopen(killed, on_disk)) == all_shown(closed)
}

test "a save that has no spare opens whole, and outlasts a change and a reload or a kill" {
  set_time_limit(2m)
  pins = `"pins":{"aim":false,"speed":false,"exit_tick":false,"exit_place":false,`
    + `"exit_angle":false,"exit_speed":true},"is_assisted"`
  plan = saved_attempt("return_to_sender", loop_for(3)).replace(`"is_assisted"`, pins)
  red = saved_attempt("front_counter", loop_for(1))
  blue = saved_attempt("express_lane", loop_for(2), is_assisted: true)
  first = open_saved(saved_text("return_to_sender", [plan], [red, blue]))
  on_disk = all_stored(first)
  expect first.is_visible("Postmarks 2/7") and first.is_disabled("Exit speed")
  expect not warns_of_damage(first) and not warns_of_failed_save(first)

  first.click("Throw speed up")
  is_killed = each(false, true)
  tab = if is_killed { kill_and_reopen(first, on_disk) } else { first }
  tab.reload()
  expect tab.value("Throw speed") == "159" and tab.is_disabled("Exit speed")
  tab.click("Postmarks 2/7")
  expect tab.attribute(css("svg.assisted"), "aria-label") == some("Postmark for Express Lane")
}

test "a spare that another tab saves is never taken for one that has come back" {
  (tab, other) = (open_tab("/"), open_tab("/"))
  wait(1s)
  other.type("Exit time", "12")
  stale = other.stored(:unsent, "spare")
  other.type("Exit time", "34")
  other.close()
  tab.store(:unsent, "spare", stale)
  expect tab.value("Exit time") == "34"
}

test "a spare comes back though the clock has been set back since it was saved" {
  tab = open_tab("/")
  text = saved_text("front_counter", [], [saved_attempt("front_counter", loop_for(1))])
  tab.store(:unsent, "spare", "\{\"text\":{json.encode(text)},\"saved_at_ms\":4000000000000\}")
  expect tab.is_visible("Postmarks 1/7")
}
