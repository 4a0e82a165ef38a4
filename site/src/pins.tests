import random
import test_tabs { BrowserTab, css, open_tab, wait }
import ./rules/plan { Dial }
import ./steps {
  enter, loop_for, mail, mismatch_percent, note, open_plan, open_round, pinned, saved_attempt,
  stored_text, visit_round,
}
import ./views/units { dial_name }

with test_tabs

const nothing_better = "The clerk found nothing better with those dials pinned."

fn pin_all_but(tab: BrowserTab, unpinned: Dial) {
  for dial in Dial.all.filter(dial => dial != unpinned) { tab.click("Pin {dial_name(dial)}") }
}

test "a pinned dial's slider, buttons and figure are out of use until it's unpinned" {
  name = dial_name(each(Dial.all))
  controls = ["{name}", "{name} down", "{name} up", "{name} setting"]
  tab = open_tab("/")
  tab.click("Pin {name}")
  expect pinned(tab) == [name] and controls.all(control => tab.is_disabled(control))
  tab.click("Pin {name}")
  expect pinned(tab).is_empty() and controls.all(control => tab.is_enabled(control))
}

test "a button that's pinned while it's held doesn't run on once it's unpinned" {
  tab = open_tab("/")
  tab.hover("Exit time down")
  tab.pointer_down()
  tab.press_in("Pin Exit time", "enter")
  wait(1s)
  tab.press_in("Pin Exit time", "enter")
  wait(1s)
  expect tab.value("Exit time") == "50"
}

test "a pin withdraws the offer, and the clerk then leaves that dial alone" {
  tab = open_tab("/")
  tab.click("Assist")
  tab.click("Pin Exit time")
  expect tab.count(note) == 0
  tab.click("Assist")
  expect not tab.has_text(note, "Exit time")
  tab.click("Apply")
  percent = mismatch_percent(tab) else panic("it now misses")
  expect percent < 225 and tab.value("Exit time") == "50" and pinned(tab) == ["Exit time"]

  tab.click("Undo")
  pin_all_but(tab, :exit_tick)
  tab.click("Assist")
  expect tab.texts(note) == [nothing_better]
  tab.click("Pin Exit time")
  expect tab.count(note) == 0
}

test "advice is rounded around pins, and on a lone unpinned dial" {
  tab = open_tab("/")
  for button in ["Pin Exit time", "Assist"] { tab.click(button) }
  expect tab.texts(css(".note li")) == ["Exit angle 1.1° → 2.0°"]
  expect tab.texts(css(".promise strong")) == ["225%", "155%"]

  tab.click("Pin Exit time")
  pin_all_but(tab, :exit_speed)
  tab.click("Assist")
  expect tab.texts(css(".note li")) == ["Exit speed 382 cm/s → 250 cm/s"]
  expect tab.texts(css(".promise strong")) == ["225%", "149%"]
}

// Rounding would take this advice back to 26.0°, so it's given as it is.
test "with one dial unpinned, the clerk finds a gain of a single step" {
  tab = open_plan(5, [260, 220, 94, -49, 220, 400])
  pin_all_but(tab, :aim)
  tab.click("Assist")
  expect tab.texts(css(".note li")) == ["Throw angle 26.0° → 25.9°"]
  expect tab.texts(css(".promise strong")) == ["79%", "71%"]
  tab.click("Apply")
  tab.click("Assist")
  expect tab.texts(note) == [nothing_better]

  // Typing the old setting back doesn't clear the mark.
  enter(tab, "Throw angle", "26")
  mail(tab)
  expect tab.has_text(css(".receipt"), "79%") and tab.texts(css(".sorter")) == ["Clerk assisted"]
}

test "with one dial unpinned, the clerk offers a miss that's just a centimeter nearer" {
  tab = visit_round(5)
  pin_all_but(tab, :speed)
  tab.click("Assist")
  expect tab.texts(css(".promise"))
    == ["In a trial run, this cut the mismatch from 265 cm wide to 264 cm wide."]
  expect tab.texts(css(".note li")) == ["Throw speed 220 cm/s → 115 cm/s"]
}

test "with one dial unpinned, the clerk finds a way out of a jam" {
  tab = open_plan(1, [120, 404, -200, -30, 11, 382])
  expect tab.texts(css(".mismatch")) == ["jammed"]
  pin_all_but(tab, :exit_angle)
  tab.click("Assist")
  expect tab.texts(css(".promise"))
    == ["In a trial run, this got the parcel into the chute, with a mismatch of 555%."]
  expect tab.texts(css(".note li")) == ["Exit angle 1.1° → 4.0°"]
}

test "pins belong to their round's plan, in every tab, and come back with Undo" {
  tab = open_tab("/")
  tab.type("Exit time", "-28")
  second = open_tab("/")
  tab.click("Pin Exit time")
  expect pinned(second) == ["Exit time"]
  open_round(second, 2)
  expect pinned(second).is_empty()
  open_round(second, 1)
  tab.reload()
  expect pinned(tab) == ["Exit time"]
  tab.click("Start over")
  expect tab.value("Exit time") == "50" and pinned(tab).is_empty() and pinned(second).is_empty()
  tab.click("Undo")
  expect tab.value("Exit time") == "-28" and pinned(tab) == ["Exit time"]
}

test "a pin doesn't call back a parcel, and isn't saved with its postmark" {
  tab = open_tab("/")
  tab.type("Exit time", "-28")
  for button in ["Mail it", "Pin Exit time", "Skip"] { tab.click(button) }
  expect tab.texts(css(".sorter")) == ["Sorted by hand"]
  text = stored_text(tab)
  expect text.contains("\"best\":[{saved_attempt("front_counter", loop_for(1))}]")
}

// Each dial's setting, and whether it's pinned.
fn dials(tab: BrowserTab) -> List<(Text, Bool)> {
  names = pinned(tab)
  Dial.all.map(dial => (tab.value(dial_name(dial)), names.has(dial_name(dial))))
}

test "whatever is pressed, no dial moves while it stays pinned, and Undo retraces each step" {
  set_time_limit(3m)
  var rng = random.new(each(1..=3))
  tab = open_tab("/")
  var states = List.filled(1, dials(tab)), at = 0
  for _ in 0..30 {
    name = dial_name(Dial.all[rng.below(6)])
    buttons = ["Pin {name}", "Pin {name}", "{name} up", "Assist", "Undo", "Redo", "Start over"]
    button = buttons[rng.below(buttons.size)]
    if tab.is_disabled(button) { continue }
    tab.click(button)
    if tab.is_visible("Apply") { tab.click("Apply") }

    now = dials(tab)
    for i, (setting, was_pinned) in states[at] {
      if was_pinned and now[i].1 { expect now[i].0 == setting }
    }

    if button == "Undo" {
      at -= 1
    } else if button == "Redo" {
      at += 1
    } else if now != states[at] {
      at += 1
      states.truncate(at)
      states.push(now)
    }

    expect now == states[at]
    expect tab.is_disabled("Undo") == (at == 0)
      and tab.is_disabled("Redo") == (at + 1 == states.size)
  }
}
