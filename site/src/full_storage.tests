// What the page does when its saves fail, and once there's room again.
import json
import random
import test_tabs { BrowserTab, open_tab, wait }
import ./rules/progress { Progress }
import ./rules/rounds { Round }
import ./steps {
  clear_site_data, earn_postmark, loop_for, open_round, open_saved, read_dials, saved_attempt,
  saved_text, set_dials, warns_of_failed_save, win_round,
}

with test_tabs

fn win_and_run_out_of_room() -> BrowserTab {
  tab = open_tab("/")
  win_round(tab, 1)
  tab.set_storage_full(true)
  open_round(tab, 2)
  expect warns_of_failed_save(tab)
  tab
}

test "once full storage has been cleared, the tab saves all its postmarks and plans" {
  set_time_limit(2m)
  tab = win_and_run_out_of_room()
  if each(true, false) { tab.click("Dismiss") }
  tab.set_storage_full(false)
  clear_site_data(tab)
  for round in 2..=3 { win_round(tab, round) }
  expect not warns_of_failed_save(tab)

  tab.reload()
  expect tab.is_visible("Postmarks 3/7")
  for round in 1..=3 {
    open_round(tab, round)
    expect read_dials(tab) == loop_for(round)
  }
}

test "a postmark that can't be saved comes with a warning, though an earlier one was dismissed" {
  tab = win_and_run_out_of_room()
  set_dials(tab, loop_for(2))
  tab.click("Dismiss")
  expect not warns_of_failed_save(tab)
  earn_postmark(tab)
  expect tab.is_visible("Postmarks 2/7") and warns_of_failed_save(tab)
}

test "warnings don't pile up, however many postmarks can't be saved" {
  tab = win_and_run_out_of_room()
  set_dials(tab, loop_for(2))
  for _ in 0..2 {
    for _ in 0..2 { earn_postmark(tab) }
    tab.click("Dismiss")
    wait(1s)
    expect not warns_of_failed_save(tab)
  }
}

// What the player has made of the first three rounds, whose loops stay closed through a few nudges.
data Model {
  round: Int = 1,
  exit_speeds: Map<Int, Int> = Map.of_pairs([(1, 382), (2, 430), (3, 441)]),
  postmarked: Set<Int> = Set.of([1]),
}

// The postmark and the plans are from an earlier visit, so this tab didn't make them.
fn come_back() -> BrowserTab {
  plans = Round.all[..3].map(round => saved_attempt(round.name, loop_for(round.number())))
  open_saved(saved_text("front_counter", plans, plans[..1]))
}

type Change = nudge | switch | earn

fn make_change(tab: BrowserTab, edit model: Model, change: Change) {
  match change {
    :nudge => {
      tab.click("Exit speed up")
      model.exit_speeds[model.round] += 1
    }
    :switch => {
      model.round = model.round % 3 + 1
      open_round(tab, model.round)
    }
    :earn => {
      earn_postmark(tab)
      model.postmarked.add(model.round)
    }
  }
}

fn is_saved(tab: BrowserTab, model: Model) -> Bool {
  saved = json.try_decode<Progress>(tab.stored(:local, "progress") else "") else return false
  Round.all[..3].all(round => {
    saved.draft(round).plan.exit_speed == model.exit_speeds[round.number()]
      and (saved.postmark(round) is not none) == model.postmarked.has(round.number())
  })
}

type Way =
  | elsewhere
  | cleared
  | cleared_unheard
  | blanked
  | cleared_and_reopened
  | cleared_and_put_back
  | saved_afresh

test "however room is made, the tab's next change saves all that it has" {
  set_time_limit(3m)
  (way, next) = (each(Way.all), each(Change.all))
  tab = come_back()
  var model = Model {}
  tab.set_storage_full(true)
  for change in [Change.switch, :nudge, :earn] { make_change(tab, edit model, change) }
  tab.set_storage_full(false)
  match way {
    :elsewhere => {}
    :cleared => clear_site_data(tab)
    :cleared_unheard => clear_site_data(tab, is_heard: false)
    :blanked => tab.store(:local, "progress", "")
    :cleared_and_reopened => {
      clear_site_data(tab)
      open_tab("/").close()
    }
    // Another tab that's open puts back its older copy, before it has heard from this one.
    :cleared_and_put_back => {
      older = tab.stored(:local, "progress")
      clear_site_data(tab)
      tab.store(:local, "progress", older)
    }
    :saved_afresh => tab.store(:local, "progress", saved_text("forwarding", [], []))
  }

  make_change(tab, edit model, next)
  expect is_saved(tab, model) and not warns_of_failed_save(tab)
}

test "a change is saved whenever there's room, and a postmark is saved or warned of" {
  set_time_limit(3m)
  var rng = random.new(each(1..=6))
  tab = come_back()
  var model = Model {}
  for _ in 0..12 {
    is_full = rng.below(2) == 0
    tab.set_storage_full(false)
    if rng.below(3) == 0 { clear_site_data(tab, is_heard: rng.below(2) == 0) }
    tab.set_storage_full(is_full)
    if warns_of_failed_save(tab) and rng.below(2) == 0 { tab.click("Dismiss") }

    change = Change.all[rng.below(Change.all.size)]
    make_change(tab, edit model, change)
    if not is_full {
      expect is_saved(tab, model) and not warns_of_failed_save(tab)
    }

    if change == :earn { expect is_saved(tab, model) or warns_of_failed_save(tab) }
    expect tab.is_visible("Postmarks {model.postmarked.size}/7")
  }
}
