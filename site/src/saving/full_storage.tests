// What the page does when its saves fail, in one tab or two, and once there's room again.
import json
import random
import test_tabs { BrowserTab, css, open_tab, role, wait }
import ../rules/progress { Progress }
import ../rules/rounds { Round }
import ../steps {
  clear_site_data, earn_postmark, enter, failed_save_warning, figures, loop_for, mail_with_exit_at,
  open_round, open_saved, read_dials, saved_attempt, saved_text, set_dials, warns_of_failed_save,
  win_round,
}

with test_tabs

test "a postmark is kept for this visit even if it can't be saved" {
  tab = open_tab("/")
  tab.set_storage_full(true)
  mail_with_exit_at(tab, -28)
  tab.click("Next round")
  tab.type("Exit time", "34")
  expect tab.is_visible("Postmarks 1/7")
}

fn win_and_run_out_of_room() -> BrowserTab {
  tab = open_tab("/")
  win_round(tab, 1)
  tab.set_storage_full(true)
  open_round(tab, 2)
  expect warns_of_failed_save(tab)
  tab
}

test "once full storage has been cleared, the tab saves all its postmarks and plans" {
  set_time_limit(2m)
  tab = win_and_run_out_of_room()
  if each(true, false) { tab.click("Dismiss") }
  tab.set_storage_full(false)
  clear_site_data(tab)
  for round in 2..=3 { win_round(tab, round) }
  expect not warns_of_failed_save(tab)

  tab.reload()
  expect tab.is_visible("Postmarks 3/7")
  for round in 1..=3 {
    open_round(tab, round)
    expect read_dials(tab) == loop_for(round)
  }
}

test "a postmark that can't be saved comes with a warning, though an earlier one was dismissed" {
  tab = win_and_run_out_of_room()
  set_dials(tab, loop_for(2))
  tab.click("Dismiss")
  expect not warns_of_failed_save(tab)
  earn_postmark(tab)
  expect tab.is_visible("Postmarks 2/7") and warns_of_failed_save(tab)
}

test "warnings don't pile up, however many postmarks can't be saved" {
  tab = win_and_run_out_of_room()
  set_dials(tab, loop_for(2))
  for _ in 0..2 {
    for _ in 0..2 { earn_postmark(tab) }
    tab.click("Dismiss")
    wait(1s)
    expect not warns_of_failed_save(tab)
  }
}

test "a postmark that's saved with no room for its spare comes with a warning" {
  tab = open_tab("/")
  win_round(tab, 1)
  tab.store(:unsent, "spare", none)
  tab.set_storage_full(true)
  for _ in 0..2 {
    earn_postmark(tab)
    expect warns_of_failed_save(tab)
    tab.click("Dismiss")
  }
}

// What the player has made of the first three rounds, whose loops stay closed through a few nudges.
data Model {
  round: Int = 1,
  exit_speeds: Map<Int, Int> = Map.of_pairs([(1, 382), (2, 430), (3, 441)]),
  postmarked: Set<Int> = Set.of([1]),
}

// The postmark and the plans are from an earlier visit, so this tab didn't make them.
fn come_back() -> BrowserTab {
  plans = Round.all[..3].map(round => saved_attempt(round.name, loop_for(round.number())))
  open_saved(saved_text("front_counter", plans, plans[..1]))
}

type Change = nudge | switch | earn

fn make_change(tab: BrowserTab, edit model: Model, change: Change) {
  match change {
    :nudge => {
      tab.click("Exit speed up")
      model.exit_speeds[model.round] += 1
    }
    :switch => {
      model.round = model.round % 3 + 1
      open_round(tab, model.round)
    }
    :earn => {
      earn_postmark(tab)
      model.postmarked.add(model.round)
    }
  }
}

fn is_saved(tab: BrowserTab, model: Model) -> Bool {
  saved = json.try_decode<Progress>(tab.stored(:local, "progress") else "") else return false
  Round.all[..3].all(round => {
    saved.draft(round).plan.exit_speed == model.exit_speeds[round.number()]
      and (saved.postmark(round) is not none) == model.postmarked.has(round.number())
  })
}

type Way =
  | elsewhere
  | cleared
  | cleared_unheard
  | blanked
  | cleared_and_reopened
  | cleared_and_put_back
  | saved_afresh

test "however room is made, the tab's next change saves all that it has" {
  set_time_limit(3m)
  (way, next) = (each(Way.all), each(Change.all))
  tab = come_back()
  var model = Model {}
  tab.set_storage_full(true)
  for change in [Change.switch, :nudge, :earn] { make_change(tab, edit model, change) }
  tab.set_storage_full(false)
  match way {
    :elsewhere => {}
    :cleared => clear_site_data(tab)
    :cleared_unheard => clear_site_data(tab, is_heard: false)
    :blanked => tab.store(:local, "progress", "")
    :cleared_and_reopened => {
      clear_site_data(tab)
      open_tab("/").close()
    }
    // Another tab that's open puts back its older copy, before it has heard from this one.
    :cleared_and_put_back => {
      older = tab.stored(:local, "progress")
      clear_site_data(tab)
      tab.store(:local, "progress", older)
    }
    :saved_afresh => tab.store(:local, "progress", saved_text("forwarding", [], []))
  }

  make_change(tab, edit model, next)
  expect is_saved(tab, model) and not warns_of_failed_save(tab)
}

test "a change is saved whenever there's room, and a postmark is saved or warned of" {
  set_time_limit(3m)
  var rng = random.new(each(1..=6))
  tab = come_back()
  var model = Model {}
  for _ in 0..12 {
    is_full = rng.below(2) == 0
    tab.set_storage_full(false)
    if rng.below(3) == 0 { clear_site_data(tab, is_heard: rng.below(2) == 0) }
    tab.set_storage_full(is_full)
    if warns_of_failed_save(tab) and rng.below(2) == 0 { tab.click("Dismiss") }

    change = Change.all[rng.below(Change.all.size)]
    make_change(tab, edit model, change)
    if not is_full {
      expect is_saved(tab, model) and not warns_of_failed_save(tab)
    }

    if change == :earn { expect is_saved(tab, model) or warns_of_failed_save(tab) }
    expect tab.is_visible("Postmarks {model.postmarked.size}/7")
  }
}

test "a postmark that couldn't be saved outlasts another tab's save, and the player is warned" {
  (first, second) = (open_tab("/"), open_tab("/"))
  first.set_storage_full(true)
  mail_with_exit_at(first, -28)
  first.set_storage_full(false)
  second.type("Exit time", "34")
  expect first.count(css(".done")) == 1
  expect first.has_text(role(:alert), failed_save_warning)
}

test "a postmark that couldn't be saved is saved once there's room, though another tab saved first" {
  (first, second) = (open_tab("/"), open_tab("/"))
  first.set_storage_full(true)
  mail_with_exit_at(first, -28)
  first.set_storage_full(false)
  open_round(second, 3)
  first.click("Next round")
  first.reload()
  expect first.is_visible("Postmarks 1/7")
}

test "a plan that couldn't be saved takes the place of another tab's, at its own tab's next change" {
  (first, second) = (open_tab("/"), open_tab("/"))
  first.set_storage_full(true)
  enter(first, "Exit time", "0.12")
  first.set_storage_full(false)
  enter(second, "Exit time", "0.34")
  expect figures(first)[2] == "0.12 s" and figures(second)[2] == "0.34 s"
  expect warns_of_failed_save(first)

  first.click("Throw speed up")
  for tab in [first, second] { expect figures(tab)[1..3] == ["405 cm/s", "0.12 s"] }
  expect not warns_of_failed_save(first)
}

// Each tab has a round of its own, whose loop stays closed through these few nudges.
test "whichever saves fail, all that two tabs made is kept once each has saved again" {
  set_time_limit(3m)
  var rng = random.new(each(1..=4))
  tabs = [open_tab("/"), open_tab("/")]
  tabs[0].type("Exit time", "-28")
  open_round(tabs[1], 2)
  tabs[1].type("Throw angle", "33")
  tabs[1].type("Throw speed", "184")

  var exit_speeds = [382, 430]
  var is_postmarked = [false, false]
  for _ in 0..8 {
    (acting, is_full) = (rng.below(2), rng.below(2) == 0)
    for tab in tabs { tab.set_storage_full(is_full) }
    if rng.below(3) == 0 {
      earn_postmark(tabs[acting])
      is_postmarked[acting] = true
    } else {
      tabs[acting].click("Exit speed up")
      exit_speeds[acting] += 1
    }
  }

  // They swap rounds, which is a save that changes no plan.
  for tab in tabs { tab.set_storage_full(false) }
  for i, tab in tabs { open_round(tab, [2, 1][i]) }
  for i, tab in tabs {
    expect not warns_of_failed_save(tab)
    expect tab.value("Exit speed") == "{exit_speeds[1 - i]}"
  }

  for tab in tabs { tab.close() }
  next_visit = open_tab("/")
  expect next_visit.is_visible("Postmarks {is_postmarked.count(it => it)}/7")
  for (round, speed) in [(1, exit_speeds[0]), (2, exit_speeds[1])] {
    open_round(next_visit, round)
    expect next_visit.value("Exit speed") == "{speed}"
  }
}

test "a tab that's catching up doesn't erase what another version of the page saved" {
  newer = each(`{"round":"attic"}`, `{"round":"forwarding","drafts":[],"best":[],"medals":3}`)
  tab = open_tab("/")
  tab.set_storage_full(true)
  tab.type("Exit time", "1")
  tab.set_storage_full(false)
  tab.store(:local, "progress", newer)
  tab.type("Exit time", "2")
  expect tab.stored(:local, "progress") == some(newer)
  expect tab.has_text(role(:alert), failed_save_warning)
}
