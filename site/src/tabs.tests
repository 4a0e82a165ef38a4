// The page in two tabs at once.
import random
import test_tabs { BrowserTab, open_tab, role }
import ./steps {
  earn_postmark, failed_save_warning, mail_with_exit_at, open_round, warns_of_failed_save,
}

with test_tabs

test "a tab that was left open builds on the plan that another tab has made since" {
  (left_open, other) = (open_tab("/"), open_tab("/"))
  other.type("Exit time", "-28")
  other.close()
  left_open.click("Throw speed up")
  left_open.reload()
  expect left_open.value("Throw speed") == "405"
  expect left_open.value("Exit time") == "-28"
}

test "Undo doesn't erase another tab's work" {
  (left_open, other) = (open_tab("/"), open_tab("/"))
  left_open.click("Throw speed up")
  other.type("Exit time", "-28")
  other.close()
  left_open.press("ctrl+z")
  left_open.reload()
  expect left_open.value("Exit time") == "-28"
}

test "a tab keeps its open plan when what's saved is cleared, spoiled or has no plan for it" {
  damage: List<Text?> = [none, "?", `{"round":"forwarding","drafts":[],"best":[]}`]
  tab = open_tab("/")
  tab.type("Exit time", "-28")
  tab.store(:local, "progress", each(damage))
  expect tab.value("Exit time") == "-28" and not tab.is_disabled("Undo")
}

type Step = faster | much_faster | undo | switch

// What one tab has open, and the throw speeds that its Undo would bring back.
data Seat { round: Int = 1, earlier_speeds: List<Int> = [] }

// A round has one throw speed, whichever tab it's seen in.
data Model {
  speeds: Map<Int, Int> = Map.of_pairs([(1, 404), (2, 330)]),
  seats: List<Seat> = [Seat {}, Seat {}],
}

fn Model.set_speed(edit self, seat: Int, speed: Int) {
  round = @seats[seat].round
  @speeds[round] = speed
  if @seats[1 - seat].round == round { @seats[1 - seat].earlier_speeds.clear() }
}

fn take_step(tab: BrowserTab, edit model: Model, seat: Int, step: Step) {
  round = model.seats[seat].round
  speed = model.speeds[round]
  match step {
    :faster | :much_faster => {
      if step == :faster {
        tab.click("Throw speed up")
      } else {
        tab.type("Throw speed", "{speed + 9}")
      }

      model.seats[seat].earlier_speeds.push(speed)
      model.set_speed(seat, if step == :faster { speed + 1 } else { speed + 9 })
    }
    :undo => {
      tab.press("ctrl+z")
      if model.seats[seat].earlier_speeds.pop() is some(earlier) { model.set_speed(seat, earlier) }
    }
    :switch => {
      open_round(tab, 3 - round)
      model.seats[seat] = Seat { round: 3 - round }
    }
  }
}

test "whatever two tabs do, each shows its round's newest plan and can undo only its own changes" {
  set_time_limit(3m)
  var rng = random.new(each(1..=3))
  tabs = [open_tab("/"), open_tab("/")]
  var model = Model {}
  for _ in 0..20 {
    acting = rng.below(2)
    take_step(tabs[acting], edit model, acting, Step.all[rng.below(Step.all.size)])
    for i, seat in model.seats {
      expect tabs[i].value("Throw speed") == "{model.speeds[seat.round]}"
      expect tabs[i].is_disabled("Undo") == seat.earlier_speeds.is_empty()
    }
  }
}

test "a postmark that couldn't be saved is saved once there's room, though another tab saved first" {
  (first, second) = (open_tab("/"), open_tab("/"))
  first.set_storage_full(true)
  mail_with_exit_at(first, -28)
  first.set_storage_full(false)
  open_round(second, 3)
  first.click("Next round")
  first.reload()
  expect first.is_visible("Postmarks 1/7")
}

// Each tab has a round of its own, whose loop stays closed through these few nudges.
test "whichever saves fail, all that two tabs made is kept once each has saved again" {
  set_time_limit(3m)
  var rng = random.new(each(1..=4))
  tabs = [open_tab("/"), open_tab("/")]
  tabs[0].type("Exit time", "-28")
  open_round(tabs[1], 2)
  tabs[1].type("Throw angle", "33")
  tabs[1].type("Throw speed", "184")

  var exit_speeds = [382, 430]
  var is_postmarked = [false, false]
  for _ in 0..8 {
    (acting, is_full) = (rng.below(2), rng.below(2) == 0)
    for tab in tabs { tab.set_storage_full(is_full) }
    if rng.below(3) == 0 {
      earn_postmark(tabs[acting])
      is_postmarked[acting] = true
    } else {
      tabs[acting].click("Exit speed up")
      exit_speeds[acting] += 1
    }
  }

  // They swap rounds, which is a save that changes no plan.
  for tab in tabs { tab.set_storage_full(false) }
  for i, tab in tabs { open_round(tab, [2, 1][i]) }
  for i, tab in tabs {
    expect not warns_of_failed_save(tab)
    expect tab.value("Exit speed") == "{exit_speeds[1 - i]}"
  }

  for tab in tabs { tab.close() }
  next_visit = open_tab("/")
  expect next_visit.is_visible("Postmarks {is_postmarked.count(it => it)}/7")
  for (round, speed) in [(1, exit_speeds[0]), (2, exit_speeds[1])] {
    open_round(next_visit, round)
    expect next_visit.value("Exit speed") == "{speed}"
  }
}

test "a tab that's catching up doesn't erase what another version of the page saved" {
  newer = each(`{"round":"attic"}`, `{"round":"forwarding","drafts":[],"best":[],"medals":3}`)
  tab = open_tab("/")
  tab.set_storage_full(true)
  tab.type("Exit time", "1")
  tab.set_storage_full(false)
  tab.store(:local, "progress", newer)
  tab.type("Exit time", "2")
  expect tab.stored(:local, "progress") == some(newer)
  expect tab.has_text(role(:alert), failed_save_warning)
}
