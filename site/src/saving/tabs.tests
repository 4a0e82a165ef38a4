// The page in two tabs at once, while their saves succeed.
import random
import test_tabs { BrowserTab, css, open_tab }
import ../steps { mail_with_exit_at, open_round, stored_text }

with test_tabs

test "a tab that was left open builds on the plan that another tab has made since" {
  (left_open, other) = (open_tab("/"), open_tab("/"))
  other.type("Exit time", "-28")
  other.close()
  left_open.click("Throw speed up")
  left_open.reload()
  expect left_open.value("Throw speed") == "405"
  expect left_open.value("Exit time") == "-28"
}

test "Undo doesn't erase another tab's work" {
  (left_open, other) = (open_tab("/"), open_tab("/"))
  left_open.click("Throw speed up")
  other.type("Exit time", "-28")
  other.close()
  left_open.press("ctrl+z")
  left_open.reload()
  expect left_open.value("Exit time") == "-28"
}

test "playing in a second tab doesn't lose the first one's postmark" {
  (first, second) = (open_tab("/"), open_tab("/"))
  open_round(second, 2)
  mail_with_exit_at(first, -28)
  second.type("Exit time", "34")
  first.reload()
  expect first.count(css(".done")) == 1 and second.count(css(".done")) == 1
}

// A tab saves at every move of a drag, and nothing stops two tabs from saving at the same moment.
test "a postmark outlasts a save from a tab that hadn't heard of it yet" {
  tab = open_tab("/")

  // The other tab knows of no postmark, or of a worse one.
  mail_with_exit_at(tab, each(40, -8))
  tab.press("escape")
  stale = stored_text(tab)
  mail_with_exit_at(tab, -28)
  tab.store(:local, "progress", stale)
  tab.reload()
  tab.click("Postmarks 1/7")
  expect tab.texts(css(".grade")) == ["★ First class ★"]
}

type Step = faster | much_faster | undo | switch

// What one tab has open, and the throw speeds that its Undo would bring back.
data Seat { round: Int = 1, earlier_speeds: List<Int> = [] }

// A round has one throw speed, whichever tab it's seen in.
data Model {
  speeds: Map<Int, Int> = Map.of_pairs([(1, 404), (2, 330)]),
  seats: List<Seat> = [Seat {}, Seat {}],
}

fn Model.set_speed(edit self, seat: Int, speed: Int) {
  round = @seats[seat].round
  @speeds[round] = speed
  if @seats[1 - seat].round == round { @seats[1 - seat].earlier_speeds.clear() }
}

fn take_step(tab: BrowserTab, edit model: Model, seat: Int, step: Step) {
  round = model.seats[seat].round
  speed = model.speeds[round]
  match step {
    :faster | :much_faster => {
      if step == :faster {
        tab.click("Throw speed up")
      } else {
        tab.type("Throw speed", "{speed + 9}")
      }

      model.seats[seat].earlier_speeds.push(speed)
      model.set_speed(seat, if step == :faster { speed + 1 } else { speed + 9 })
    }
    :undo => {
      tab.press("ctrl+z")
      if model.seats[seat].earlier_speeds.pop() is some(earlier) { model.set_speed(seat, earlier) }
    }
    :switch => {
      open_round(tab, 3 - round)
      model.seats[seat] = Seat { round: 3 - round }
    }
  }
}

test "whatever two tabs do, each shows its round's newest plan and can undo only its own changes" {
  set_time_limit(3m)
  var rng = random.new(each(1..=3))
  tabs = [open_tab("/"), open_tab("/")]
  var model = Model {}
  for _ in 0..20 {
    acting = rng.below(2)
    take_step(tabs[acting], edit model, acting, Step.all[rng.below(Step.all.size)])
    for i, seat in model.seats {
      expect tabs[i].value("Throw speed") == "{model.speeds[seat.round]}"
      expect tabs[i].is_disabled("Undo") == seat.earlier_speeds.is_empty()
    }
  }
}
