// Plays the first two rounds at random, beside a plain account of the marks and the album.
import json
import random
import test_tabs { BrowserTab, css, open_tab }
import ./rules/progress { Progress }
import ./rules/rounds { Round }
import ./steps { figures, mail, mismatch_percent, open_round, stored_text }

with test_tabs

type Step = apply | decline | nudge | solve | undo | redo | start_over | switch | reload | mail

// Of two awards, the lesser is the better.
data Award { is_assisted: Bool, percent: Int }
Award is Ordered

data Model {
  round: Int = 1,
  marks: Map<Int, Bool> = Map.of_pairs([(1, false), (2, false)]),
  undone_marks: List<Bool> = [],
  earlier_marks: List<Bool> = [],
  awards: Map<Int, List<Award>> = Map.of_pairs([(1, []), (2, [])]),
}

fn Model.change(edit self, is_assisted: Bool) {
  @earlier_marks.push(@marks[@round])
  @undone_marks.clear()
  @marks[@round] = is_assisted
}

fn Model.open(edit self, round: Int) {
  @round = round
  @earlier_marks.clear()
  @undone_marks.clear()
}

fn set_dial(tab: BrowserTab, edit model: Model, name: Str, setting: Str) {
  if tab.value(name) == setting { return }
  tab.type(name, setting)
  model.change(model.marks[model.round])
}

fn mail_and_check(tab: BrowserTab, edit model: Model) {
  shown = mismatch_percent(tab)
  mail(tab)
  if shown is some(percent) and percent <= 100 {
    is_assisted = model.marks[model.round]
    expect tab.texts(css(".sorter"))
      == [if is_assisted { "Clerk assisted" } else { "Sorted by hand" }]
    expect tab.has_text(css(".receipt"), "a mismatch of {percent}%")
    model.awards[model.round].push(Award { is_assisted, percent })
    tab.click("Keep tuning")
  }

  expect tab.count(css(".sorter")) == 0
}

fn take_step(tab: BrowserTab, edit model: Model, step: Step) {
  (settings, mark) = (figures(tab), model.marks[model.round])
  match step {
    :apply | :decline => {
      tab.click("Assist")
      if not tab.is_visible("Apply") { return }
      tab.click(if step == :apply { "Apply" } else { "No thanks" })
      if step == :apply { model.change(true) }
    }
    :nudge => {
      tab.click("Throw speed up")
      if figures(tab) != settings { model.change(mark) }
    }
    :solve => if model.round == 1 {
      set_dial(tab, edit model, "Exit time", "-20")
    } else {
      set_dial(tab, edit model, "Throw angle", "33")
      set_dial(tab, edit model, "Throw speed", "184")
    }
    :undo => if model.earlier_marks.pop() is some(earlier) {
      tab.click("Undo")
      model.undone_marks.push(mark)
      model.marks[model.round] = earlier
    }
    :redo => if model.undone_marks.pop() is some(undone) {
      tab.click("Redo")
      model.earlier_marks.push(mark)
      model.marks[model.round] = undone
    }
    :start_over => {
      tab.click("Start over")
      if mark or figures(tab) != settings { model.change(false) }
    }
    :switch => {
      model.open(3 - model.round)
      open_round(tab, model.round)
    }
    :reload => {
      tab.reload()
      model.open(model.round)
    }
    :mail => mail_and_check(tab, edit model)
  }
}

fn play(steps: [Step]) {
  tab = open_tab("/")
  var model = Model {}
  for step in steps {
    take_step(tab, edit model, step)
    expect tab.is_disabled("Undo") == model.earlier_marks.is_empty()
    expect tab.is_disabled("Redo") == model.undone_marks.is_empty()

    saved = json.decode<Progress>(stored_text(tab))
    for round in Round.all[..2] {
      expect saved.draft(round).is_assisted == model.marks[round.number()]
      kept = saved.postmark(round)
      expect kept.map(it => Award { is_assisted: it.attempt.is_assisted, percent: it.percent })
        == model.awards[round.number()].min()
    }
  }
}

// Every step redraws the page, so this plays a few long sessions and not hundreds of short ones.
test "the marks and the album agree with a plain account of the session" {
  set_time_limit(3m)
  var rng = random.new(each(1..=8))
  steps = List.filled_by(30, _ => Step.all[rng.below(Step.all.size)])
  play(steps + [:solve, :mail])
}

test "the mark outlasts whatever doesn't take the advice away" {
  set_time_limit(2m)
  detours: List<List<Step>> = [
    [:undo, :redo],
    [:start_over, :undo],
    [:nudge, :undo],
    [:decline],
    [:switch, :switch],
    [:reload],
  ]

  play([Step.apply] + each(detours) + [:solve, :mail])
}

test "advice in one round doesn't mark another, or replace a red postmark" {
  set_time_limit(2m)
  play([:solve, :mail, :apply, :mail, :switch, :solve, :mail, :nudge, :mail, :start_over, :reload])
}
