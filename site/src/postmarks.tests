import test_tabs { css, open_tab, role, wait }
import ./steps { figures, loop_for, mail, mail_with_exit_at, open_plan }

with test_tabs

const marks = css(".grade, .sorter")

test "a closed loop earns a postmark that shows the real times and the real path" {
  tab = open_tab("/")
  tab.type("Exit time", "-8")
  expect tab.texts(css(".time .younger, .mismatch")) == ["−0.15 s", "64%"]
  path = tab.attribute(css(".course.younger"), "d")
  tab.click("Mail it")
  wait(4s)
  expect tab.texts(css(".receipt")) == [
    "It went in at 1.85 s and came out at −0.15 s, with a mismatch of 64%. First class takes 25% or less.",
  ]
  expect tab.texts(marks) == ["Second class", "Sorted by hand"]
  expect tab.attribute(css(".emblem .thrown"), "d") == path
  tab.click("Next round")
  expect tab.texts(css(".room h2")) == ["Express Lane"] and tab.count(role(:dialog)) == 0
}

test "a mismatch of just 25% is first class, and a little more isn't" {
  (tick, mismatch, grade) = each((-36, "25%", "★ First class ★"), (-20, "27%", "Second class"))
  tab = open_tab("/")
  mail_with_exit_at(tab, tick)
  expect tab.texts(css(".mismatch, .grade")) == [mismatch, grade]
}

test "the album keeps one postmark for a round, which is its best" {
  tab = open_tab("/")
  for tick in [-8, -28, -8] {
    mail_with_exit_at(tab, tick)
    tab.click("Keep tuning")
  }

  tab.click("Postmarks 1/7")
  expect tab.texts(marks) == ["★ First class ★", "Sorted by hand"]
  expect tab.count(css(".space")) == 6
}

test "advice marks a plan as assisted, until it's undone or the round is started over" {
  (next_step, sorter) = each(
    ("Exit time up", "Clerk assisted"),
    ("Undo", "Sorted by hand"),
    ("Start over", "Sorted by hand"),
  )
  tab = open_tab("/")
  tab.click("Assist")
  tab.click("Apply")
  tab.click(next_step)
  mail_with_exit_at(tab, -28)
  expect tab.texts(css(".sorter")) == [sorter]
  expect tab.is_visible(css("svg.assisted")) == (sorter == "Clerk assisted")
}

test "a closed loop that's called back earns nothing" {
  tab = open_tab("/")
  tab.type("Exit time", "-28")
  tab.click("Mail it")
  wait(3s)
  tab.click(each("Undo", "Start over", "Round 2"))
  wait(5s)
  expect tab.is_visible("Postmarks 0/7") and tab.count(role(:dialog)) == 0
}

test "a parcel is called back by Assist, or by undoing a pin, though its plan stays the same" {
  (before, recall) = each((some("Pin Exit time"), "Undo"), (none, "Assist"))
  tab = open_plan(1, loop_for(1))
  tab.set_frame_rate(10)
  tab.click("Mail it")
  if before is some(button) { tab.click(button) }
  expect tab.is_visible("Skip")
  tab.click(recall)
  expect tab.is_visible("Mail it")
  wait(10s)
  expect tab.is_visible("Postmarks 0/7") and figures(tab)[2] == "−0.28 s"
}

test "the whole game can be played to a full album" {
  set_time_limit(2m)
  tab = open_tab("/")
  for round in 1..=7 {
    while tab.count(css(".within")) < 3 {
      tab.click("Assist")
      tab.click("Apply")
    }

    mail(tab)
    tab.click(if round < 7 { "Next round" } else { "See your postmarks" })
  }

  expect tab.count(css(".sorter")) == 7
  expect tab.has_text(role(:dialog), "The postmaster thanked you yesterday.")
}
