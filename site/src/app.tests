import test_tabs { css, open_tab, role, wait }
import ./steps { enter, open_round }

with test_tabs

test "the first round shows both parcels, and where each is heading" {
  tab = open_tab("/")
  expect tab.texts(css(".room h2")) == ["Front Counter"]
  expect tab.attribute(css(".parcel.younger"), "transform") == some("translate(790 330) scale(1)")
  expect tab.attribute(css(".parcel.older"), "transform") == some("translate(0 381) scale(1)")
}

test "the tabs are named for their rounds, in order" {
  tab = open_tab("/")
  for round in 1..=7 {
    open_round(tab, round)
    expect tab.attribute("Round {round}", "aria-selected") == some("true")
  }
}

test "a tab opens its round" {
  tab = open_tab("/")
  open_round(tab, 2)
  expect tab.texts(css(".room h2")) == ["Express Lane"]

  // The throw is 30 degrees left of straight up, and the older self climbs at 13.7 degrees.
  expect tab.attribute(css(".course.younger"), "d") == some("M470 470 L198.6 0")
  expect tab.attribute(css(".course.older"), "d") == some("M0 330 L900 110.7")
  expect tab.attribute(css(".lane"), "d") == some("M900 130 L64.4 333.6")
  expect tab.attribute(css(".casing"), "d") == some("M950 170 L950 590 L-50 590 L-50 370")
  expect tab.count(css(".near-miss")) == 1 and tab.count(css(".bump")) == 0
}

test "each round's mouths are drawn where they really are, and as wide" {
  mouths = [
    ("translate(450 0) rotate(90)", "translate(0 360) rotate(0)"),
    ("translate(900 170) rotate(180)", "translate(0 370) rotate(0)"),
    ("translate(0 410) rotate(0)", "translate(900 150) rotate(180)"),
    ("translate(900 310) rotate(180)", "translate(170 0) rotate(90)"),
    ("translate(700 0) rotate(90)", "translate(300 0) rotate(90)"),
    ("translate(0 240) rotate(0)", "translate(680 540) rotate(-90)"),
    ("translate(0 410) rotate(0)", "translate(0 130) rotate(0)"),
  ]

  tab = open_tab("/")
  for i, (inlet, outlet) in mouths {
    open_round(tab, i + 1)
    expect tab.attribute(css(".inlet"), "transform") == some(inlet)
    expect tab.attribute(css(".outlet"), "transform") == some(outlet)
    expect tab.attribute(css(".inlet .lip"), "d") == some("M-4 -90 V90")
  }
}

test "the steps in README.md win the first round" {
  tab = open_tab("/")
  expect tab.texts(css(".mismatch")) == ["225%"]
  enter(tab, "Exit time", "-0.28")
  expect tab.count(css(".within")) == 3 and tab.texts(css(".mismatch")) == ["6%"]
  tab.click("Mail it")
  wait(5s)
  expect tab.is_visible("★ First class ★") and tab.is_visible("Postmarks 1/7")
}

test "a round can be won from the keyboard" {
  tab = open_tab("/")
  tab.press("a")
  tab.press("enter")
  tab.press("ctrl+z")
  expect tab.value("Exit time") == "50"
  tab.press("ctrl+shift+z")
  tab.press("m")
  tab.press("m")
  tab.press("enter")
  expect tab.texts(css(".room h2")) == ["Express Lane"] and tab.is_visible("Postmarks 1/7")
}

test "a postmark that's earned behind the help waits for it to close" {
  tab = open_tab("/")
  tab.type("Exit time", "-28")
  tab.click("Mail it")
  tab.click("How to play")
  wait(5s)
  expect tab.texts(css("dialog h2")) == ["How to play"]
  tab.press("escape")
  expect tab.texts(css("dialog h2")) == ["The parcel sent itself."]
  tab.press("escape")
  expect tab.count(role(:dialog)) == 0
}

test "the help covers the chart, pins and typing" {
  tab = open_tab("/")
  tab.click("How to play")
  expect tab.texts(css("dialog b")) == ["The sorting chart", "Pin a dial", "Type over a figure"]
}

test "the page fits a phone" {
  tab = open_tab("/")
  tab.resize(each(320, 390), 700)
  open_round(tab, 7)
  expect not tab.overflows_horizontally(css("html, .docket, .gauge"))
  tab.click("Assist")
  tab.click("Apply")
  expect not tab.overflows_horizontally(css("html, .docket, .gauge"))
}

test "random use never breaks the page" {
  set_time_limit(2m)
  open_tab("/").run_random_steps(80)
}
