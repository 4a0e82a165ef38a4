import test_tabs { css, open_tab, role, wait }
import ./steps { click_in_place, enter, figures, mail, note, open_round, visit_round }

with test_tabs

const field = "Exit time setting"
const range = "Exit time takes a number from −2.00 s to 3.00 s."

test "Enter, or leaving the field, takes a setting as one step to undo" {
  tab = open_tab("/")
  tab.type(field, each("-0.28", "−0.28 s", "-0.275"))
  expect tab.value("Exit time") == "50"
  tab.press(each("enter", "tab"))
  expect tab.value(field) == "−0.28 s" and tab.texts(css(".mismatch")) == ["6%"]
  enter(tab, "Exit time", "3.004")
  expect tab.value(field) == "3.00 s" and not tab.is_visible(range)
  tab.click("Undo")
  expect tab.value(field) == "−0.28 s"
  tab.click("Undo")
  expect tab.value(field) == "0.50 s" and tab.is_disabled("Undo")
}

test "what's out of range or isn't a number is refused with the range" {
  tab = open_tab("/")
  tab.click("Assist")
  tab.type(field, each("3.01", "soon", "1 cm", ""))
  tab.press(each("enter", "tab"))
  expect tab.is_visible(range) and tab.value(field) == "0.50 s"
  expect tab.is_disabled("Undo") and tab.is_visible("Apply")
}

test "Escape cancels, and the same setting is no change" {
  (text, key) = each(("1", "escape"), (".504", "enter"))
  tab = open_tab("/")
  tab.click("Assist")
  tab.type(field, text)
  tab.press(key)
  expect tab.value(field) == "0.50 s"
  tab.press("tab")
  expect tab.is_disabled("Undo") and tab.is_visible("Apply") and not tab.is_visible(range)
}

test "typing sets off no shortcuts" {
  tab = open_tab("/")
  tab.type("Throw speed setting", "300 cm/s")
  expect tab.is_visible("Mail it")
  tab.press("enter")
  tab.press("ctrl+z")
  tab.type("Throw speed setting", "a?")
  expect tab.value("Throw speed") == "300" and tab.is_visible("Mail it")
  expect tab.count(note) == 0 and tab.count(role(:dialog)) == 0
}

test "a click selects the figure, so that typing replaces it" {
  tab = open_tab("/")
  tab.point_at(field, 30.0, 8.0)
  click_in_place(tab)
  for key in ["2", "enter"] { tab.press(key) }
  expect tab.value(field) == "2.00 s"
}

test "a typed setting withdraws an offer and calls back a parcel, and is the player's own work" {
  tab = open_tab("/")
  for button in ["Assist", "Mail it"] { tab.click(button) }
  enter(tab, "Exit time", "-0.28")
  expect tab.count(note) == 0
  mail(tab)
  expect tab.texts(css(".sorter")) == ["Sorted by hand"]
}

test "a setting that's left for another round goes to its own" {
  tab = open_tab("/")
  tab.type(field, "1")
  open_round(tab, 2)
  expect tab.value(field) == "0.27 s"
  open_round(tab, 1)
  expect tab.value(field) == "1.00 s"
}

test "text that's half typed gives way to another tab's change to its dial" {
  (button, figure) = each(("Exit time up", "0.51 s"), ("Pin Exit time", "0.50 s"))
  (tab, other) = (open_tab("/"), open_tab("/"))
  tab.type(field, "1")
  other.click(button)
  tab.focus("Assist")
  expect tab.value(field) == figure and figures(other) == figures(tab)
}

test "text that's half typed isn't taken when a postmark arrives" {
  tab = open_tab("/")
  tab.set_frame_rate(10)
  enter(tab, "Exit time", "-0.28")
  tab.click("Mail it")
  tab.type(field, "1")
  wait(10s)
  tab.click("Keep tuning")
  expect tab.value(field) == "−0.28 s"
}

test "the player's own figures aren't rounded as the clerk's are" {
  tab = visit_round(5)
  enter(tab, "Throw angle", "25.7")
  enter(tab, "Exit angle", "22.3")
  typed: List<Text> = ["25.7°", "220 cm/s", "0.94 s", "−49 cm", "22.3°", "400 cm/s"]
  expect figures(tab) == typed and tab.texts(css(".mismatch")) == ["62%"]
  tab.reload()
  expect figures(tab) == typed and tab.texts(css(".mismatch")) == ["62%"]
  mail(tab)
  expect tab.texts(css(".sorter")) == ["Sorted by hand"]
}
