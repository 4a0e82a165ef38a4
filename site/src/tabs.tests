// The page in two tabs at once.
import test_tabs { open_tab }

with test_tabs

test "a tab that was left open builds on the plan that another tab has made since" {
  (left_open, other) = (open_tab("/"), open_tab("/"))
  other.type("Exit time", "-28")
  other.close()
  left_open.click("Throw speed up")
  left_open.reload()
  expect left_open.value("Throw speed") == "405"
  expect left_open.value("Exit time") == "-28"
}

test "Undo doesn't erase another tab's work" {
  (left_open, other) = (open_tab("/"), open_tab("/"))
  left_open.click("Throw speed up")
  other.type("Exit time", "-28")
  other.close()
  left_open.press("ctrl+z")
  left_open.reload()
  expect left_open.value("Exit time") == "-28"
}
