import test_tabs { BrowserTab }
import ./steps { figures, stage, visit_round }

with test_tabs

// The throw's arrow then goes straight up from (470, 470), and ends at (470, 340).
fn open_express_lane() -> BrowserTab {
  tab = visit_round(2)
  tab.type("Throw angle", "50")
  tab.type("Throw speed", "250")
  tab
}

fn pull(tab: BrowserTab, from: (F64, F64), to: (F64, F64)) {
  tab.point_at(stage, from.0, from.1)
  tab.pointer_down()
  tab.point_at(stage, 450.0, 270.0)
  tab.point_at(stage, to.0, to.1)
  tab.pointer_up()
}

fn throw(tab: BrowserTab) -> List<Text> { figures(tab)[..2] }

test "dragging the red arrow aims the throw, and is one step to undo" {
  tab = open_express_lane()
  pull(tab, (470.0, 340.0), (380.0, 350.0))
  tab.point_at(stage, 100.0, 100.0)
  expect throw(tab) == ["−31.9°", "300 cm/s"]
  tab.click("Undo")
  expect throw(tab) == ["5.0°", "250 cm/s"]
}

test "the older self slides along its mouth, and its arrow aims it" {
  tab = open_express_lane()
  tab.type("Exit angle", "0")
  pull(tab, (0.0, 330.0), (40.0, 400.0))
  pull(tab, (202.0, 400.0), (120.0, 310.0))
  expect figures(tab)[2..] == ["0.27 s", "30 cm", "−36.9°", "300 cm/s"]
}

test "Shift slows a drag to a fifth" {
  tab = open_express_lane()
  tab.key_down("shift")
  pull(tab, (470.0, 340.0), (470.0, 240.0))
  expect throw(tab) == ["5.0°", "300 cm/s"]
}

test "a drag that ends off the picture stops at the dials' limits, and lets go" {
  tab = open_express_lane()
  pull(tab, (470.0, 340.0), (1100.0, 400.0))
  tab.point_at(stage, 470.0, 340.0)
  expect throw(tab) == ["40.0°", "600 cm/s"]
}

test "a second finger doesn't steer, and an interrupted touch lets go" {
  tab = open_express_lane()
  tab.finger_down(stage, 470.0, 340.0)
  tab.finger_move(stage, 470.0, 300.0)
  tab.finger_down(stage, 800.0, 400.0, finger: 2)
  tab.finger_move(stage, 700.0, 450.0, finger: 2)
  tab.cancel_touch()
  pull(tab, (800.0, 400.0), (700.0, 300.0))
  expect throw(tab) == ["5.0°", "350 cm/s"]
}

// The first plan's arrow ends at (389, 329.7).
test "an arrow whose angle is pinned changes only its speed" {
  (to, speed) = each(((470.0, 340.0), "250 cm/s"), ((620.0, 470.0), "300 cm/s"))
  tab = visit_round(2)
  tab.click("Pin Throw angle")
  pull(tab, (389.0, 329.7), to)
  expect throw(tab) == ["−25.0°", speed]
}

test "a drag that could only move pinned dials leaves the offer, and is no step to undo" {
  tab = open_express_lane()
  tab.click("Pin Exit position")
  tab.click("Assist")
  pull(tab, (0.0, 330.0), (40.0, 400.0))
  expect tab.value("Exit position") == "-40" and tab.is_visible("Apply")
  tab.click("Undo")
  expect tab.is_enabled("Exit position")
}
