import test_tabs { css, open_tab, role }
import ./steps { open_plan, open_round, plan_square_hit }

with test_tabs

test "the gauges show what was proposed, what's delivered, the gap and the tolerance" {
  tab = plan_square_hit()
  expect tab.texts(css(".time p")) == ["0.00 s", "0.05 s", "0.05 s off", "0.20 s allowed"]
  expect tab.texts(css(".position p")) == ["−50.0 cm", "−7.3 cm", "42.7 cm off", "35.0 cm allowed"]
  expect tab.texts(css(".velocity p"))
    == ["410 cm/s 0.0°", "437 cm/s −20.1°", "150.0 cm/s off", "80.0 cm/s allowed"]
  expect tab.texts(css(".within h3")) == ["Time"]
  expect tab.texts(css(".mismatch")) == ["188%"]
  expect tab.texts(css(".summary")) == ["It goes in, but comes out differently."]
}

test "a marker is inside its target only if the gap is allowed" {
  tab = plan_square_hit()
  expect tab.attribute(css(".time .marker"), "transform") == some("translate(3.3 0)")
  expect tab.attribute(css(".position .marker"), "transform") == some("translate(15.6 0)")
  expect tab.attribute(css(".velocity .marker"), "transform") == some("translate(0 -19)")
}

test "the floor shows the same collision" {
  tab = plan_square_hit()
  expect tab.attribute(css(".course.younger"), "d") == some("M470 470 L470 320 L900 162.7")
  expect tab.attribute(css(".bump .older"), "transform") == some("translate(410 320)")
  expect tab.attribute(css(".due"), "transform") == some("translate(490 120)")
  expect tab.attribute(css(".bump .younger"), "transform") == some("translate(470 320)")
  expect tab.attribute(css(".delivery"), "transform") == some("translate(0 362.7) rotate(-20.1)")
}

test "a parcel that never goes in has nothing to compare" {
  tab = plan_square_hit()
  tab.type("Throw speed", "470")
  tab.type("Exit time", "150")
  expect tab.texts(css(".summary")) == ["They’re never on the floor together."]
  expect tab.texts(css(".time p")) == ["1.50 s", "no entry", "—", "0.20 s allowed"]
  expect tab.count(css(".within")) == 0 and tab.count(css(".marker")) == 0

  // It drops off at (470, 0), and the mouth begins at (900, 80).
  expect tab.texts(css(".mismatch")) == ["438 cm wide"]
}

test "the first round's hint is true" {
  tab = open_tab("/")
  tab.type("Exit time", "-28")
  expect tab.texts(css(".summary")) == ["Entry and exit agree. Mail it!"]
  expect tab.texts(css(".within h3")) == ["Time", "Position", "Velocity"]
}

// They're nearest 0.75 s after the throw, when their centers are 229.8 cm apart.
test "a near miss is given as the space between the parcels" {
  tab = plan_square_hit()
  tab.type("Throw speed", "410")
  tab.type("Exit position", "-45")
  expect tab.texts(css(".summary")) == ["They pass 170 cm apart."]
}

test "each round shows its own tolerance" {
  tab = open_tab("/")
  lenient: List<Text> = ["0.20 s allowed", "35.0 cm allowed", "80.0 cm/s allowed"]
  standard: List<Text> = ["0.15 s allowed", "25.0 cm allowed", "60.0 cm/s allowed"]
  strict: List<Text> = ["0.10 s allowed", "20.0 cm allowed", "40.0 cm/s allowed"]
  rounds: List<List<Text>> = [lenient, lenient, lenient, standard, standard, standard, strict]
  expect tab.count(role(:tab)) == rounds.size
  for i, allowed in rounds {
    open_round(tab, i + 1)
    expect tab.texts(css(".allowed")) == allowed
  }
}

test "a miss is rounded up to a centimeter, unless it's exactly whole" {
  (round, dials, width) = each(
    (3, [76, 160, 153, 36, -170, 440], "900 cm wide"),
    (7, [317, 407, 42, 38, 107, 409], "900 cm wide"),
    (1, [120, 388, 86, 11, -109, 366], "540 cm wide"),
    (1, [208, 404, -28, 21, 11, 382], "439 cm wide"),
  )

  tab = open_plan(round, dials)
  tab.press_in("Chart cells", "enter")
  expect tab.texts(css(".own, #readout strong, .mismatch")) == [width, width, width]
}
