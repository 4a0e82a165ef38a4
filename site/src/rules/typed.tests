import ../views/units

test "every figure that a dial shows reads back, with either minus sign" {
  dial = each(Dial.all)
  for setting in dial.low..=dial.high {
    figure = units.setting(dial, setting)
    bare = figure.cut(' ').0.replace("°", "")
    for text in [figure, bare, figure.replace("−", "-"), figure.replace(" ", ""), " {figure} "] {
      expect read_setting(dial, text) == some(setting)
    }
  }
}

test "every half rounds away from zero, and only then is held to the range" {
  dial = each(Dial.all)
  for steps in (dial.low - 2)..=(dial.high + 2) {
    bare = units.setting(dial, steps).cut(' ').0.replace("°", "")
    start = if bare.has('.') { bare } else { bare + "." }
    away = if steps < 0 { steps - 1 } else { steps + 1 }
    for (ending, nearest) in [("5", away), ("4" + "9".repeat(30), steps)] {
      is_in_range = dial.low <= nearest <= dial.high
      expect read_setting(dial, start + ending) == if is_in_range { some(nearest) } else { none }
    }
  }
}

test "a number may be written loosely" {
  expect read_setting(:exit_tick, each(".5", "+0.5", "0.5 S", "0".repeat(40) + ".5")) == some(50)
  expect read_setting(:exit_tick, "2.") == some(200)
  expect read_setting(:exit_tick, "-0.004") == some(0)
  expect read_setting(:exit_tick, "-0.005") == some(-1)
}

test "anything else is refused" {
  others = ["", " ", "s", "-", ".", "--1", "-+1", "1-", "1.2.3", "1 2", "0,5", "1 cm", "1 s s"]
  for text in others { expect read_setting(:exit_tick, text) is none }
  for text in ["soon", "NaN", "inf", "1e0", "0x1", "0.123x", "9".repeat(100_000)] {
    expect read_setting(:exit_tick, text) is none
  }

  expect read_setting(:speed, "300 cm") is none and read_setting(:exit_place, "30 cm/s") is none
}

test "no text makes it panic" (dial: Dial, text: Text) { _ = read_setting(dial, text) }
