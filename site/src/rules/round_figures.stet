// The round figures that the clerk gives its advice in.
import ./plan { Dial, Plan }

// How many of a dial's steps lie between one round figure and the next.
table spacing(dial: Dial) -> Int {
  :aim or :exit_angle => 10
  else                => 5
}

// Whether a figure is the nearest whole degree, or multiple of 5 cm/s, 0.05 s or 5 cm, to a
// setting. A half goes away from zero.
spec fn is_nearest_figure(figure: Int, dial: Dial, setting: Int) -> Bool {
  unit = if dial is :aim | :exit_angle { 10 } else { 5 }
  beyond = if setting < 0 { setting - figure } else { figure - setting }
  figure % unit == 0 and -unit < 2 * beyond <= unit
}

// The advised plan, with each dial that it would change at its nearest round figure.
pub fn round_changes(plan: Plan, advised: Plan) -> Plan {
  claim every dial: Dial {
    if advised.get(dial) == plan.get(dial) {
      result.get(dial) == plan.get(dial)
    } else {
      is_nearest_figure(result.get(dial), dial, advised.get(dial))
    }
  }

  var rounded = advised
  for dial in Dial.all {
    setting = advised.get(dial)
    if setting != plan.get(dial) {
      rounded = rounded.turned(dial, nearest_figure(dial, setting))
    }
  }

  rounded
}

fn nearest_figure(dial: Dial, setting: Int) -> Int {
  steps = spacing(dial)
  size = (setting.abs() + steps / 2) / steps * steps
  if setting < 0 { -size } else { size }
}
