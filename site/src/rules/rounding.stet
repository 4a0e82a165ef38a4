// The round figures that the clerk gives its advice in.
import ./plan { Dial, Plan }

// How many of a dial's steps lie between one round figure and the next.
table spacing(dial: Dial) -> Int {
  :aim or :exit_angle => 10
  else                => 5
}

// The advised plan, with each dial that it would change at its nearest round figure.
pub fn round_changes(plan: Plan, advised: Plan) -> Plan {
  var rounded = advised
  for dial in Dial.all {
    setting = advised.get(dial)
    if setting != plan.get(dial) {
      rounded = rounded.turned(dial, nearest_figure(dial, setting))
    }
  }

  rounded
}

// A half goes away from zero.
fn nearest_figure(dial: Dial, setting: Int) -> Int {
  steps = spacing(dial)
  size = (setting.abs() + steps / 2) / steps * steps
  if setting < 0 { -size } else { size }
}
