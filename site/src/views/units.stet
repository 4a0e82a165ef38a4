// How the page writes its numbers.
import ../rules/chute { Crossing }
import ../rules/plan { Dial, Unit }

pub fn seconds(ticks: Int) -> Text { figure(:seconds, chute.seconds(ticks)) }

// The chute reads to a millimeter, which is finer than the dials go.
pub fn centimeters(millimeters: Int) -> Text { "{decimal(in_centimeters(millimeters), 1)} cm" }
pub fn speed(millimeters: Int) -> Text { "{centimeters(millimeters)}/s" }

pub fn velocity(crossing: Crossing) -> Text {
  (forward, sideways) = (in_centimeters(crossing.forward), in_centimeters(crossing.sideways))
  (size, angle) = (forward.hypot(sideways), sideways.atan2(forward).to_degrees())
  "{figure(:centimeters_a_second, size)} {figure(:degrees, angle)}"
}

pub table dial_name(dial: Dial) -> Str {
  :aim        => "Throw angle"
  :speed      => "Throw speed"
  :exit_tick  => "Exit time"
  :exit_place => "Exit position"
  :exit_angle => "Exit angle"
  :exit_speed => "Exit speed"
}

pub fn setting(dial: Dial, value: Int) -> Text { figure(dial.unit, dial.unit.from_steps(value)) }

fn figure(unit: Unit, amount: F64) -> Text { decimal(amount, unit.places) + unit.symbol }

fn in_centimeters(millimeters: Int) -> F64 { F64(millimeters) / 10.0 }

// Adding zero turns the negative zero that rounding can leave into a plain one.
fn decimal(value: F64, places: u8) -> Text {
  (value.round_to(places) + 0.0).to_fixed(places).replace("-", "−")
}
