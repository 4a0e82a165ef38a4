// How the page writes its numbers.
import ../rules/chute { Crossing }
import ../rules/plan { Dial }

pub fn seconds(ticks: Int) -> Text { "{decimal(chute.seconds(ticks), 2)} s" }
pub fn centimeters(millimeters: Int) -> Text { "{decimal(F64(millimeters) / 10.0, 1)} cm" }
pub fn degrees(angle: F64) -> Text { "{decimal(angle, 1)}°" }

pub fn speed(millimeters: Int) -> Text { "{centimeters(millimeters)}/s" }

pub fn velocity(crossing: Crossing) -> Text {
  (forward, sideways) = (F64(crossing.forward) / 10.0, F64(crossing.sideways) / 10.0)
  "{decimal(forward.hypot(sideways), 0)} cm/s {degrees(sideways.atan2(forward).to_degrees())}"
}

pub table dial_name(dial: Dial) -> Str {
  :aim        => "Throw angle"
  :speed      => "Throw speed"
  :exit_tick  => "Exit time"
  :exit_place => "Exit position"
  :exit_angle => "Exit angle"
  :exit_speed => "Exit speed"
}

pub fn setting(dial: Dial, value: Int) -> Text {
  match dial {
    :aim | :exit_angle => degrees(F64(value) / 10.0)
    :speed | :exit_speed => "{value} cm/s"
    :exit_tick => seconds(value)
    :exit_place => "{decimal(F64(value), 0)} cm"
  }
}

// Adding zero turns the negative zero that rounding can leave into a plain one.
fn decimal(value: F64, places: u8) -> Text {
  (value.round_to(places) + 0.0).to_fixed(places).replace("-", "−")
}
