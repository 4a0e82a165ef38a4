// Turns a measurement into a whole number.

pub fn nearest(value: F64) -> Int {
  value.round().to_int() else panic("a measurement isn't a number")
}

// Rounds a distance up to a centimeter. The arithmetic can leave a whole one a trace too long, by
// far less than what's taken off here.
pub fn rounded_up(centimeters: F64) -> Int { nearest((centimeters - 1e-9).ceil()) }
