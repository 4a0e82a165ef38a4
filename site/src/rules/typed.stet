// Reads a setting that the player has typed.
import unicode
import ./plan { Dial }

// It's none if the text isn't a number, or its nearest step is out of range.
pub fn read_setting(dial: Dial, text: Str) -> Int? {
  claim if result is some(setting) { dial.low <= setting <= dial.high }

  (symbol, places) = (dial.unit.symbol.trim(), dial.unit.places)
  plain = unicode.trim(text).lower_ascii().replace("−", "-")
  number = unicode.trim(plain.strip_suffix(symbol) else plain)
  steps = match number.strip_prefix("-") {
    some(digits) => -(try nearest_step(digits, places))
    none => try nearest_step(number.strip_prefix("+") else number, places)
  }

  if dial.low <= steps <= dial.high { steps } else { none }
}

// A half rounds up. This goes by the digits, since as a float 1.005 is a little under its half.
fn nearest_step(number: Str, places: Size) -> Int? {
  (whole, after_point) = number.cut('.')
  digits = whole + (after_point else "")
  if digits.is_empty() or not digits.bytes.all(byte => byte.is_digit()) { return none }

  tenths = try (digits + "0".repeat(places + 1)).first_bytes(whole.size + places + 1).to_int()
  tenths / 10 + (if tenths % 10 >= 5 { 1 } else { 0 })
}
