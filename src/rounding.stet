// Rounds numbers as CAD programs write them to the shop's 0.001 mm. It works on their digits, since
// a float would put some halves on the wrong side.
import decimal
import json
import ./geometry { Coordinate, Mm }

const max_characters = 40

// A coordinate from a request. `is_changed` says whether the value that was written is another.
pub data Rounded { value: Coordinate, is_changed: Bool }

// With FromText, a client who sent `true` would be told that it must be a string.
pub Rounded is StandIn {
  rejection = "must be a number from -100000 to 100000, in up to 40 characters"

  fn stand_in(self) -> json.RawJson { json.encode_raw(@value) }

  // Like any other length, it may be in quotes.
  fn from_stand_in(take raw: json.RawJson) -> Rounded? {
    if json.unquote(raw.text()) is some(text) {
      Rounded.read(text)
    } else {
      Rounded.read(raw.text())
    }
  }
}

fn Rounded.read(text: Str) -> Rounded? {
  if text.size > max_characters or json.Number.of(text) is none { return none }
  round(try decimal.split(text))
}

// Takes halves away from zero. Returns none if the result is out of range.
fn round(number: decimal.Written) -> Rounded? {
  // The digits have no zeros at either end, so dropping any changes the value.
  (digits, last_power) = number.significant()
  whole_digits = digits.size + last_power + Mm.places  // when it's written in micrometers
  if whole_digits < 0 { return Rounded { value: 0, is_changed: true } }

  kept = min(whole_digits, digits.size)
  leading = if kept == 0 { 0 } else { try digits[..kept].to_int() }
  carry = if digits.get(kept) is some('5'..='9') { 1 } else { 0 }
  size = try decimal.from_digits(i128(leading) + carry, whole_digits - kept, 0)
  Rounded {
    value: try Coordinate.of(Mm.units(if number.is_negative { -size } else { size })),
    is_changed: kept < digits.size,
  }
}
