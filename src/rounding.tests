fn exact(value: Coordinate) -> Rounded { Rounded { value, is_changed: false } }
fn changed(value: Coordinate) -> Rounded { Rounded { value, is_changed: true } }

test "a CAD program's noise is rounded away" {
  expect Rounded.read("12.700000000000001") == changed(12.7)
  expect Rounded.read("49.99999999999999") == changed(50)
  expect Rounded.read("6.123233995736766e-17") == changed(0)
  expect Rounded.read("-1.2246467991473532e-16")?.value.text() == "0.000"
}

test "a half goes away from zero, by digits that a float would lose" {
  expect Rounded.read("1.0005") == changed(1.001) and Rounded.read("-1.0005") == changed(-1.001)
  expect Rounded.read("5e-4") == changed(0.001) and Rounded.read("5e-5") == changed(0)
  expect Rounded.read("0.0025") == changed(0.003) and Rounded.read("50.00049") == changed(50)
  expect Rounded.read("1.0004" + "9".repeat(34)) == changed(1)
  expect Rounded.read("1." + "0".repeat(37) + "1") == changed(1)
}

test "another spelling of the same value is no change" {
  expect Rounded.read(each("100", "100.000000", "1e2", "1E+2", "0.001e0005", "1000000e-4"))
    == exact(100)
  expect Rounded.read(each("0", "-0", "-0.00000", "0e-400", "0e400")) == exact(0)
}

test "the range applies after rounding" {
  expect Rounded.read("100000.0004") == changed(100_000)
  expect Rounded.read("-100000.0004") == changed(-100_000)
  expect Rounded.read(each("100000.0005", "-100000.0005", "1e400", "-9223372036854775.808")) is none
  expect Rounded.read("9".repeat(each(6..=40))) is none
  expect Rounded.read("9223372036854775.8075") is none
}

test "an exponent may be of any size" {
  exponent = each("400", "18446744073709551616", "9".repeat(36))
  expect Rounded.read("-1e-{exponent}") == changed(0) and Rounded.read("0e{exponent}") == exact(0)
  expect Rounded.read("1e{exponent}") is none
}

test "only a JSON number of up to 40 characters is read" {
  expect Rounded.read("0." + "1".repeat(38)) == changed(0.111)
  expect Rounded.read(each("0." + "1".repeat(39), "-0." + "1".repeat(38), "1." + "0".repeat(39)))
    is none
  expect Rounded.read(each("", "abc", "NaN", "+1.5", ".5", "5.", "007", " 5", "1e")) is none
}

// In units of 10^-25 mm, which leaves room in 40 characters for a point and an exponent.
const micrometer = i128(100_000_000_000) * 100_000_000_000

type Micrometers = Int where -100_000_002 <= it <= 100_000_002
type Offset = Int where -99_999 <= it <= 99_999

// Writes that many units with the point after this many digits, and an exponent to make up for it.
fn spelled(units: i128, point: Int) -> Text {
  (sign, digits) = if units < 0 { ("-", "{-units}") } else { ("", "{units}") }
  at = min(point, digits.size)
  whole = if at == 0 { "0" } else { digits[..at] }
  "{sign}{whole}.{digits[at..]}0e{digits.size - at - 25}"
}

// The answer is worked out by dividing whole numbers, and never looks at a digit.
test "a number goes to the nearest micrometer, wherever its point is" (
  near: Micrometers,
  offset: Offset,
) {
  base = i128(near) * micrometer + each(0, 1) * micrometer / 2
  units = base + each(i128(0), 1, -1, offset * micrometer / 100_000)
  size = Int((units.abs() + micrometer / 2) / micrometer)
  expected = Coordinate.of(Mm.units(if units < 0 { -size } else { size }))
    .map(value => Rounded { value, is_changed: units % micrometer != 0 })
  expect Rounded.read(spelled(units, each(0, 1, 6, 31))) == expected
}

test "a coordinate that was taken before rounding came in is read as it was" (value: Coordinate) {
  expect Rounded.read(value.text()) == exact(value)
}
