test "an altitude is a number and a unit" {
  expect Altitude.read("1200 ft") == Altitude { amount: 1200, unit: :feet }
  expect Altitude.read(" 304.8M ") == Altitude { amount: 304.8, unit: :meters }
  expect Altitude.read("-86\u{a0}m") == Altitude { amount: -86, unit: :meters }
}

test "an altitude that could mean two things is refused" {
  expect Altitude.read(each("1200", "1.000 m", "1,000 m", "1 000 m", "1000-3000 ft")) is none
}

test "other text is refused" {
  expect Altitude.read(each("", "ft", "- ft", ". m", "1e3 m", "1.2.3 m", "1 km", "1 ft up")) is none
  expect Altitude.read(each("0.001 m", "99999999999999999999 ft")) is none
}

test "1000 ft is exactly 304.8 m" {
  expect Altitude { amount: 1000, unit: :feet }.micrometers() == 304_800_000
  expect Altitude { amount: 304.8, unit: :meters }.micrometers() == 304_800_000
}

test "an altitude prints as it would be written" {
  expect "{Altitude { amount: 1000, unit: :feet }}" == "1000 ft"
  expect "{Altitude { amount: -0.5, unit: :meters }}" == "-0.5 m"
}

test "an altitude reads back from what it prints" (altitude: Altitude) {
  expect Altitude.read("{altitude}") == altitude
}

// Writes a count of hundredths with two decimal places, without the library's help.
pub fn hundredths_text(hundredths: Int) -> Text {
  sign = if hundredths < 0 { "-" } else { "" }
  "{sign}{(hundredths / 100).abs()}.{(hundredths % 100).abs().zero_pad(2)}"
}

test "an altitude of any size keeps its digits" (hundredths: Int, in_meters: Bool) {
  (symbol, unit) = if in_meters { ("m", LengthUnit.meters) } else { ("ft", LengthUnit.feet) }
  altitude = Altitude { amount: Amount.units(hundredths), unit }
  number = hundredths_text(hundredths)
  expect Altitude.read("{number} {symbol}") == altitude
  expect "{altitude}" == "{number.trim_suffix("0").trim_suffix(".0")} {symbol}"
}
