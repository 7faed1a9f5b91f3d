pub fn altitude_of(text: Str) -> Altitude { Altitude.read(text) else panic("not an altitude") }

pub fn band_of(bottom: Str, top: Str) -> Band {
  Band {
    bottom: Bottom.read(bottom) else panic("not a bottom"),
    top: Top.read(top) else panic("not a top"),
  }
}

test "a plain end belongs to its band, in either unit" {
  band = band_of("0 ft", "1000 ft")
  expect band.covers(altitude_of(each("0 ft", "0 m", "1000 ft", "304.8 m")))
  expect not band.covers(altitude_of(each("-0.01 ft", "1000.01 ft", "304.81 m")))
}

test "above and below leave the end out" {
  band = band_of("Above 1000 ft", "below 3000 ft")
  expect band.covers(altitude_of(each("1000.01 ft", "2999.99 ft")))
  expect not band.covers(altitude_of(each("1000 ft", "304.8 m", "3000 ft", "914.4 m")))
}

test "an end with no limit covers the furthest altitudes" {
  band = band_of("no limit", "No limit")
  expect band.covers(altitude_of(each("92233720368547758.07 m", "-92233720368547758.07 m")))
}

test "bands that meet overlap only if both have the boundary" {
  low = band_of("0 ft", "1000 ft")
  expect low.overlaps(band_of(each("1000 ft", "304.8 m"), "2000 ft"))
  expect not low.overlaps(band_of(each("above 1000 ft", "above 304.8 m", "1001 ft"), "2000 ft"))
  expect not band_of("0 ft", "below 1000 ft").overlaps(band_of("1000 ft", "no limit"))
}

test "a band may be one altitude, and is empty if it's less" {
  expect not band_of("5 m", "5 m").is_empty()
  expect band_of(each("above 5 m", "6 m"), "5 m").is_empty()
  expect band_of("5 m", "below 5 m").is_empty()
}

test "an end can't be blank, or point the wrong way" {
  expect Bottom.read(each("", "below 5 m", "above", "above no limit")) is none
  expect Top.read(each("", "above 5 m", "below", "below no limit")) is none
}

test "a band prints as it's written" (band: Band) {
  text = "{band}"
  (bottom, some(top)) = text.cut_text(" to ") else panic("a band has two ends")
  expect band_of(bottom, top) == band
}
