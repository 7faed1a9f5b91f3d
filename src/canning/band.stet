// Bands of altitudes. Each end says whether the altitude exactly on it belongs to the band.
import ./altitude { Altitude }

pub type Bottom = at_least(Altitude) | above(Altitude) | no_limit
pub type Top = at_most(Altitude) | below(Altitude) | no_limit

pub data Band { bottom: Bottom, top: Top }

// What a band means, for a height in micrometers.
pub spec fn Band.holds(self, height: Int) -> Bool {
  is_high_enough = match @bottom {
    :at_least(edge) => height >= edge.micrometers()
    :above(edge) => height > edge.micrometers()
    :no_limit => true
  }

  is_low_enough = match @top {
    :at_most(edge) => height <= edge.micrometers()
    :below(edge) => height < edge.micrometers()
    :no_limit => true
  }

  is_high_enough and is_low_enough
}

pub fn Band.covers(self, altitude: Altitude) -> Bool {
  claim result == @holds(altitude.micrometers())

  @lowest() <= altitude.micrometers() <= @highest()
}

pub fn Band.overlaps(self, other: Band) -> Bool {
  claim result == any height: i128 { @holds(height) and other.holds(height) }

  lowest = max(@lowest(), other.lowest())
  highest = min(@highest(), other.highest())
  prove if lowest <= highest { @holds(lowest) and other.holds(lowest) }
  lowest <= highest
}

pub fn Band.is_empty(self) -> Bool {
  claim result == every height: i128 { not @holds(height) }

  prove if @lowest() <= @highest() { @holds(@lowest()) }
  @lowest() > @highest()
}

// Stands for an end with no limit. It's further from sea level than any Altitude can be.
const out_of_reach: i128 = 1 << 100

// The first micrometer in the band.
fn Band.lowest(self) -> i128 {
  match @bottom {
    :at_least(edge) => edge.micrometers()
    :above(edge) => edge.micrometers() + 1
    :no_limit => -out_of_reach
  }
}

// The last micrometer in the band.
fn Band.highest(self) -> i128 {
  match @top {
    :at_most(edge) => edge.micrometers()
    :below(edge) => edge.micrometers() - 1
    :no_limit => out_of_reach
  }
}

pub spec fn Bottom.is_written_as(self, text: Str) -> Bool {
  words = text.lower_ascii()
  match self {
    :at_least(edge) => not words.starts_with("above ") and edge.is_written_as(words)
    :above(edge) => words.strip_prefix("above ") is some(rest) and edge.is_written_as(rest)
    :no_limit => words == "no limit"
  }
}

pub spec fn Top.is_written_as(self, text: Str) -> Bool {
  words = text.lower_ascii()
  match self {
    :at_most(edge) => not words.starts_with("below ") and edge.is_written_as(words)
    :below(edge) => words.strip_prefix("below ") is some(rest) and edge.is_written_as(rest)
    :no_limit => words == "no limit"
  }
}

// Reads "0 ft", "above 1000 ft" or "no limit".
pub fn Bottom.read(text: Str) -> Bottom? {
  claim every bottom: Bottom { (result == bottom) == bottom.is_written_as(text) }

  words = text.lower_ascii()
  if words == "no limit" { return Bottom.no_limit }
  if words.strip_prefix("above ") is some(edge) { return Bottom.above(try Altitude.read(edge)) }
  Bottom.at_least(try Altitude.read(words))
}

// Reads "1000 ft", "below 1000 ft" or "no limit".
pub fn Top.read(text: Str) -> Top? {
  claim every top: Top { (result == top) == top.is_written_as(text) }

  words = text.lower_ascii()
  if words == "no limit" { return Top.no_limit }
  if words.strip_prefix("below ") is some(edge) { return Top.below(try Altitude.read(edge)) }
  Top.at_most(try Altitude.read(words))
}

pub Band is Shown {
  fn text(self) -> Text {
    bottom = match @bottom {
      :at_least(edge) => "{edge}"
      :above(edge) => "above {edge}"
      :no_limit => "no limit"
    }

    top = match @top {
      :at_most(edge) => "{edge}"
      :below(edge) => "below {edge}"
      :no_limit => "no limit"
    }

    "{bottom} to {top}"
  }
}
