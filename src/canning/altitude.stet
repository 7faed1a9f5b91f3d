// Altitudes in feet or meters, which are compared without rounding.
import ./amount { Amount }

pub table LengthUnit | symbol: Str {
  feet               | "ft"
  meters             | "m"
}

// An altitude keeps the unit that it was written in, so compare two by their `micrometers`.
pub data Altitude { amount: Amount, unit: LengthUnit }

// A foot is 0.3048 m by definition, so every altitude is a whole number of micrometers.
pub fn Altitude.micrometers(self) -> i128 {
  claim 100 * result == @amount.units * (if @unit is :feet { 304_800 } else { 1_000_000 })

  hundredths = i128(@amount.units)
  match @unit {
    :feet => hundredths * 3048
    :meters => hundredths * 10_000
  }
}

pub spec fn Altitude.is_written_as(self, text: Str) -> Bool {
  amount.is_written_with_unit(@amount, if @unit is :feet { "ft" } else { "m" }, text)
}

pub Altitude is Shown {
  fn text(self) -> Text { amount.with_unit(@amount, @unit.symbol) }
}

pub Altitude is FromText {
  misfit = "must be a number with ft or m, no commas and at most two decimal places"

  // Reads text such as "1200 ft" or "304.8m". A number with no unit could be either, and is
  // refused.
  fn read(text: Str) -> Altitude? {
    claim every altitude: Altitude { (result == altitude) == altitude.is_written_as(text) }

    (number, symbol) = try amount.read_with_unit(text)
    Altitude { amount: number, unit: try LengthUnit.all.first_where(unit => unit.symbol == symbol) }
  }
}
