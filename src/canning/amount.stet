// Exact numbers, as they're written in front of a unit.
import unicode

pub type Amount = Decimal(2)

// Reads text such as "1200 ft" or "-3.5m", and returns the number and the unit in lower case.
pub fn read_with_unit(text: Str) -> (Amount, Text)? {
  (number, unit) = unicode.split_prefix_where(unicode.trim(text), c => c is '0'..='9' | '.' | '-')

  // In much of the world "1.000" is a thousand, so it mustn't be read as one.
  (_, fraction) = number.cut('.')
  if fraction is some(digits) and digits.size > 2 { return none }

  (try Amount.read(number), unicode.trim(unit).lower_ascii())
}

pub fn with_unit(amount: Amount, unit: Str) -> Text {
  "{amount.text().without_trailing_zeros()} {unit}"
}
