// Exact numbers, as they're written in front of a unit.
import unicode

pub type Amount = Decimal(2)

// The text is this amount, with at most two decimal places, and then this unit in either case.
// There may be spaces around them.
pub spec fn is_written_with_unit(amount: Amount, symbol: Str, text: Str) -> Bool {
  trimmed = unicode.trim(text)
  end = number_size(trimmed)
  number = trimmed[..end]
  Amount.read(number) == amount
    and (every at in 0..number.size - 3 { number[at] != '.' })
    and unicode.trim(trimmed[end..]).equals_no_case_ascii(symbol)
}

spec fn number_size(text: Str) -> Int {
  text.bytes.find_where(byte => byte is not '0'..='9' | '.' | '-') else text.size
}

// Reads text such as "1200 ft" or "-3.5m", and returns the number and the unit in lower case.
pub fn read_with_unit(text: Str) -> (Amount, Text)? {
  claim every amount: Amount {
    every symbol: Text {
      is_written_with_unit(amount, symbol, text)
        == (result is some((number, unit)) and number == amount and unit == symbol.lower_ascii())
    }
  }

  (number, unit) = unicode.split_prefix_where(unicode.trim(text), c => c is '0'..='9' | '.' | '-')
  prove number == unicode.trim(text)[..number.size] and unit == unicode.trim(text)[number.size..]

  // In much of the world "1.000" is a thousand, so it mustn't be read as one.
  (_, fraction) = number.cut('.')
  if fraction is some(digits) and digits.size > 2 { return none }

  (try Amount.read(number), unicode.trim(unit).lower_ascii())
}

pub fn with_unit(amount: Amount, unit: Str) -> Text {
  "{amount.text().without_trailing_zeros()} {unit}"
}
