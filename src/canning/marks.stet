// Drops the marks from a name. They're the spaces and punctuation that don't matter in it, unless
// they're part of a number.
import unicode
import ./clarity { visible }

pub fn is_mark(c: Char) -> Bool {
  c.is_space() or c is '-' | '\u{2010}'..='\u{2015}' | '.' | ',' | '\'' | '\u{2018}' | '\u{2019}'
}

// Drops the marks and Unicode's ignorable characters from a clear name, but keeps each number what
// it was. Otherwise a "1.5 L" jar would be given the time for "15 L", and "1 1/2 pint" that for
// "11/2 pint".
pub fn strip(text: Str) -> Text {
  spec whole = stripped(visible(text.char_list()), false, :empty)
  claim result.bytes == whole

  // `is_after_number` says that the last character, not counting marks, is a digit.
  var kept = Text(), is_after_number = false, gap = Gap.empty
  kept.reserve(text.size)
  for c in text.chars {
    invariant kept.bytes + stripped(visible(_rest.char_list()), is_after_number, gap) == whole

    if unicode.is_default_ignorable(c) { continue }
    if is_mark(c) {
      gap = widened(gap, c)
      continue
    }

    is_digit = unicode.is_digit(c)
    if is_after_number and is_digit { kept.add(gap.between_digits) }
    kept.push_char(c)
    is_after_number = is_digit
    gap = :empty
  }

  kept
}

// What `strip` has yet to add, when these visible characters are left.
pub spec fn stripped(chars: [Char], is_after_number: Bool, gap: Gap) -> [u8] {
  c = chars.first() else return []
  if is_mark(c) {
    return stripped(chars[1..], is_after_number, widened(gap, c))
  }

  joint = if is_after_number and unicode.is_digit(c) { gap.between_digits } else { "" }
  joint.bytes + "{c}".bytes + stripped(chars[1..], unicode.is_digit(c), :empty)
}

// A run of marks, and what's kept of it between two digits.
pub table Gap | between_digits: Str {
  empty       | ""
  lone_period | "."  // 1.5
  lone_comma  | ","  // 1,5
  other       | " "  // 1 1/2 or 1-1/2
}

pub table widened(gap: Gap, mark: Char) -> Gap {
  :empty | '.' => :lone_period
  :empty | ',' => :lone_comma
  _      | _   => :other
}
