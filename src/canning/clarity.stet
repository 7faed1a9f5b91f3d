// The spec of which products and jars are clear. The code that decides it is in doubts.stet.
// These are README.md's rules, written for claims to use. None of this is built, and it shares only
// Unicode's tables with that code.
import unicode

pub spec fn is_clear(name: Str) -> Bool {
  chars = visible(name.char_list())
  every at in 0..chars.size {
    not follows_stray_point(chars, at) and not starts_loose_group(chars, at)
  }
}

pub spec fn visible(chars: [Char]) -> [Char] {
  chars.filter(c => not unicode.is_default_ignorable(c))
}

// The digit at `at` has a period or comma straight before it, which isn't straight after a digit,
// and isn't a period straight after a letter.
pub spec fn follows_stray_point(chars: [Char], at: Int) -> Bool {
  is_digit_at(chars, at)
    and is_point_at(chars, at - 1)
    and not is_digit_at(chars, at - 2)
    and not (chars.get(at - 1) == '.' and is_letter_at(chars, at - 2))
}

// A run of exactly three digits starts at `at`, and it's parted from an earlier digit.
pub spec fn starts_loose_group(chars: [Char], at: Int) -> Bool {
  is_parted_from_digit(chars, at)
    and is_digit_at(chars, at)
    and is_digit_at(chars, at + 1)
    and is_digit_at(chars, at + 2)
    and not is_digit_at(chars, at + 3)
}

// Marks lie between a digit and `at`, and they aren't a single period or a single comma.
pub spec fn is_parted_from_digit(chars: [Char], at: Int) -> Bool {
  is_mark_at(chars, at - 1)
    and ends_in_number(chars, at)
    and not (is_point_at(chars, at - 1) and is_digit_at(chars, at - 2))
}

// The last character before `end` that isn't a mark is a digit.
pub spec fn ends_in_number(chars: [Char], end: Int) -> Bool {
  decreases end

  if is_mark_at(chars, end - 1) {
    ends_in_number(chars, end - 1)
  } else {
    is_digit_at(chars, end - 1)
  }
}

// No digit is a space or punctuation anyway, but the prover can't read that from Unicode's tables.
pub spec fn is_mark_at(chars: [Char], at: Int) -> Bool {
  0 <= at < chars.size and is_space_or_punctuation(chars[at]) and not is_digit_at(chars, at)
}

pub spec fn is_digit_at(chars: [Char], at: Int) -> Bool {
  0 <= at < chars.size and unicode.is_digit(chars[at])
}

pub spec fn is_point_at(chars: [Char], at: Int) -> Bool {
  0 <= at < chars.size and (chars[at] == '.' or chars[at] == ',')
}

// An accent that's typed by itself is part of the letter before it, if there is one.
pub spec fn is_letter_at(chars: [Char], at: Int) -> Bool {
  decreases at + 1

  if not (0 <= at < chars.size) { return false }
  is_accent = unicode.category(chars[at]) is :nonspacing_mark | :spacing_mark | :enclosing_mark
  unicode.is_letter(chars[at]) or (is_accent and is_letter_at(chars, at - 1))
}

pub spec fn is_space_or_punctuation(c: Char) -> Bool {
  is_dash = c == '-' or 0x2010 <= Int(c) <= 0x2015
  c.is_space() or is_dash or c == '.' or c == ',' or c == '\'' or c == '‘' or c == '’'
}
