// The spaces and punctuation that don't matter in a name, unless they're part of a number.
import unicode
import ./clarity {
  follows_stray_point, is_digit_at, is_letter_at, is_mark_at, is_point_at, starts_loose_group,
  visible,
}

fn is_mark(c: Char) -> Bool {
  c.is_space() or c is '-' | '\u{2010}'..='\u{2015}' | '.' | ',' | '\'' | '\u{2018}' | '\u{2019}'
}

pub fn is_accent(c: Char) -> Bool {
  unicode.category(c) is :nonspacing_mark | :spacing_mark | :enclosing_mark
}

// A way of writing a name that could be read as either of two sizes.
pub type Doubt =
  | stray_point  // ",5 L" or "pint...16 oz"
  | loose_group  // "1 500 mL" or "1'000 mL"

// Returns what makes a product or a jar unclear, if anything does.
pub fn doubt_in(text: Str) -> Doubt? {
  claim (result is none) == clarity.is_clear(text)

  if has_stray_point(text) { return :stray_point }
  if has_loose_group(text) { return :loose_group }
  none
}

// Returns the doubt that `doubt_in` would find in a list that holds these names.
pub fn doubt_among(names: [Text]) -> Doubt? {
  claim (result is none) == every name in names { clarity.is_clear(name) }

  if names.any(name => has_stray_point(name)) { return :stray_point }
  if names.any(name => has_loose_group(name)) { return :loose_group }
  none
}

// Looks for a period or comma before a digit, which may be a decimal point or just punctuation.
fn has_stray_point(text: Str) -> Bool {
  spec chars = visible(text.char_list())
  claim result == any at in 0..chars.size { follows_stray_point(chars, at) }

  if not text.chars.any(c => c is '.' | ',') { return false }

  // `is_stray` says that the last character is a period or comma that no digit may follow.
  var is_after_digit = false, is_after_letter = false, is_stray = false
  spec var at = 0
  for c in text.chars {
    invariant 0 <= at <= chars.size and chars[at..] == visible(_rest.char_list())
    invariant every i in 0..at { not follows_stray_point(chars, i) }
    invariant is_after_digit == is_digit_at(chars, at - 1)
    invariant is_after_letter == is_letter_at(chars, at - 1)
    invariant is_stray
      == (is_point_at(chars, at - 1)
        and not is_digit_at(chars, at - 2)
        and not (chars.get(at - 1) == '.' and is_letter_at(chars, at - 2)))

    if unicode.is_default_ignorable(c) { continue }
    prove chars[at] == c
    is_digit = unicode.is_digit(c)
    if is_digit and is_stray { return true }

    is_stray = not is_after_digit and (c == ',' or (c == '.' and not is_after_letter))
    is_after_digit = is_digit
    is_after_letter = unicode.is_letter(c) or (is_after_letter and is_accent(c))
    spec at += 1
  }

  false
}

// Looks for three digits that may be the thousands of the number before them, or a number of their
// own.
fn has_loose_group(text: Str) -> Bool {
  spec chars = visible(text.char_list())
  claim result == any at in 0..chars.size { starts_loose_group(chars, at) }

  // `digits` counts a run that's parted from an earlier digit, and is 0 anywhere else.
  var is_after_digit = false, gap = Gap.empty, digits = 0
  spec var at = 0
  for c in text.chars {
    invariant 0 <= digits <= at <= chars.size and chars[at..] == visible(_rest.char_list())
    invariant every i in 0..at - digits { not starts_loose_group(chars, i) }
    invariant is_after_digit == clarity.ends_in_number(chars, at)
    invariant (gap is :empty) == not is_mark_at(chars, at - 1)
    invariant (is_after_digit and gap is :other) == clarity.is_parted_from_digit(chars, at)
    invariant if digits > 0 { clarity.is_parted_from_digit(chars, at - digits) }
    invariant every i in at - digits..at { is_digit_at(chars, i) }

    if unicode.is_default_ignorable(c) { continue }
    prove chars[at] == c
    if unicode.is_digit(c) {
      if digits > 0 or (is_after_digit and gap is :other) { digits += 1 }
      is_after_digit = true
      gap = :empty
    } else {
      // The run has ended, so its length is known.
      prove if digits > 0 { starts_loose_group(chars, at - digits) == (digits == 3) }
      if digits == 3 { return true }
      digits = 0
      is_after_digit = is_after_digit and is_mark(c)
      gap = if is_mark(c) { widened(gap, c) } else { :empty }
    }

    spec at += 1
  }

  // The end of the name ends a run too.
  prove if digits > 0 { starts_loose_group(chars, at - digits) == (digits == 3) }
  digits == 3
}

// Drops the marks and Unicode's ignorable characters from a clear name, but keeps each number what
// it was. Otherwise a "1.5 L" jar would be given the time for "15 L", and "1 1/2 pint" that for
// "11/2 pint".
pub fn strip(text: Str) -> Text {
  spec whole = stripped(visible(text.char_list()), false, :empty)
  claim result.bytes == whole

  var kept = Text(), is_after_digit = false, gap = Gap.empty
  kept.reserve(text.size)
  for c in text.chars {
    invariant kept.bytes + stripped(visible(_rest.char_list()), is_after_digit, gap) == whole

    if unicode.is_default_ignorable(c) { continue }
    if is_mark(c) {
      gap = widened(gap, c)
      continue
    }

    is_digit = unicode.is_digit(c)
    if is_after_digit and is_digit { kept.add(gap.between_digits) }
    kept.push_char(c)
    is_after_digit = is_digit
    gap = :empty
  }

  kept
}

// What `strip` has yet to add, when these visible characters are left.
pub spec fn stripped(chars: [Char], is_after_digit: Bool, gap: Gap) -> [u8] {
  c = chars.first() else return []
  if is_mark(c) { return stripped(chars[1..], is_after_digit, widened(gap, c)) }
  joint = if is_after_digit and unicode.is_digit(c) { gap.between_digits } else { "" }
  joint.bytes + "{c}".bytes + stripped(chars[1..], unicode.is_digit(c), :empty)
}

// `strip` leaves a comma only between digits. This makes "1,000" into "1000", and "1,5" and
// "0,750" into "1.5" and "0.750", so that two ways to write one number can't hide a conflict.
pub fn settle_commas(take text: Text) -> Text {
  if not text.has(',') { return text }

  var settled = Text(), before: Str = ""
  for at, part in text.split(',').list() {
    if at > 0 and not groups_thousands(before, part) { settled.push('.') }
    settled.add(part)
    before = part
  }

  settled
}

fn groups_thousands(before_comma: Str, after_comma: Str) -> Bool {
  (_, whole) = unicode.split_suffix_where(before_comma, unicode.is_digit)
  (group, _) = unicode.split_prefix_where(after_comma, unicode.is_digit)
  is_lone_zero = whole.char_count() == 1 and whole.chars.all(c => unicode.digit_value(c) == 0)
  not is_lone_zero and group.char_count() == 3
}

// A run of marks, and what's kept of it between two digits.
pub table Gap | between_digits: Str {
  empty       | ""
  lone_period | "."  // 1.5
  lone_comma  | ","  // 1,5
  other       | " "  // 1 1/2 or 1-1/2
}

pub table widened(gap: Gap, mark: Char) -> Gap {
  :empty | '.' => :lone_period
  :empty | ',' => :lone_comma
  _      | _   => :other
}
