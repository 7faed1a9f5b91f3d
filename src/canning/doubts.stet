// Finds what makes a product or a jar unclear. It's proved against the rules in clarity.stet.
import unicode
import ./clarity {
  follows_stray_point, is_digit_at, is_letter_at, is_mark_at, is_point_at, starts_loose_group,
  visible,
}
import ./marks { Gap, is_mark, widened }
import ./plain_text { is_accent }

// A way of writing a name that could be read as either of two sizes.
pub type Doubt =
  | stray_point  // ",5 L" or "pint...16 oz"
  | loose_group  // "1 500 mL" or "1'000 mL"

// Returns what makes a name unclear, if anything does. One with both doubts gets the first.
pub fn doubt_in(text: Str) -> Doubt? {
  claim (result is none) == clarity.is_clear(text)

  if has_stray_point(text) { return :stray_point }
  if has_loose_group(text) { return :loose_group }
  none
}

// Does the same for the choices in a list, taken together.
pub fn doubt_among(names: [Text]) -> Doubt? {
  claim (result is none) == every name in names { clarity.is_clear(name) }

  if names.any(name => has_stray_point(name)) { return :stray_point }
  if names.any(name => has_loose_group(name)) { return :loose_group }
  none
}

// Looks for a period or comma before a digit, which may be a decimal point or just punctuation.
fn has_stray_point(text: Str) -> Bool {
  spec chars = visible(text.char_list())
  claim result == any at in 0..chars.size { follows_stray_point(chars, at) }

  // This is only for speed. Most names have neither, and so skip the loop's lookups in Unicode's
  // tables.
  if not text.chars.any(c => c is '.' | ',') { return false }

  // `is_stray` says that the last character is a period or comma that no digit may follow.
  var is_straight_after_digit = false, is_straight_after_letter = false, is_stray = false
  spec var at = 0
  for c in text.chars {
    invariant 0 <= at <= chars.size and chars[at..] == visible(_rest.char_list())
    invariant every i in 0..at { not follows_stray_point(chars, i) }
    invariant is_straight_after_digit == is_digit_at(chars, at - 1)
    invariant is_straight_after_letter == is_letter_at(chars, at - 1)
    invariant is_stray
      == (is_point_at(chars, at - 1)
        and not is_digit_at(chars, at - 2)
        and not (chars.get(at - 1) == '.' and is_letter_at(chars, at - 2)))

    if unicode.is_default_ignorable(c) { continue }
    prove chars[at] == c
    is_digit = unicode.is_digit(c)
    if is_digit and is_stray { return true }

    is_stray =
      not is_straight_after_digit and (c == ',' or (c == '.' and not is_straight_after_letter))
    is_straight_after_digit = is_digit
    is_straight_after_letter = unicode.is_letter(c) or (is_straight_after_letter and is_accent(c))
    spec at += 1
  }

  false
}

// Looks for three digits that may be the thousands of the number before them, or a number of their
// own.
fn has_loose_group(text: Str) -> Bool {
  spec chars = visible(text.char_list())
  claim result == any at in 0..chars.size { starts_loose_group(chars, at) }

  // `is_after_number` says that the last character, not counting marks, is a digit.
  // `digits` counts a run that's parted from an earlier digit, and is 0 anywhere else.
  var is_after_number = false, gap = Gap.empty, digits = 0
  spec var at = 0
  for c in text.chars {
    invariant 0 <= digits <= at <= chars.size and chars[at..] == visible(_rest.char_list())
    invariant every i in 0..at - digits { not starts_loose_group(chars, i) }
    invariant is_after_number == clarity.ends_in_number(chars, at)
    invariant (gap is :empty) == not is_mark_at(chars, at - 1)
    invariant (is_after_number and gap is :other) == clarity.is_parted_from_digit(chars, at)
    invariant if digits > 0 { clarity.is_parted_from_digit(chars, at - digits) }
    invariant every i in at - digits..at { is_digit_at(chars, i) }

    if unicode.is_default_ignorable(c) { continue }
    prove chars[at] == c
    if unicode.is_digit(c) {
      if digits > 0 or (is_after_number and gap is :other) { digits += 1 }
      is_after_number = true
      gap = :empty
    } else {
      // The run has ended, so its length is known.
      prove if digits > 0 { starts_loose_group(chars, at - digits) == (digits == 3) }

      if digits == 3 { return true }
      digits = 0
      is_after_number = is_after_number and is_mark(c)
      gap = if is_mark(c) { widened(gap, c) } else { :empty }
    }

    spec at += 1
  }

  // The end of the name ends a run too.
  prove if digits > 0 { starts_loose_group(chars, at - digits) == (digits == 3) }

  digits == 3
}
