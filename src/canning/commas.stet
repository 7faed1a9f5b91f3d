// Reads the commas inside the numbers in a name.
import unicode

// `marks.strip` leaves a comma only between digits. This makes "1,000" into "1000", and "1,5" and
// "0,750" into "1.5" and "0.750", so that two ways to write one number can't hide a conflict.
pub fn settle(take text: Text) -> Text {
  if not text.has(',') { return text }

  var settled = Text(), before: Str = ""
  for at, part in text.split(',').list() {
    if at > 0 and not groups_thousands(before, part) { settled.push('.') }
    settled.add(part)
    before = part
  }

  settled
}

fn groups_thousands(before_comma: Str, after_comma: Str) -> Bool {
  (_, whole) = unicode.split_suffix_where(before_comma, unicode.is_digit)
  (group, _) = unicode.split_prefix_where(after_comma, unicode.is_digit)
  is_lone_zero = whole.char_count() == 1 and whole.chars.all(c => unicode.digit_value(c) == 0)
  not is_lone_zero and group.char_count() == 3
}
