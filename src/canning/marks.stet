// The spaces and punctuation that don't matter in a name, unless they're part of a number.
import unicode

fn is_mark(c: Char) -> Bool {
  c.is_space() or c is '-' | '.' | ',' | '\'' | '\u{2018}' | '\u{2019}'
}

// Drops the marks and Unicode's ignorable characters, but keeps each number what it was. Otherwise
// a "1.5 L" jar would be given the time for "15 L", and "1 1/2 pint" that for "11/2 pint".
pub fn strip(text: Str) -> Text {
  spec whole = stripped(text.char_list(), none, :empty)
  claim result.bytes == whole

  var kept = Text(), last: Char? = none, gap = Gap.empty
  for c in text.chars {
    invariant kept.bytes + stripped(_rest.char_list(), last, gap) == whole

    if unicode.is_default_ignorable(c) { continue }
    if is_mark(c) {
      gap = widened(gap, c)
      continue
    }

    if unicode.is_digit(c) { kept.add(kept_before_digit(side_of(last), gap)) }
    kept.push_char(c)
    last = c
    gap = :empty
  }

  kept
}

// What `strip` has yet to add, when these characters are left.
pub spec fn stripped(chars: [Char], last: Char?, gap: Gap) -> [u8] {
  c = chars.first() else return []
  if unicode.is_default_ignorable(c) { return stripped(chars[1..], last, gap) }
  if is_mark(c) { return stripped(chars[1..], last, widened(gap, c)) }
  joint = if unicode.is_digit(c) { kept_before_digit(side_of(last), gap) } else { "" }
  joint.bytes + "{c}".bytes + stripped(chars[1..], c, :empty)
}

// `strip` leaves a comma only inside a number. This makes "1,000" into "1000", and "1,5" and
// "0,750" into "1.5" and "0.750", so that two ways to write one number can't hide a conflict.
pub fn settle_commas(take text: Text) -> Text {
  if not text.has(',') { return text }

  var settled = Text(), before: Str = ""
  for at, part in text.split(',').list() {
    if at > 0 and not groups_thousands(before, part) { settled.push('.') }
    settled.add(part)
    before = part
  }

  settled
}

fn groups_thousands(before_comma: Str, after_comma: Str) -> Bool {
  (_, whole) = unicode.split_suffix_where(before_comma, unicode.is_digit)
  (group, _) = unicode.split_prefix_where(after_comma, unicode.is_digit)
  whole != "" and whole != "0" and group.char_count() == 3
}

// A run of marks.
pub type Gap = empty | lone_period | lone_comma | ends_in_period | ends_in_comma | other

pub table widened(gap: Gap, mark: Char) -> Gap {
  :empty | '.' => :lone_period
  :empty | ',' => :lone_comma
  _      | '.' => :ends_in_period
  _      | ',' => :ends_in_comma
  _      | _   => :other
}

// What comes before a gap.
type Side = start | digit | letter | sign

fn side_of(last: Char?) -> Side {
  c = last else return :start
  if unicode.is_digit(c) { return :digit }

  // An accent that's typed by itself belongs to the letter before it.
  is_accent = unicode.category(c) is :nonspacing_mark | :spacing_mark | :enclosing_mark
  if unicode.is_letter(c) or is_accent { :letter } else { :sign }
}

// What's left of a gap that a digit follows.
table kept_before_digit(side: Side, gap: Gap) -> Str {
  :digit  | :lone_period                    => "."   // 1.5
  :digit  | :lone_comma                     => ","   // 1,5
  :digit  | :ends_in_period                 => " ."  // 2 .5
  :digit  | :ends_in_comma or :other        => " "   // 1 1/2 or 1-1/2
  :letter | :lone_period                    => ""    // No.2
  _       | :lone_period or :ends_in_period => "."   // .5 or jar .5
  :start  | :lone_comma or :ends_in_comma   => ","   // ,5
  _       | _                               => ""
}
