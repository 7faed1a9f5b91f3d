// Helpers for any text that a person types. To compare products or jars, use a Name instead.
import unicode

// Returns text without its case, extra spaces and ignorable characters. Its punctuation stays.
pub fn folded(text: Str) -> Text {
  // This is only for speed. No ASCII character is ignorable.
  if text.is_ascii() { return unicode.name_key(single_spaced(text)) }

  visible = unicode.split_where(text, unicode.is_default_ignorable).join("")
  unicode.name_key(single_spaced(visible))
}

pub fn single_spaced(text: Str) -> Text { unicode.words(text).join(" ") }

// An accent may be typed by itself, after its letter.
pub fn is_accent(c: Char) -> Bool {
  unicode.category(c) is :nonspacing_mark | :spacing_mark | :enclosing_mark
}
