// The names of products and jars.
import printf
import unicode
import ./clarity
import ./commas
import ./doubts
import ./marks
import ./plain_text { single_spaced }

// Two names mean the same thing if their keys are equal. A key ignores case, how an accent was
// typed and what `marks.strip` drops, so that none of those can hide a conflict between rows. It
// ignores nothing else: "pint" isn't "pints", and "500 ml" isn't "0.5 l".
// A name that's blank or unclear has an empty key, which no row may have.
// Case follows Unicode's default rules, which don't pair the Turkish İ with i, or I with ı.
pub type Name { pub readonly written: Text, pub readonly key: Text }

pub fn Name.new(text: Str) -> Name {
  if doubts.doubt_in(text) is none { return Name.of_clear(text) }
  Name { written: single_spaced(text), key: "" }
}

// This is for a caller that has already ruled out any doubt, so an empty key means a blank name.
internal fn Name.of_clear(text: Str) -> Name {
  proved require clarity.is_clear(text)

  Name { written: single_spaced(text), key: unicode.name_key(commas.settle(marks.strip(text))) }
}

// A name in a question, unlike one in a cell, hasn't been checked for control characters.
pub Name is Shown {
  fn text(self) -> Text {
    claim every c in result.chars { not c.is_unsafe_to_print() }

    printf.replace_control_chars(@written)
  }
}
