// Lists of choices in one cell, such as "pint or quart".
import unicode
import ./format
import ./marks
import ./name { Name, folded }

// What a cell lists. Jars are names, and packs and canners are keywords.
pub type Kind = names | keywords

// Returns the text between the words "or", single spaced. A cell without that word has one choice.
pub fn split(cell: Str) -> List<Text> {
  unicode.words(cell).split_where(is_or).map(words => words.join(" "))
}

// The word is folded, or an invisible character could turn a list into one long name.
// Only a word that isn't ASCII can have one, so the rest are spared that work.
fn is_or(word: Str) -> Bool {
  if word.is_ascii() { word.equals_no_case_ascii("or") } else { folded(word) == "or" }
}

// In "12 oz.or 16 oz." the word may part two choices, or belong to one.
pub fn has_crowded_or(cell: Str) -> Bool {
  unicode.words(cell)
    .any(word => unicode.split_where(word, ends_letters).any(is_or) and not is_or(word))
}

fn ends_letters(c: Char) -> Bool {
  not (unicode.is_letter(c) or marks.is_accent(c) or unicode.is_default_ignorable(c))
}

// In "4 oz, pint or quart" the comma may part two choices, or belong to one.
pub fn are_clear(choices: [Text], kind: Kind) -> Bool {
  claim result == format.is_clear_list(choices, kind)

  if choices.size == 1 { return true }

  var seen = Set<Text>()
  for at, choice in choices {
    invariant every key: Text {
      seen.has(key) == any i in 0..at { format.key_of(choices[i], kind) == key }
    }

    key = if kind is :names { Name(choice).key } else { folded(choice) }
    if key.is_empty() or choice.has(',') or not seen.add(key) { return false }
  }

  true
}
