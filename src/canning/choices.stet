// Lists of choices in one cell, such as "pint or quart".
import unicode
import ./format
import ./name { Name }

// Returns the text between the words "or", single spaced. A cell without that word has one choice.
pub fn split(cell: Str) -> List<Text> {
  unicode.words(cell).split_where(is_or).map(words => words.join(" "))
}

// The word is matched as a name is, or an invisible character could turn a list into one long name.
// Only a word that isn't ASCII can have one, so the rest are spared that work.
fn is_or(word: Str) -> Bool {
  if word.is_ascii() { word.equals_no_case_ascii("or") } else { Name(word).key == "or" }
}

// In "4 oz, pint or quart" the comma may part two choices, or belong to one.
pub fn are_clear(choices: [Text]) -> Bool {
  claim result == format.is_clear_list(choices)

  if choices.size == 1 { return true }

  var seen = Set<Text>()
  for choice in choices {
    key = Name(choice).key
    if key.is_empty() or choice.has(',') or not seen.add(key) { return false }
  }

  true
}
