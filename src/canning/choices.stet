// Lists of choices in one cell, such as "pint or quart".
import unicode
import ./plain_text { folded, is_accent }

// Returns the text between the words "or", single spaced. A cell without that word has one choice.
pub fn split(cell: Str) -> List<Text> {
  unicode.words(cell).split_where(is_or).map(words => words.join(" "))
}

// The word is folded, or an invisible character could turn a list into one long name.
// Only a word that isn't ASCII can have one, so the rest are spared that work.
fn is_or(word: Str) -> Bool {
  if word.is_ascii() { word.equals_no_case_ascii("or") } else { folded(word) == "or" }
}

// In "12 oz.or 16 oz." the word may part two choices, or belong to one.
pub fn has_crowded_or(cell: Str) -> Bool {
  // These are the last four visible characters. The ends of the cell count as spaces.
  var last: [Char; 4] = [' '; 4]
  for c in cell.chars {
    if unicode.is_default_ignorable(c) { continue }
    last = [last[1], last[2], last[3], c]
    if is_crowded_or(last) { return true }
  }

  is_crowded_or([last[1], last[2], last[3], ' '])
}

fn is_crowded_or(chars: [Char; 4]) -> Bool {
  [before, 'o' | 'O', 'r' | 'R', after] = chars else return false
  is_word = not [before, after].any(c => unicode.is_letter(c) or is_accent(c))
  is_word and not (before.is_space() and after.is_space())
}

// What makes a list unclear, even if each choice would be clear alone.
pub type Fault =
  | empty_choice
  | comma  // In "4 oz, pint or quart" it may part two choices, or belong to one.
  | repeated_choice

// Two choices are the same if their keys are, and a choice is empty if its key is.
pub fn fault_in(choices: [Text], key_of: fn(Str) -> Text) -> Fault? {
  claim (result is none) == every j in 0..choices.size {
    key_of(choices[j]) != ""
      and not choices[j].has(',')
      and every i in 0..j { key_of(choices[i]) != key_of(choices[j]) }
  }

  var seen = Set<Text>()
  for at, choice in choices {
    invariant every key: Text {
      seen.has(key) == any i in 0..at { key_of(choices[i]) == key }
    }

    key = key_of(choice)
    if key.is_empty() { return :empty_choice }
    if choice.has(',') { return :comma }
    if not seen.add(key) { return :repeated_choice }
  }

  none
}
