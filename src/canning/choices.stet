// Lists of choices in one cell, such as "pint or quart".
import unicode
import ./clarity
import ./format
import ./name { Name }
import ./plain_text { folded, is_accent }

// What a cell lists. Jars are names, and packs and canners are keywords.
pub type Kind = names | keywords

// Returns the text between the words "or", single spaced. A cell without that word has one choice.
pub fn split(cell: Str) -> List<Text> {
  unicode.words(cell).split_where(is_or).map(words => words.join(" "))
}

// The word is folded, or an invisible character could turn a list into one long name.
// Only a word that isn't ASCII can have one, so the rest are spared that work.
fn is_or(word: Str) -> Bool {
  if word.is_ascii() { word.equals_no_case_ascii("or") } else { folded(word) == "or" }
}

// In "12 oz.or 16 oz." the word may part two choices, or belong to one.
pub fn has_crowded_or(cell: Str) -> Bool {
  // These are the last four visible characters. The ends of the cell count as spaces.
  var last: [Char; 4] = [' '; 4]
  for c in cell.chars {
    if unicode.is_default_ignorable(c) { continue }
    last = [last[1], last[2], last[3], c]
    if is_crowded_or(last) { return true }
  }

  is_crowded_or([last[1], last[2], last[3], ' '])
}

fn is_crowded_or(chars: [Char; 4]) -> Bool {
  [before, 'o' | 'O', 'r' | 'R', after] = chars else return false
  is_word = not [before, after].any(c => unicode.is_letter(c) or is_accent(c))
  is_word and not (before.is_space() and after.is_space())
}

// What makes a list unclear, even if each choice would be clear alone.
pub type Fault =
  | empty_choice
  | comma  // In "4 oz, pint or quart" it may part two choices, or belong to one.
  | repeated_choice

// Names have to be clear already, so an empty key here means an empty choice.
pub fn fault_in(choices: [Text], kind: Kind) -> Fault? {
  proved require kind is :keywords or every choice in choices { clarity.is_clear(choice) }
  claim (result is none) == format.is_clear_list(choices, kind)

  if choices.size == 1 { return none }

  var seen = Set<Text>()
  for at, choice in choices {
    invariant every j in 0..at {
      format.key_of(choices[j], kind) != "" and not choices[j].has(',') and every i in 0..j {
        format.key_of(choices[i], kind) != format.key_of(choices[j], kind)
      }
    }

    invariant every key: Text {
      seen.has(key) == any i in 0..at { format.key_of(choices[i], kind) == key }
    }

    key = key_of(choice, kind)
    if key.is_empty() { return :empty_choice }
    if choice.has(',') { return :comma }
    if not seen.add(key) { return :repeated_choice }
  }

  none
}

// Two choices are the same if their keys are.
fn key_of(choice: Str, kind: Kind) -> Text {
  proved require kind is :keywords or clarity.is_clear(choice)
  claim result == format.key_of(choice, kind)

  if kind is :names { Name.of_clear(choice).key } else { folded(choice) }
}
