test "case, spacing and invisible characters don't make another name" {
  typed = each("Moon Purée", " moon   PURÉE ", "moon\u{a0}pure\u{301}e", "moon \u{200b} purée")
  expect Name(typed).key == Name("moon purée").key
}

test "a similar name is another name" {
  expect Name(each("pints", "half pint", "pin", "pínt", "")).key != Name("pint").key
  expect Name("beans, snap").key != Name("snap beans").key
}

// Within a family every spelling is the same name, and no two families are.
const families: List<List<Text>> = [
  ["half pint", "half-pint", "halfpint", "Half - Pint", "-half, pi nt."],
  ["farmer's", "farmer\u{2019}s", "farmer\u{2018}s", "farmers", "farmers'"],
  ["12 oz.", "12oz", "12-oz", "12. o.z.", "'12' oz", "- 12 oz"],
  ["No. 2 can", "no 2 can", "No.2 can", "no2can", "no-2-can", "no, 2 can"],
  ["caf\u{e9}.2", "cafe\u{301}.2", "caf\u{e9} 2"],
  ["(tall), 12 oz", "(tall)12 oz", "(tall) 12 oz"],
  ["1½ pint", "1 ½ pint", "1-½ pint"],
  // Marks never make one number into another.
  ["1.5 L", "1.5L", "1.5-l.", "1\u{200b}.\u{ad}5 L", "1,5 L"],
  ["15 L", "1\u{200b}5 L"],
  ["1 5 L", "1-5 L", "1, 5 L", "1. 5 L", "1'5 L"],
  ["1,000 mL", "1000 mL"],
  ["1.000 mL"],
  ["1 00 mL", "1, 00 mL"],
  ["1 0000 mL", "1-000\u{200b}0 mL"],
  ["Weck 742 (580 mL)", "weck742(580ml)"],
  ["1,000,000.5 mL", "1000000,5 mL"],
  ["1,25 L", "1.25 L"],
  ["1,2500 L", "1.2500 L"],
  ["0,750 L", "0.750 L"],
  ["\u{660},\u{667}\u{665}\u{660} L", "\u{660}.\u{667}\u{665}\u{660} L"],
  ["10,750 L", "10750 L"],
  ["00,750 L", "00750 L"],
  ["750 L"],
  ["5 L", "5. L", ". 5 L"],
  ["jar 5 L", "jar. 5 L", "jar.5 L"],
  ["jar (5 L)"],
  ["1 1/2 pint", "1-1/2 pint", "1 - 1 / 2 pint"],
  ["11/2 pint"],
  ["\u{661}.\u{665} L"],
  ["\u{661}\u{665} L"],
  // These are unclear, so they have no more of a key than a blank name has.
  [
    "",
    ".5 L",
    " .5L",
    ",5 L",
    " ,5L",
    ",750 L",
    ".750 L",
    "1 .5 L",
    "1-.5 L",
    "1..5 L",
    "jar .5 L",
    "jar, .5 L",
    "jar-.5L",
    "jar (.5 L)",
    "no,2 can",
    "(tall),12 oz",
    "N\u{b0}.2",
    "\u{2260}.2",
    "=\u{338}.2",
    "jar \u{200b}.\u{ad}5 L",
    ".\u{665} L",
    "1 000 mL",
    "1, 000 mL",
    "1\u{202f}000",
    "1 000.5 mL",
    "1,000 000 mL",
    "1\u{200b} 0\u{ad}00 mL",
    "\u{661} \u{665}\u{660}\u{660} mL",
  ],
]

test "spaces and punctuation don't make another name, unless they make another number" {
  spellings = families.flat_map(family => family.map(typed => (typed, family[0])))
  for (a, family_of_a) in spellings {
    for (b, family_of_b) in spellings {
      expect (Name(a).key == Name(b).key) == (family_of_a == family_of_b)
    }
  }
}

test "the limits that README.md gives" {
  (a, b) = each(
    ("jar.5 L", "jar 5 L"),
    ("1,500 L", "1500 L"),
    ("No.2,20oz", "No. 2.20 oz"),
    ("1\u{200b}1/2 pint", "11/2 pint"),
    ("size I-II", "size III"),
    ("-- jam", "jam"),
  )

  expect Name(a).key == Name(b).key and Name(a).key != ""
}

test "a name prints as it was written" {
  expect "{Name(" 500  mL ")}" == "500 mL"
  expect "{Name("Farmer's half-pint, 12 oz.")}" == "Farmer's half-pint, 12 oz."
}

// A piece of a name: how it's typed, how it prints, and what it counts as when names are compared.
table Piece        | typed: Str | printed: Str | meaning: Str {
  small_e          | "e"        | "e"          | "e"
  capital_e        | "E"        | "E"          | "e"
  accented         | "\u{e9}"   | "\u{e9}"     | "\u{e9}"
  accented_in_two  | "E\u{301}" | "E\u{301}"   | "\u{e9}"
  plural           | "s"        | "s"          | "s"
  zero             | "0"        | "0"          | "0"
  one              | "1"        | "1"          | "1"
  squared          | "\u{b2}"   | "\u{b2}"     | "\u{b2}"
  three_digits     | "500"      | "500"        | "500"
  two              | "2"        | "2"          | "2"
  point            | "."        | "."          | "."
  comma            | ","        | ","          | ","
  slash            | "/"        | "/"          | "/"
  hyphen           | "-"        | "-"          | "-"
  pasted_hyphen    | "\u{2010}" | "\u{2010}"   | "-"
  long_dash        | "\u{2015}" | "\u{2015}"   | "-"
  apostrophe       | "'"        | "'"          | "'"
  curly_apostrophe | "\u{2019}" | "\u{2019}"   | "'"
  bracket          | "("        | "("          | "("
  space            | " "        | " "          | " "
  no_break_space   | "\u{a0}"   | " "          | " "
  zero_width_space | "\u{200b}" | "\u{200b}"   | ""
  soft_hyphen      | "\u{ad}"   | "\u{ad}"     | ""
}

fn tidy(text: Str) -> Text { text.split(' ').filter(word => word != "").join(" ") }

fn name_of(pieces: [Piece]) -> Name { Name(pieces.map(piece => piece.typed).join("")) }

// Reads a name as a list of its letters, its signs and its whole numbers. An unclear one has none.
fn meaning_of(pieces: [Piece]) -> List<Text> {
  chars = tidy(pieces.map(piece => piece.meaning).join("")).char_list()
  var parts = List<Text>(), was_in_number = false
  for at, c in chars {
    if is_unclear(chars, at) { return [] }
    is_in_number = c.is_digit() or is_point(chars, at)
    if is_in_number and was_in_number {
      parts[parts.size - 1].push_char(c)
    } else if is_in_number or not is_ignored(c) {
      parts.push("{c}")
    }

    was_in_number = is_in_number
  }

  parts.map(part => without_commas(part))
}

fn without_commas(number: Str) -> Text {
  groups = number.split_in(ascii_set(".,")).list()
  var plain = Text(groups[0]), at = groups[0].size
  for index in 1..groups.size {
    is_thousands = number[at] == ',' and groups[index].size == 3 and groups[index - 1] != "0"
    plain += if is_thousands { groups[index] } else { ".{groups[index]}" }
    at += 1 + groups[index].size
  }

  plain
}

fn is_ignored(c: Char) -> Bool { c is ' ' | '-' | '\u{2010}'..='\u{2015}' | '.' | ',' | '\'' }

fn is_point(chars: [Char], at: Int) -> Bool {
  at > 0 and chars[at - 1..] is ['0'..='9', '.' | ',', '0'..='9', ..]
}

fn is_unclear(chars: [Char], at: Int) -> Bool {
  if chars[at].is_digit() {
    (gap, rest) = split_run(chars[at + 1..], is_ignored)
    (group, _) = split_run(rest, c => c.is_digit())
    return group.size == 3 and gap is not [] | ['.'] | [',']
  }

  if chars[at..] is not ['.' | ',', '0'..='9', ..] or is_point(chars, at) { return false }
  chars[at] == ',' or chars.get(at - 1) is not some('e' | '\u{e9}' | 's')
}

fn split_run(chars: [Char], belongs: fn(Char) -> Bool) -> ([Char], [Char]) {
  size = chars.find_where(c => not belongs(c)) else chars.size
  (chars[..size], chars[size..])
}

type Thousands = Int where it >= 1000

// Whoever reads "1 500" as one number or as two, it mustn't load as a jar of its own.
test "however a number's thousands are marked, it's that number or it's unclear" (
  number: Thousands,
  pieces: List<Piece>,
) {
  gap = pieces.filter(piece => piece.meaning.chars.all(is_ignored))
  shown = gap.map(piece => piece.meaning).join("")
  marked = number.with_commas().replace(",", gap.map(piece => piece.typed).join(""))
  expect Name("{marked} mL").key == match shown {
    "" | "," => "{number}ml"
    "." => "{number.with_commas().replace(",", ".")}ml"
    else => ""
  }
}

test "names that differ in one piece match just when they mean the same" (
  start: List<Piece>,
  end: List<Piece>,
) {
  var middles: List<List<Piece>> = [[]]
  middles.append(Piece.all.map(piece => [piece]))
  spellings = middles.map(middle => start + middle + end)
  names = spellings.map(pieces => (name_of(pieces).key, meaning_of(pieces)))
  for a in names {
    expect a.0.is_empty() == a.1.is_empty()
    for b in names { expect (a.0 == b.0) == (a.1 == b.1) }
  }
}

// Each script's digits are in order, after its zero.
fn every_zero() -> List<Int> {
  ranges = unicode.category_ranges("Nd") else panic("Unicode has digits")
  ranges.chunks(2)
    .list()
    .flat_map(range => List.filled_by((range[1] + 1 - range[0]) / 10, n => range[0] + 10 * n))
}

fn in_digits_from(zero: Int, text: Str) -> Text {
  var written = Text()
  for c in text.chars {
    code = if c.is_digit() { zero + Int(c) - Int('0') } else { Int(c) }
    written.push_char(Char.of(u32(code)) else panic("not a character"))
  }

  written
}

type Digits = Int where 0 <= it <= 9999

test "a name is read the same way in every script's digits" (
  start: List<Piece>,
  whole: Digits,
  end: List<Piece>,
) {
  before = start.map(piece => piece.typed).join("")
  after = end.map(piece => piece.typed).join("")
  zeros = every_zero()
  for number in ["{whole},750", "{whole},75", "{whole}.750", "{whole} 750"] {
    typed = "{before}{number}{after}"
    key = Name(typed).key
    for zero in zeros {
      expect Name(in_digits_from(zero, typed)).key == in_digits_from(zero, key)
    }
  }
}

test "a name keeps all but its extra spaces" (pieces: List<Piece>) {
  expect name_of(pieces).written == tidy(pieces.map(piece => piece.printed).join(""))
}

test "a long name counts to its last letter" {
  start = "moonberry ".repeat(each(2, 10, 10_000))
  expect Name("{start}whole").key != Name("{start}whale").key
  expect Name("{start}whole").written == "{start}whole"
}

test "the order of words counts" { expect Name("1 2 pint").key != Name("2 1 pint").key }

test "no digit, fraction, letter or sign is taken for another" {
  signs = List.filled_by(94, n => Char(u8(33 + n))) + "¼½¾⅓⅔⅛°×‐‑‒–—―‖−“”′´".char_list()
  names = signs.map(sign => {
    (Name("1{sign} l").key, if is_ignored(sign) { ' ' } else { sign.lower_ascii() })
  })

  for a in names {
    for b in names { expect (a.0 == b.0) == (a.1 == b.1) }
  }
}

// Matching these would also join different words, such as ılık and ilik.
test "Turkish capitals and look-alike characters make other names" {
  (a, b) = each(
    ("İncir", "incir"),
    ("KIRMIZI", "kırmızı"),
    ("farmer's", "farmer\u{b4}s"),
    ("pint\u{fffc}", "pint"),
    ("half\u{2212}pint", "half-pint"),
    ("half\u{ff0d}pint", "half-pint"),
  )

  expect Name(a).key != Name(b).key
}
