test "case, spacing and invisible characters don't make another name" {
  typed = each("Moon Purée", " moon   PURÉE ", "moon\u{a0}pure\u{301}e", "moon \u{200b} purée")
  expect Name(typed).key == Name("moon purée").key
}

test "a similar name is another name" {
  expect Name(each("pints", "half pint", "pin", "pi nt", "pínt", "")).key != Name("pint").key
  expect Name("1.5 l").key != Name("15 l").key
}

test "a name prints as it was written" { expect "{Name(" 500  mL ")}" == "500 mL" }

// A piece of a name: how it's typed, how it prints, and what it counts as when names are compared.
table Piece        | typed: Str | printed: Str | meaning: Str {
  small_e          | "e"        | "e"          | "e"
  capital_e        | "E"        | "E"          | "e"
  accented         | "\u{e9}"   | "\u{e9}"     | "\u{e9}"
  accented_in_two  | "E\u{301}" | "E\u{301}"   | "\u{e9}"
  plural           | "s"        | "s"          | "s"
  zero             | "0"        | "0"          | "0"
  one              | "1"        | "1"          | "1"
  squared          | "\u{b2}"   | "\u{b2}"     | "\u{b2}"
  two              | "2"        | "2"          | "2"
  point            | "."        | "."          | "."
  comma            | ","        | ","          | ","
  slash            | "/"        | "/"          | "/"
  hyphen           | "-"        | "-"          | "-"
  bracket          | "("        | "("          | "("
  space            | " "        | " "          | " "
  no_break_space   | "\u{a0}"   | " "          | " "
  zero_width_space | "\u{200b}" | "\u{200b}"   | ""
  soft_hyphen      | "\u{ad}"   | "\u{ad}"     | ""
}

fn tidy(text: Str) -> Text { text.split(' ').filter(word => word != "").join(" ") }

fn name_of(pieces: [Piece]) -> Name { Name(pieces.map(piece => piece.typed).join("")) }

fn meaning_of(pieces: [Piece]) -> Text { tidy(pieces.map(piece => piece.meaning).join("")) }

test "names that differ in one piece match just when they mean the same" (
  start: List<Piece>,
  end: List<Piece>,
) {
  var middles: List<List<Piece>> = [[]]
  middles.append(Piece.all.map(piece => [piece]))
  spellings = middles.map(middle => start + middle + end)
  names = spellings.map(pieces => (name_of(pieces).key, meaning_of(pieces)))
  for a in names {
    for b in names { expect (a.0 == b.0) == (a.1 == b.1) }
  }
}

test "a name keeps all but its extra spaces" (pieces: List<Piece>) {
  expect name_of(pieces).written == tidy(pieces.map(piece => piece.printed).join(""))
}

test "a long name counts to its last letter" {
  start = "moonberry ".repeat(each(2, 10, 10_000))
  expect Name("{start}whole").key != Name("{start}whale").key
  expect Name("{start}whole").written == "{start}whole"
}

test "the order of words counts" { expect Name("1 2 pint").key != Name("2 1 pint").key }

test "no digit, fraction, letter or sign is taken for another" {
  signs = List.filled_by(94, n => Char(u8(33 + n))) + "¼½¾⅓⅔⅛°×".char_list()
  names = signs.map(sign => (Name("1{sign} l").key, sign.lower_ascii()))
  for a in names {
    for b in names { expect (a.0 == b.0) == (a.1 == b.1) }
  }
}

// Matching these would also join different words, such as ılık and ilik.
test "Turkish capitals and look-alike characters make other names" {
  (a, b) = each(
    ("İncir", "incir"),
    ("KIRMIZI", "kırmızı"),
    ("farmer's", "farmer\u{2019}s"),
    ("pint\u{fffc}", "pint"),
  )

  expect Name(a).key != Name(b).key
}
