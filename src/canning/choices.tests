test "the word or parts choices, in any case and with any spaces" {
  word = each(" or ", " OR ", "  oR\u{a0}", "\u{3000}Or ", " o\u{ad}r ", " \u{200b}or\u{200b} ")
  expect split(" half  pint{word}pint{word}1 L ") == ["half pint", "pint", "1 L"]
}

test "only the whole word does" {
  cell = each("orb jar", "jar for oranges", "major or-less", "pint/or/quart", "o r", "ór", "")
  expect split(cell) == [cell]
}

test "punctuation in or beside the word keeps it from parting choices" {
  word = each("-or-", "or,", "o.r", "or\u{2019}", "\u{2018}or\u{2019}", "o\u{ad}r.")
  expect split("pint {word} quart") == ["pint {word} quart"]
}

test "each choice stands alone" { expect split("12 or 16 oz") == ["12", "16 oz"] }

table Word   | text: Str {
  pint       | "pint"
  capital    | "PINT"
  half       | "half"
  with_or    | "orb"
  with_comma | "oz,"
  invisible  | "\u{200b}"
}

test "a list reads back as it was written" (first: List<Word>, rest: List<List<Word>>) {
  written = ([first] + rest).map(words => words.map(word => word.text).join(" "))
  expect split(written.join(" or ")) == written
}

test "each fault of a list is told apart" {
  (cell, fault) = each(
    ("pint or quart", none),
    ("pint or", some(Fault.empty_choice)),
    ("4 oz, pint or quart", some(Fault.comma)),
    ("pint or quart or PINT", some(Fault.repeated_choice)),
  )

  expect fault_in(split(cell), :keywords) == fault
}
