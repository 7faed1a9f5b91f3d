test "case, spacing and invisible characters don't make another name" {
  typed = each("Moon Purée", " moon   PURÉE ", "moon\u{a0}pure\u{301}e", "moon \u{200b} purée")
  expect Name(typed).key == Name("moon purée").key
}

test "a similar name is another name" {
  expect Name(each("pints", "half pint", "pin", "pi nt", "pínt", "")).key != Name("pint").key
  expect Name("1.5 l").key != Name("15 l").key
}

test "a name prints as it was written" { expect "{Name(" 500  mL ")}" == "500 mL" }
