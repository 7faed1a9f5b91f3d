import ./band { altitude_of, band_of }
import ./name { Name }
import ./row { Location, Pressure }

// Makes a row whose time is ten times its line, so that a test can tell rows apart by either.
fn row_at(line: Int, product: Str, pack: Pack, jar: Str, bottom: Str, top: Str) -> Row {
  Row {
    product: Name(product),
    packs: [pack],
    jars: [Name(jar)],
    canners: [],
    band: band_of(bottom, top),
    minutes: 10 * line,
    pressure: none,
    source: "made up",
    location: Location { file: "t", line },
  }
}

fn made_up_rows() -> List<Row> {
  [
    row_at(1, "moonberry", :raw, "pint", "0 ft", "1000 ft"),
    row_at(2, "moonberry", :raw, "pint", "1001 ft", "3000 ft"),
    row_at(3, "moonberry", :raw, "pint", "above 3000 ft", "6000 ft"),
    row_at(4, "moonberry", :raw, "quart", "0 ft", "no limit"),
    row_at(5, "moonberry", :hot, "half pint", "0 ft", "1000 ft"),
    row_at(6, "starroot", :raw, "pint", "0 ft", "1000 ft"),
  ]
}

test "rows that differ in product, pack, jar or altitude load together" {
  expect Schedule(made_up_rows()).rows == made_up_rows()
}

test "a repeated row is a conflict, even with the same time" {
  repeated = made_up_rows()[each(0..6)]
  expect Schedule(made_up_rows() + [repeated]) fails Conflict { first: repeated, second: repeated }
}

test "a conflict names both rows, however far apart they are and however they're spelled" {
  rows = made_up_rows() + [row_at(7, "MoonBerry", :raw, " Pint", "no limit", "0 m")]
  _ = Schedule(rows) catch conflict {
    expect "{conflict}"
      == "two rows could answer the same question: "
        + "t line 1 (moonberry, raw pack, pint, 0 ft to 1000 ft) and "
        + "t line 7 (MoonBerry, raw pack, Pint, no limit to 0 m)"
    return
  }

  panic("the rows loaded")
}

// Returns the time that the made-up rows give, or the refusal.
fn ask(product: Str, pack: Pack, jar: Str, altitude: Str) -> Text {
  question = Question {
    product: Name(product),
    pack,
    jar: Name(jar),
    altitude: altitude_of(altitude),
  }

  answer_from(made_up_rows(), question)
}

fn answer_from(rows: [Row], question: Question) -> Text {
  schedule = Schedule(rows)
  row = schedule.look_up(question) catch refusal { return "{refusal}" }
  "{row.minutes} min"
}

test "a listed case gets its row" {
  expect ask(" MOONBERRY", :raw, "Pint", "500 ft") == "10 min"
  expect ask("moonberry", :raw, "quart", "9000 m") == "40 min"
  expect ask("moonberry", :hot, "half pint", "0 m") == "50 min"
  expect ask("starroot", :raw, "pint", "500 ft") == "60 min"
}

test "an altitude on a boundary gets the band that includes it" {
  expect ask("moonberry", :raw, "pint", each("3000 ft", "914.4 m")) == "20 min"
  expect ask("moonberry", :raw, "pint", each("3000.01 ft", "914.41 m")) == "30 min"
}

test "an altitude below, between or above the bands is refused" {
  altitude = each("-1 ft", "1000.5 ft", "305 m", "6000.01 ft")
  expect ask("moonberry", :raw, "pint", altitude)
    == "the altitude {altitude} isn't listed for moonberry, raw pack, pint "
      + "(listed: 0 ft to 1000 ft; 1001 ft to 3000 ft; above 3000 ft to 6000 ft)"
}

test "nothing is borrowed from a similar product, pack or jar" {
  expect ask("moonberries", :raw, "pint", "0 ft") == `the product "moonberries" isn't listed`
  expect ask("starroot", :hot, "pint", "0 ft") == "hot pack isn't listed for starroot"
  expect ask("moonberry", :raw, "half pint", "0 ft")
    == `the jar "half pint" isn't listed for moonberry, raw pack (listed: pint; quart)`
}

test "a refusal names the pack that was asked for" {
  (listed, other) = each((Pack.raw, Pack.hot), (Pack.hot, Pack.raw))
  (pack, jar, expected) = each(
    (other, "pint", "{other} pack isn't listed for moonberry"),
    (listed, "cup", "the jar \"cup\" isn't listed for moonberry, {listed} pack (listed: pint)"),
    (
      listed,
      "pint",
      "the altitude 2 ft isn't listed for moonberry, {listed} pack, pint (listed: 0 ft to 1 ft)",
    ),
  )

  schedule = Schedule([row_at(1, "moonberry", listed, "pint", "0 ft", "1 ft")])
  question = Question {
    product: Name("moonberry"),
    pack,
    jar: Name(jar),
    altitude: altitude_of("2 ft"),
  }

  _ = schedule.look_up(question) catch refusal {
    expect "{refusal}" == expected
    return
  }

  panic("the question was answered")
}

test "a refusal lists a jar once, as it's first spelled" {
  schedule = Schedule([
    row_at(1, "moonberry", :raw, "pint", "0 ft", "1000 ft"),
    row_at(2, "moonberry", :raw, "Quart", "0 ft", "1000 ft"),
    row_at(3, "Moonberry", :raw, "Pint", "above 1000 ft", "2000 ft"),
    row_at(4, "moonberry", :raw, "qu\u{200b}art", "above 1000 ft", "2000 ft"),
  ])

  altitude = altitude_of("0 ft")
  question = Question { product: Name("moonberry"), pack: :raw, jar: Name("cup"), altitude }
  listed: List<Name> = [Name("pint"), Name("Quart")]
  expect schedule.look_up(question) fails Refusal { question, mismatch: :jar(listed) }
}

test "a schedule with no rows refuses everything" (question: Question) {
  expect Schedule([]).look_up(question) fails Refusal { question, mismatch: :product }
}

fn row_with_choices(line: Int, packs: [Pack], jars: [Str]) -> Row {
  plain = row_at(line, "moonberry", :raw, "pint", "0 ft", "1000 ft")
  Row { ..plain, packs, jars: jars.map(jar => Name(jar)) }
}

fn moonberry_in(pack: Pack, jar: Str) -> Question {
  Question { product: Name("moonberry"), pack, jar: Name(jar), altitude: altitude_of("0 ft") }
}

test "a row answers for every combination of its choices" {
  rows = [row_with_choices(1, [:hot, :raw], ["cup", "Pint", "quart"])]
  expect answer_from(rows, moonberry_in(each(Pack.all), each("cup", "pint", "quart"))) == "10 min"
}

test "a question is never split, and its refusal lists the jars for its pack singly" {
  rows = [
    row_with_choices(1, [:raw], ["cup", "quart"]),
    row_with_choices(2, [:raw, :hot], ["pint", "1 L"]),
    row_with_choices(3, [:hot], ["Quart", "gallon"]),
  ]

  expect answer_from(rows, moonberry_in(:raw, "cup or quart"))
    == `the jar "cup or quart" isn't listed for moonberry, raw pack (listed: cup; quart; pint; 1 L)`
}

test "punctuation beside the word or doesn't make a question unclear" {
  rows = [row_with_choices(1, [:raw], ["major orb"])]
  expect answer_from(rows, moonberry_in(:raw, "maj-or-orb")) == "10 min"
}

test "one shared combination is a conflict, which shows all of the rows' choices" {
  first = row_with_choices(1, [:raw, :hot], ["cup", "pint"])
  second = row_with_choices(2, [:hot], ["quart", "PINT"])
  expect Schedule([first, second]) fails Conflict { first, second }
  expect "{Conflict { first, second }}"
    == "two rows could answer the same question: "
      + "t line 1 (moonberry, raw or hot pack, cup or pint, 0 ft to 1000 ft) and "
      + "t line 2 (moonberry, hot pack, quart or PINT, 0 ft to 1000 ft)"
}

test "a row never conflicts with itself" {
  expect Schedule([row_with_choices(1, [:raw, :raw], ["pint", "Pint"])]).rows.size == 1
}

fn row_for(line: Int, canners: [Canner], bottom: Str = "0 ft", top: Str = "1000 ft") -> Row {
  has_gauge = canners.any(canner => canner != :boiling_water)
  pressure = if has_gauge { some(Pressure { amount: 9, unit: :psi }) } else { none }
  Row { ..row_at(line, "moonberry", :raw, "pint", bottom, top), canners, pressure }
}

fn ask_with(canner: Canner?, rows: [Row]) -> Text {
  answer_from(rows, Question { ..moonberry_in(:raw, "pint"), canner })
}

test "each canner gets its own row, and so does naming none" {
  rows = [row_for(1, [:weighted_gauge, :dial_gauge]), row_for(2, []), row_for(3, [:boiling_water])]

  expect ask_with(each(Canner.dial_gauge, Canner.weighted_gauge), rows) == "10 min"
  expect ask_with(none, rows) == "20 min"
  expect ask_with(Canner.boiling_water, rows) == "30 min"
}

test "naming no canner is refused, even if just one is listed" {
  canner = each(Canner.all)
  expect ask_with(none, [row_for(1, [canner])])
    == "a canner must be named for moonberry, raw pack, pint (listed: {canner})"
}

test "a row that names no canner is never lent to one" {
  canner = each(Canner.all)
  expect ask_with(canner, [row_for(1, [])])
    == "the canner \"{canner}\" isn't listed for moonberry, raw pack, pint "
      + "(listed: rows that name no canner)"
}

test "a refusal lists each canner once, at any altitude, but only for the jar" {
  rows = [
    row_for(1, [:weighted_gauge, :dial_gauge]),
    row_for(2, [:dial_gauge], "2000 ft", "3000 ft"),
    row_for(3, [], "2000 ft", "3000 ft"),
    Row { ..row_for(4, [:boiling_water]), jars: [Name("quart")] },
  ]

  expect ask_with(Canner.boiling_water, rows)
    == `the canner "boiling water" isn't listed for moonberry, raw pack, pint `
      + "(listed: dial gauge; weighted gauge; rows that name no canner)"
}

test "a refusal of the altitude lists only the bands for my canner" {
  rows = [
    row_for(1, [:weighted_gauge]),
    row_for(2, [:dial_gauge], "1 ft", "2 ft"),
    row_for(3, [], "3 ft", "4 ft"),
  ]

  start = "the altitude 0 ft isn't listed for moonberry, raw pack, pint"
  expect ask_with(Canner.dial_gauge, rows) == "{start}, dial gauge (listed: 1 ft to 2 ft)"
  expect ask_with(none, rows) == "{start} (listed: 3 ft to 4 ft)"
}

test "rows that share one canner conflict, and a row's canners follow its jar" {
  first = row_for(1, [:weighted_gauge, :dial_gauge])
  second = row_for(2, [:dial_gauge])
  expect Schedule([first, second]) fails Conflict { first, second }
  expect first.coverage()
    == "moonberry, raw pack, pint, weighted gauge or dial gauge, 0 ft to 1000 ft"
}

test "a conflict names the row that its first combination to clash would meet" {
  first = row_for(2, [:weighted_gauge])
  second = row_for(3, [:weighted_gauge, :dial_gauge])
  expect Schedule([row_for(1, [:dial_gauge]), first, second]) fails Conflict { first, second }
}

test "an unclear name is refused as an unlisted one is" {
  rows = [row_at(1, "peas 5", :raw, "jar 5 L", "0 ft", "1 ft")]
  asked = Question { ..moonberry_in(:raw, "jar 5 L"), product: Name("peas 5") }
  expect answer_from(rows, asked) == "10 min"
  expect answer_from(rows, Question { ..asked, product: Name("peas ,5") })
    == `the product "peas ,5" isn't listed`
  expect answer_from(rows, Question { ..asked, jar: Name("jar ,5 L") })
    == `the jar "jar ,5 L" isn't listed for peas 5, raw pack (listed: jar 5 L)`
}
