import ./band { altitude_of, band_of }
import ./canner { Canner }
import ./name { Name }
import ./row { Location, Pack, Pressure }

// Makes a row whose time is ten times its line, so that a test can tell rows apart by either.
fn row_at(
  line: Int,
  product: Str = "moonberry",
  packs: [Pack] = [:raw],
  jars: [Str] = ["pint"],
  canners: [Canner] = [],
  bottom: Str = "0 ft",
  top: Str = "1000 ft",
) -> Row {
  has_gauge = canners.any(canner => canner != :boiling_water)
  Row {
    product: Name(product),
    packs,
    jars: jars.map(jar => Name(jar)),
    canners,
    band: band_of(bottom, top),
    minutes: 10 * line,
    pressure: if has_gauge { some(Pressure { amount: 9, unit: :psi }) } else { none },
    source: "made up",
    location: Location { file: "t", line },
  }
}

// Left as it is, this asks for the case that `row_at` lists.
fn case_of(
  product: Str = "moonberry",
  pack: Pack = :raw,
  jar: Str = "pint",
  canner: Canner? = none,
  altitude: Str = "0 ft",
) -> Question {
  Question { product: Name(product), pack, jar: Name(jar), canner, altitude: altitude_of(altitude) }
}

// Returns the time that the rows give, or the refusal.
fn ask(rows: [Row], question: Question) -> Text {
  schedule = Schedule(rows)
  row = schedule.look_up(question) catch refusal { return "{refusal}" }
  "{row.minutes} min"
}

fn made_up_rows() -> List<Row> {
  [
    row_at(1),
    row_at(2, bottom: "1001 ft", top: "3000 ft"),
    row_at(3, bottom: "above 3000 ft", top: "6000 ft"),
    row_at(4, jars: ["quart"], top: "no limit"),
    row_at(5, packs: [:hot], jars: ["half pint"]),
    row_at(6, product: "starroot"),
  ]
}

// Conflicts

test "rows that differ in product, pack, jar or altitude load together" {
  expect Schedule(made_up_rows()).rows == made_up_rows()
}

test "a repeated row is a conflict, even with the same time" {
  repeated = made_up_rows()[each(0..6)]
  expect Schedule(made_up_rows() + [repeated]) fails Conflict { first: repeated, second: repeated }
}

test "a conflict names both rows, however far apart they are and however they're spelled" {
  rows = made_up_rows()
    + [row_at(7, product: "MoonBerry", jars: [" Pint"], bottom: "no limit", top: "0 m")]
  _ = Schedule(rows) catch conflict {
    expect "{conflict}"
      == "two rows could answer the same question: "
        + "t line 1 (moonberry, raw pack, pint, 0 ft to 1000 ft) and "
        + "t line 7 (MoonBerry, raw pack, Pint, no limit to 0 m)"
    return
  }

  panic("the rows loaded")
}

test "one shared combination is a conflict, which shows all of the rows' choices" {
  first = row_at(1, packs: [:raw, :hot], jars: ["cup", "pint"])
  second = row_at(2, packs: [:hot], jars: ["quart", "PINT"])
  expect Schedule([first, second]) fails Conflict { first, second }
  expect "{Conflict { first, second }}"
    == "two rows could answer the same question: "
      + "t line 1 (moonberry, raw or hot pack, cup or pint, 0 ft to 1000 ft) and "
      + "t line 2 (moonberry, hot pack, quart or PINT, 0 ft to 1000 ft)"
}

test "rows that share one canner conflict, and a row's canners follow its jar" {
  first = row_at(1, canners: [:weighted_gauge, :dial_gauge])
  second = row_at(2, canners: [:dial_gauge])
  expect Schedule([first, second]) fails Conflict { first, second }
  expect first.coverage()
    == "moonberry, raw pack, pint, weighted gauge or dial gauge, 0 ft to 1000 ft"
}

test "a conflict names the row that its first combination to clash would meet" {
  first = row_at(2, canners: [:weighted_gauge])
  second = row_at(3, canners: [:weighted_gauge, :dial_gauge])
  expect Schedule([row_at(1, canners: [:dial_gauge]), first, second]) fails Conflict {
    first,
    second,
  }
}

test "a row never conflicts with itself" {
  expect Schedule([row_at(1, packs: [:raw, :raw], jars: ["pint", "Pint"])]).rows.size == 1
}

// Products, packs and jars

test "a listed case gets its row" {
  expect ask(made_up_rows(), case_of(product: " MOONBERRY", jar: "Pint", altitude: "500 ft"))
    == "10 min"
  expect ask(made_up_rows(), case_of(jar: "quart", altitude: "9000 m")) == "40 min"
  expect ask(made_up_rows(), case_of(pack: :hot, jar: "half pint", altitude: "0 m")) == "50 min"
  expect ask(made_up_rows(), case_of(product: "starroot", altitude: "500 ft")) == "60 min"
}

test "a row answers for every combination of its choices" {
  rows = [row_at(1, packs: [:hot, :raw], jars: ["cup", "Pint", "quart"])]
  expect ask(rows, case_of(pack: each(Pack.all), jar: each("cup", "pint", "quart"))) == "10 min"
}

test "nothing is borrowed from a similar product, pack or jar" {
  expect ask(made_up_rows(), case_of(product: "moonberries"))
    == `the product "moonberries" isn't listed`
  expect ask(made_up_rows(), case_of(product: "starroot", pack: :hot))
    == "hot pack isn't listed for starroot"
  expect ask(made_up_rows(), case_of(jar: "half pint"))
    == `the jar "half pint" isn't listed for moonberry, raw pack (listed: pint; quart)`
}

test "a schedule with no rows refuses everything" (question: Question) {
  expect Schedule([]).look_up(question) fails Refusal { question, mismatch: :product }
}

test "a refusal names the pack that was asked for" {
  (listed, other) = each((Pack.raw, Pack.hot), (Pack.hot, Pack.raw))
  (pack, jar, expected) = each(
    (other, "pint", "{other} pack isn't listed for moonberry"),
    (listed, "cup", "the jar \"cup\" isn't listed for moonberry, {listed} pack (listed: pint)"),
    (
      listed,
      "pint",
      "the altitude 2 ft isn't listed for moonberry, {listed} pack, pint (listed: 0 ft to 1 ft)",
    ),
  )

  rows = [row_at(1, packs: [listed], top: "1 ft")]
  expect ask(rows, case_of(pack: pack, jar: jar, altitude: "2 ft")) == expected
}

test "a refusal lists a jar once, as it's first spelled" {
  schedule = Schedule([
    row_at(1),
    row_at(2, jars: ["Quart"]),
    row_at(3, product: "Moonberry", jars: ["Pint"], bottom: "above 1000 ft", top: "2000 ft"),
    row_at(4, jars: ["qu\u{200b}art"], bottom: "above 1000 ft", top: "2000 ft"),
  ])

  question = case_of(jar: "cup")
  listed: List<Name> = [Name("pint"), Name("Quart")]
  expect schedule.look_up(question) fails Refusal { question, mismatch: :jar(listed) }
}

test "a question is never split, and its refusal lists the jars for its pack singly" {
  rows = [
    row_at(1, jars: ["cup", "quart"]),
    row_at(2, packs: [:raw, :hot], jars: ["pint", "1 L"]),
    row_at(3, packs: [:hot], jars: ["Quart", "gallon"]),
  ]

  expect ask(rows, case_of(jar: "cup or quart"))
    == `the jar "cup or quart" isn't listed for moonberry, raw pack (listed: cup; quart; pint; 1 L)`
}

test "punctuation beside the word or doesn't make a question unclear" {
  rows = [row_at(1, jars: ["major orb"])]
  expect ask(rows, case_of(jar: "maj-or-orb")) == "10 min"
}

test "an unclear name is refused as an unlisted one is" {
  rows = [row_at(1, product: "peas 5", jars: ["jar 5 L"], top: "1 ft")]
  expect ask(rows, case_of(product: "peas 5", jar: "jar 5 L")) == "10 min"
  expect ask(rows, case_of(product: "peas ,5", jar: "jar 5 L"))
    == `the product "peas ,5" isn't listed`
  expect ask(rows, case_of(product: "peas 5", jar: "jar ,5 L"))
    == `the jar "jar ,5 L" isn't listed for peas 5, raw pack (listed: jar 5 L)`
}

// Canners

test "each canner gets its own row, and so does naming none" {
  rows = [
    row_at(1, canners: [:weighted_gauge, :dial_gauge]),
    row_at(2),
    row_at(3, canners: [:boiling_water]),
  ]

  expect ask(rows, case_of(canner: each(Canner.dial_gauge, Canner.weighted_gauge))) == "10 min"
  expect ask(rows, case_of()) == "20 min"
  expect ask(rows, case_of(canner: Canner.boiling_water)) == "30 min"
}

test "naming no canner is refused, even if just one is listed" {
  canner = each(Canner.all)
  expect ask([row_at(1, canners: [canner])], case_of())
    == "a canner must be named for moonberry, raw pack, pint (listed: {canner})"
}

test "a row that names no canner is never lent to one" {
  canner = each(Canner.all)
  expect ask([row_at(1)], case_of(canner: canner))
    == "the canner \"{canner}\" isn't listed for moonberry, raw pack, pint "
      + "(listed: rows that name no canner)"
}

test "a refusal lists each canner once, at any altitude, but only for the jar" {
  rows = [
    row_at(1, canners: [:weighted_gauge, :dial_gauge]),
    row_at(2, canners: [:dial_gauge], bottom: "2000 ft", top: "3000 ft"),
    row_at(3, bottom: "2000 ft", top: "3000 ft"),
    row_at(4, jars: ["quart"], canners: [:boiling_water]),
  ]

  expect ask(rows, case_of(canner: Canner.boiling_water))
    == `the canner "boiling water" isn't listed for moonberry, raw pack, pint `
      + "(listed: dial gauge; weighted gauge; rows that name no canner)"
}

// Altitudes

test "an altitude on a boundary gets the band that includes it" {
  expect ask(made_up_rows(), case_of(altitude: each("3000 ft", "914.4 m"))) == "20 min"
  expect ask(made_up_rows(), case_of(altitude: each("3000.01 ft", "914.41 m"))) == "30 min"
}

test "an altitude below, between or above the bands is refused" {
  altitude = each("-1 ft", "1000.5 ft", "305 m", "6000.01 ft")
  expect ask(made_up_rows(), case_of(altitude: altitude))
    == "the altitude {altitude} isn't listed for moonberry, raw pack, pint "
      + "(listed: 0 ft to 1000 ft; 1001 ft to 3000 ft; above 3000 ft to 6000 ft)"
}

test "a refusal of the altitude lists only the bands for my canner" {
  rows = [
    row_at(1, canners: [:weighted_gauge]),
    row_at(2, canners: [:dial_gauge], bottom: "1 ft", top: "2 ft"),
    row_at(3, bottom: "3 ft", top: "4 ft"),
  ]

  start = "the altitude 0 ft isn't listed for moonberry, raw pack, pint"
  expect ask(rows, case_of(canner: Canner.dial_gauge))
    == "{start}, dial gauge (listed: 1 ft to 2 ft)"
  expect ask(rows, case_of()) == "{start} (listed: 3 ft to 4 ft)"
}
