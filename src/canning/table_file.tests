// These test columns.stet, cells.stet and problems.stet too, through the text of whole tables.
import ./altitude { hundredths_text }
import ./amount { Amount }
import ./band { band_of }
import ./columns { Column }
import ./doubts { Doubt }
import ./name { Name }
import ./problems { Problem }
import ./row { Minutes, Pressure, PressureUnit }

pub const header_line = "product,pack,jar,altitude_from,altitude_to,minutes,pressure,source\n"

pub const canner_header_line =
  "product,pack,jar,canner,altitude_from,altitude_to,minutes,pressure,source\n"

pub const crowded_or_reason: Text = `the word "or" is unclear if anything but a space touches it: `
  + `write "pint or quart" for a list, or name one jar without that word`

const good_row = "moonberry,raw,pint,0 ft,1000 ft,85,10.5 psi,made up"
const canner_row = "moonberry,raw,pint,dial gauge,0 ft,1000 ft,85,10.5 psi,made up"

fn good_cell(column: Column) -> Text { canner_row.split(',').list()[Int(column)] }

// Returns why the table is invalid.
fn complaint(text: Str) -> Text {
  _ = read_rows("t", text) catch e { return "{e}" }
  "it loaded"
}

// Returns a table with a good row, and then a copy of it with one cell replaced.
pub fn with_cell(column: Column, text: Str, has_canner: Bool = false) -> Text {
  var cells = canner_row.split(',').list()
  cells[Int(column)] = text
  if has_canner or column is :canner {
    return "{canner_header_line}{canner_row}\n{cells.join(",")}\n"
  }

  _ = cells.remove(Int(Column.canner))
  "{header_line}{good_row}\n{cells.join(",")}\n"
}

test "every cell reaches its field" {
  expect read_rows("t", header_line + good_row) == [
    Row {
      product: Name("moonberry"),
      packs: [:raw],
      jars: [Name("pint")],
      canners: [],
      band: band_of("0 ft", "1000 ft"),
      minutes: 85,
      pressure: Pressure { amount: 10.5, unit: :psi },
      source: "made up",
      location: Location { file: "t", line: 2 },
    },
  ]
}

test "a spreadsheet's marks, quotes, capitals and blank rows are understood" {
  rows = read_rows(
    "t",
    "\u{feff}Product, Pack,Jar,Altitude_From,Altitude_To,Minutes,Pressure,Source"
      + "\r\n\r\n,,,,,,,\r\n\"Roots, diced\", HOT ,1 L,Above  0m,No Limit,\t7,None,\"\"\"A\"\", p. 2\"\r\n",
  )

  expect rows.map(row => row.coverage()) == ["Roots, diced, hot pack, 1 L, above 0 m to no limit"]
  expect rows[0].minutes == 7 and rows[0].pressure is none
  expect rows[0].source == `"A", p. 2` and rows[0].location.line == 4
}

table Filler   | text: Str     | line_count: Int {
  empty        | ""            | 1
  commas       | ",,,,,,,"     | 1
  spaces       | " ,\t,\u{a0}" | 1
  quoted_break | "\"\n\","     | 2
}

test "a row's line counts the blank ones before it" (gaps: List<List<Filler>>, is_crlf: Bool) {
  ending = if is_crlf { "\r\n" } else { "\n" }
  var text = header_line.trim() + ending, line = 2, expected = List<Int>()
  for gap in gaps {
    for filler in gap {
      text += filler.text + ending
      line += filler.line_count
    }

    text += good_row + ending
    expected.push(line)
    line += 1
  }

  expect read_rows("t", text).map(row => row.location.line) == expected
  expect complaint(text + "x") == "t line {line}: a row must have 8 cells, and this has 1"
}

test "a pressure keeps its unit" {
  text = each("11 psi", "15 lb", "69 kPa", "0.75 bar")
  expect read_rows("t", with_cell(:pressure, text))[1].pressure.map(found => "{found}") == text
}

fn row_with(column: Column, text: Str) -> Row { read_rows("t", with_cell(column, text))[1] }

test "a time keeps its digits" (minutes: Minutes) {
  expect row_with(:minutes, "{minutes}").minutes == minutes
}

test "the shortest and longest times, and those where a small number would overflow" {
  minutes = each(1, 99, 100, 128, 256, 1000, 65_536, 4_294_967_296, Int.max_value())
  expect row_with(:minutes, "{minutes}").minutes == minutes
}

type Hundredths = Int where it > 0

test "a pressure keeps its digits" (hundredths: Hundredths, unit: PressureUnit) {
  number = hundredths_text(hundredths)
  pressure = Pressure { amount: Amount.units(hundredths), unit }
  expect row_with(:pressure, "{number} {unit.symbol}").pressure == pressure
  expect "{pressure}" == "{number.trim_suffix("0").trim_suffix(".0")} {unit.symbol}"
}

test "spaces of any width around a cell or its words change nothing" {
  column = each(Column.all)
  space = each("  ", "\u{a0}", " \u{3000}")
  cell = good_cell(column)
  expect row_with(column, "\t{space}{cell.replace(" ", space)}{space}\t") == row_with(column, cell)
}

test "a space inside a number is never closed up" {
  (column, text) = each(
    (Column.minutes, "8 5"),
    (Column.pressure, "1 0 psi"),
    (Column.altitude_from, "above 1 0 ft"),
    (Column.altitude_to, "1 000 ft"),
  )

  expect complaint(with_cell(column, text.replace(" ", each(" ", "  ", "\u{202f}"))))
    == "t line 3: {column} is \"{text}\", but must be {column.expected}"
}

test "no cell may be blank" {
  column = each(Column.all)
  expect complaint(with_cell(column, each("", " ", "\u{a0}"), each(false, true)))
    == "t line 3: {column} is \"\", but must be {column.expected}"
}

table Unclear   | column: Column | text: Str {
  both_packs    | :pack          | "raw and hot"
  invisible_jar | :jar           | "\u{200b}"
  other_canner  | :canner        | "steam"
  short_canner  | :canner        | "dial"
  case_name     | :canner        | "dial_gauge"
  no_canner     | :canner        | "none"
  no_unit       | :altitude_from | "0"
  wrong_way     | :altitude_to   | "above 1000 ft"
  no_time       | :minutes       | "0"
  negative_time | :minutes       | "-5"
  time_range    | :minutes       | "20-25"
  fraction      | :minutes       | "7.5"
  huge_time     | :minutes       | "9223372036854775808"
  bare_pressure | :pressure      | "10"
  zero_pressure | :pressure      | "0 psi"
  two_pressures | :pressure      | "10 psi or 11 psi"
}

test "an unclear cell is named, with its line" {
  cell = each(Unclear.all)
  expect read_rows("t", with_cell(cell.column, cell.text, each(false, true))) fails InvalidTable {
    location: Location { file: "t", line: 3 },
    problem: :bad_cell(cell.column, cell.text),
  }
}

test "a pack or a jar may be a list, which keeps its order" {
  expect row_with(:pack, "Hot OR raw").packs == [:hot, :raw]
  expect row_with(:jar, "quart or half  Pint or 1 L").jars
    == [Name("quart"), Name("half Pint"), Name("1 L")]
}

test "a product or a source is never split" {
  text = each("beans or peas", "or", "beans, peas or beans", "sweet-or-sour")
  expect row_with(:product, "\"{text}\"").product == Name(text)
  expect row_with(:source, "\"{text}\"").source == text
}

test "a jar that isn't a list may have a comma" {
  expect row_with(:jar, `"pint, wide mouth"`).jars == [Name("pint, wide mouth")]
}

test "a list with a comma, or an empty or repeated choice, is unclear" {
  (column, a, b) = each(
    (Column.pack, "raw", "hot"),
    (Column.jar, "pint", "1 L"),
    (Column.canner, "dial gauge", "weighted gauge"),
  )

  text = each(
    "or",
    "{a} or",
    "or {a}",
    "{a} or or {b}",
    "{a} or \u{200b}",
    "{a} or {a}",
    "{a} or {b} or {a.upper_ascii()}",
    "{a}, or {b}",
    "{a} or {b},",
  )

  expect complaint(with_cell(column, "\"{text}\""))
    == "t line 3: {column} is \"{text}\", "
      + "but a list can't have a comma, or an empty or repeated choice"
}

test "a jar is repeated however its name is typed" {
  expect read_rows("t", with_cell(:jar, "caf\u{e9} or CAF\u{ad}E\u{301}")) fails InvalidTable {
    problem: :unclear_list(:jar, _),
    ..,
  }
}

test "punctuation hides neither a repeated jar nor an empty one" {
  cell = each("half pint or half-pint", "12 oz. or pint or 12oz", "pint or -")
  expect read_rows("t", with_cell(:jar, cell)) fails InvalidTable {
    problem: :unclear_list(:jar, cell),
    ..,
  }
}

test "jars whose numbers differ aren't repeated" {
  expect row_with(:jar, "1.5 L or 15 L or 0.5 L or 5 L").jars.size == 4
}

test "an unclear product, jar or choice is blamed with its whole cell" {
  (name, doubt) = each((".5 L", Doubt.stray_point), ("1 000 mL", Doubt.loose_group))
  (column, cell) = each(
    (Column.product, "{name}"),
    (Column.jar, "{name}"),
    (Column.jar, "{name} or pint"),
    (Column.jar, "pint or {name} or quart"),
  )

  expect read_rows("t", with_cell(column, cell)) fails InvalidTable {
    location: Location { file: "t", line: 3 },
    problem: :unclear_name(column, cell, doubt),
  }

  expect row_with(:source, cell).source == cell
}

// Each cell has two faults. A list's own come before a crowded "or", and a lone jar's come after.
test "a jar cell with several faults is always blamed for the same one" {
  (cell, problem) = each(
    ("\u{1b}pint or .5 L", Problem.control_character(:jar)),
    ("1 000 mL or .5 L", Problem.unclear_name(:jar, "1 000 mL or .5 L", :stray_point)),
    ("pint or pint or .5 L", Problem.unclear_name(:jar, "pint or pint or .5 L", :stray_point)),
    ("- or 1 000 mL", Problem.unclear_name(:jar, "- or 1 000 mL", :loose_group)),
    ("4 oz, cup or .5 L", Problem.unclear_name(:jar, "4 oz, cup or .5 L", :stray_point)),
    ("cup (or pint) or .5 L", Problem.unclear_name(:jar, "cup (or pint) or .5 L", :stray_point)),
    ("cup (or pint) or -", Problem.unclear_list(:jar, "cup (or pint) or -")),
    ("cup,or pint or quart", Problem.unclear_list(:jar, "cup,or pint or quart")),
    (".5 L (or pint)", Problem.crowded_or(".5 L (or pint)")),
    ("1 000 mL (or quart)", Problem.crowded_or("1 000 mL (or quart)")),
    ("1 000 mL .5 L", Problem.unclear_name(:jar, "1 000 mL .5 L", :stray_point)),
  )

  expect read_rows("t", with_cell(:jar, "\"{cell}\"")) fails InvalidTable {
    location: Location { file: "t", line: 3 },
    problem,
  }
}

test "a product or a jar of just spaces and punctuation is blank" {
  column = each(Column.product, Column.jar)
  text = each("-", "\u{2014}", ".", ",", "'", "\u{2019}", "- . \u{200b},")
  expect complaint(with_cell(column, "\"{text}\""))
    == "t line 3: {column} is \"{text}\", but must be a name"
}

test "a jar without the word or is one jar" {
  text = each("pint, quart", "pint/quart", "major orb", "pint o.r quart", "(\u{f3}r) pint")
  expect row_with(:jar, "\"{text}\"").jars == [Name(text)]
}

type Touch = space | letter | other

// What may be typed beside the word or. An invisible character doesn't touch it.
table Neighbor   | text: Str  | touch: Touch? {
  space          | " "        | Touch.space
  no_break_space | "\u{a0}"   | Touch.space
  letter         | "x"        | Touch.letter
  other_script   | "\u{436}"  | Touch.letter
  accent         | "\u{301}"  | Touch.letter
  period         | "."        | Touch.other
  comma          | ","        | Touch.other
  dash           | "\u{2013}" | Touch.other
  bracket        | "("        | Touch.other
  digit          | "8"        | Touch.other
  invisible      | "\u{200b}" | none
  blank_letter   | "\u{3164}" | none
  blank_accent   | "\u{fe0f}" | none
}

test "the word or between two jars never loads as part of one" (
  before: List<Neighbor>,
  after: List<Neighbor>,
) {
  word = each("or", "OR", "o\u{ad}R")
  cell = "pint{before.map(it => it.text).join("")}{word}{after.map(it => it.text).join("")}quart"
  touching = [
    before.filter_map(it => it.touch).last() else Touch.letter,
    after.filter_map(it => it.touch).first() else Touch.letter,
  ]

  is_word = not touching.has(:letter)
  text = with_cell(:jar, "\"{cell}\"")
  expect complaint(text).ends_with(crowded_or_reason) == (is_word and touching.has(:other))

  // Its periods and commas may be unclear for other reasons.
  rows = read_rows("t", text) catch _ { return }
  expect rows[1].jars.size == if is_word { 2 } else { 1 }
}

test "the word or may be unclear anywhere in a jar cell" {
  cell = each("or-pint", "pint (or", "cup or pint/or quart", "or.")
  expect complaint(with_cell(:jar, cell)) == "t line 3: jar is \"{cell}\", but {crowded_or_reason}"
}

test "every choice has to be clear by itself" {
  expect complaint(with_cell(:pack, each("raw or warm", "warm or hot")))
    == `t line 3: pack is "warm", but must be raw or hot`
  expect complaint(with_cell(:canner, "dial or weighted gauge"))
    == `t line 3: canner is "dial", but must be boiling water, dial gauge or weighted gauge`
}

test "punctuation counts in a pack or a canner, alone or in a list" {
  (column, start, text) = each(
    (Column.pack, "", "raw."),
    (Column.pack, "raw or ", "raw."),
    (Column.pack, "raw or ", "-"),
    (Column.pack, "", "raw-or-hot"),
    (Column.canner, "", "dial-gauge"),
    (Column.canner, "dial gauge or ", "dialgauge"),
  )

  expect complaint(with_cell(column, start + text))
    == "t line 3: {column} is \"{text}\", but must be {column.expected}"
}

test "a source may be just punctuation, but has to be visible" {
  text = each("-", "...", "\u{2019} -")
  expect row_with(:source, text).source == text
  expect complaint(with_cell(:source, "\u{200b}"))
    == "t line 3: source is \"\u{200b}\", but must be {Column.source.expected}"
}

test "a cell can't hide rows or redraw the screen" {
  expect complaint(with_cell(:source, each("\"a\n{good_row}\"", "a\u{1b}[2A", "a\u{202e}b")))
    == "t line 3: source has a line break or another control character"
}

test "no column may hold a control character" {
  column = each(Column.all)
  cell = good_cell(column)
  expect complaint(with_cell(column, each("\"{cell}\n\"", "\u{1b}{cell}", "{cell}\u{85}")))
    == "t line 3: {column} has a line break or another control character"
}

test "a band can't be upside down" {
  expect complaint(with_cell(:altitude_from, "305 m"))
    == "t line 3: the band 305 m to 1000 ft has no altitude in it"
}

const header_complaint: Text =
  "t line 1: the header must be {header_line.trim()}, or that with canner after jar"

test "the header must have the columns in order, and no others" {
  wrong = each(
    "",
    good_row,
    header_line.replace("source", "source,canner"),
    header_line.replace("jar", "canner,jar"),
    header_line.replace("jar", "canner"),
    canner_header_line.replace("canner", "gauge"),
    canner_header_line.replace(",source", ""),
    canner_header_line.replace("canner", "canner,canner"),
    header_line.replace("product,pack,jar", "jar,pack,product"),
    header_line.replace("product,pack", `"product,pack"`),
  )

  expect complaint(wrong) == header_complaint
}

test "a row must be CSV, with a cell for each column" {
  expect complaint(with_cell(:altitude_to, "1,000 ft"))
    == "t line 3: a row must have 8 cells, and this has 9"
  expect read_rows("t", with_cell(:source, "\"open")) fails InvalidTable {
    location: Location { file: "t", line: 3 },
    problem: :not_csv(:unclosed_quote),
  }
}

test "a line with too few or too many cells stops the table, wherever it is" {
  count = each(1, 2, 3, 4, 5, 6, 7, 9, 16)
  line = "{good_row},{good_row}".split(',').list()[..count].join(",")
  before = each(0..3)
  text = "{header_line}{"{good_row}\n".repeat(before)}{line}\n{"{good_row}\n".repeat(2 - before)}"
  expect complaint(text) == "t line {before + 2}: a row must have 8 cells, and this has {count}"
}

test "a note isn't skipped, since it may change what the rows mean" {
  note = each("# add 5 minutes above 1000 ft", "// dial gauge only", "-")
  expect complaint("{header_line}{good_row}\n{note}\n")
    == "t line 3: a row must have 8 cells, and this has 1"
  expect complaint("{note}\n{header_line}") == header_complaint
}

test "a row with just one cell filled in isn't blank" {
  var cells = List.filled(8, Text())
  cells[each(0..8)] = "x"
  expect read_rows("t", header_line + cells.join(",")) fails InvalidTable {
    location: Location { file: "t", line: 2 },
    problem: :bad_cell(_, _),
  }
}

test "text that isn't CSV is explained" {
  expect complaint(with_cell(:source, "\"open"))
    == "t line 3: {csv.ErrorKind.unclosed_quote.message()}"
}

test "a file that's cut short never gives another time or pressure" {
  text = each(header_line + good_row, canner_header_line + canner_row)
  whole = read_rows("t", text)[0]
  rows = read_rows("t", text.first_bytes(each(0..text.size))) catch _ { return }
  expect rows.all(row => Row { ..row, source: whole.source } == whole)
}

test "a ninth column names the canner, and changes no other cell" {
  plain = read_rows("t", header_line + good_row)[0]
  header = each(canner_header_line, canner_header_line.replace("canner", " Canner "))
  expect read_rows("t", header + canner_row) == [Row { ..plain, canners: [:dial_gauge] }]
}

test "case and extra spaces don't matter in a canner, and a list keeps its order" {
  expect row_with(:canner, " Weighted  Gauge OR dial\u{a0}gauge").canners
    == [:weighted_gauge, :dial_gauge]
}

test "every row has a canner cell just if the header does" {
  expect complaint(canner_header_line + good_row)
    == "t line 2: a row must have 9 cells, and this has 8"
  expect complaint(header_line + canner_row) == "t line 2: a row must have 8 cells, and this has 9"
}

test "every gauge needs a pressure, and boiling water can't have one" {
  no_pressure = `t line 2: a row for boiling water must have the pressure "none"`
  (canners, pressure, expected) = each(
    ("boiling water", "None", "it loaded"),
    ("dial gauge or weighted gauge", "9 psi", "it loaded"),
    ("boiling water", "9 psi", no_pressure),
    ("dial gauge or boiling water", "9 psi", no_pressure),
    ("dial gauge", "none", "t line 2: a row for a dial gauge must have a pressure"),
    (
      "boiling water or weighted gauge",
      "none",
      "t line 2: a row for a weighted gauge must have a pressure",
    ),
  )

  line = "moonberry,raw,pint,{canners},0 ft,1 ft,85,{pressure},made up"
  expect complaint(canner_header_line + line) == expected
}
