// Reads the rows of one table from CSV text. README.md describes the format.
import csv
import unicode
import ./amount
import ./band { Band, Bottom, Top }
import ./canner { Canner }
import ./choices
import ./doubts { Doubt }
import ./format
import ./name { Name, key_of_clear }
import ./plain_text { folded, single_spaced }
import ./row { Location, Minutes, Pack, Pressure, PressureUnit, Row }

// A table has just these columns, in this order, though it may leave out the canner. Another column
// might hold a condition that a lookup would ignore. The source is last so that a file that's cut
// short can't turn 85 minutes into 8.
pub table Column | expected: Str {
  product        | "a name"
  pack           | "raw or hot"
  jar            | "a name"
  canner         | "boiling water, dial gauge or weighted gauge"
  altitude_from  | `like "0 ft", "above 304.8 m" or "no limit"`
  altitude_to    | `like "1000 ft", "below 304.8 m" or "no limit"`
  minutes        | "a whole number above 0"
  pressure       | `"none", or a number above 0 with psi, lb, kPa or bar`
  source         | "the name of whoever tested the row"
}

const without_canner: List<Column> = Column.all.filter(column => column != :canner)

pub data InvalidTable { location: Location, problem: Problem }

pub type Problem =
  | not_csv(csv.ErrorKind)
  | wrong_header
  | wrong_cell_count(count: Int, expected: Int)
  | control_character(Column)
  | bad_cell(column: Column, text: Text)
  | unclear_name(column: Column, text: Text, doubt: Doubt)
  | unclear_list(column: Column, text: Text)
  | crowded_or(jars: Text)
  | empty_band(Band)
  | wrong_pressure(Canner)

// `file` names the table in answers and failures.
pub fn read_rows(file: Str, text: Str) -> List<Row> fails InvalidTable {
  spec body = format.body_of(text)
  claim succeeds == format.is_table(text)
  claim if succeeds {
    result.size == body.size
      and every at, row in result { format.lists(body[at], row) and row.location.file == file }
  }

  claim if fails invalid { invalid.location.file == file }

  var reader = csv.reader(text, ',')
  if not next_row(edit reader, file) or not is_header(reader.row) {
    fail InvalidTable { location: Location { file, line: reader.line }, problem: :wrong_header }
  }

  width = reader.row.size
  var rows = List<Row>()
  while next_row(edit reader, file) {
    invariant format.is_csv(csv.without_bom(text, true)) == format.is_csv(reader.remaining())
    invariant rows.size <= body.size and body[rows.size..] == format.lines_in(reader.remaining())
    invariant every at, row in rows { format.lists(body[at], row) and row.location.file == file }
    invariant every at in 0..rows.size { body[at].size == width }

    prove every row: Row {
      format.lists(body[rows.size], row) == format.is_written_as(row, reader.row)
    } by {
      format.cells_are_unique(body[rows.size], reader.row)
    }

    location = Location { file, line: reader.line }
    row = read_row(reader.row, width, location) catch problem {
      fail InvalidTable { location, problem }
    }

    rows.push(row)
  }

  rows
}

// Skips blank rows, which a spreadsheet saves as a line of commas.
fn next_row(edit reader: csv.Reader, file: Str) -> Bool fails InvalidTable {
  proved require is_ready(reader)
  spec unread = (old reader).remaining()
  spec lines = format.lines_in(unread)
  claim if succeeds {
    is_ready(reader) and format.is_csv(unread) == format.is_csv(reader.remaining())
  }

  claim if succeeds and result {
    lines.size > 0
      and format.has_cells(lines[0], reader.row)
      and lines[1..] == format.lines_in(reader.remaining())
  }

  claim if succeeds and not result { lines.size == 0 and format.is_csv(unread) }
  claim if fails invalid { not format.is_csv(unread) and invalid.location.file == file }

  loop {
    invariant is_ready(reader)

    // All that has been skipped was good CSV, and blank.
    invariant format.is_csv(unread) == format.is_csv(reader.remaining())
    invariant lines == format.lines_in(reader.remaining())

    has_row = reader.next() catch e {
      fail InvalidTable { location: Location { file, line: e.line }, problem: :not_csv(e.kind) }
    }

    if not has_row { return false }
    if not reader.row.all(cell => cell.is_blank()) { return true }
  }
}

// The reader is as `csv.reader` made it, apart from how far it has read.
spec fn is_ready(reader: csv.Reader) -> Bool {
  reader.separator_byte() == ','
    and not reader.is_exact()
    and not reader.has_failed()
    and reader.names.size == 0
    and reader.max_cells == Size.largest()
}

fn is_header(cells: [Text]) -> Bool {
  claim result == format.are_column_names(cells)

  names = cells.map(cell => unicode.trim(cell).lower_ascii())
  names == names_of(Column.all) or names == names_of(without_canner)
}

fn names_of(columns: [Column]) -> List<Text> { columns.map(column => Text(column.name)) }

// `width` is the number of cells in the table's header.
fn read_row(cells: [Text], width: Int, location: Location) -> Row fails Problem {
  proved require width == 8 or width == 9
  claim if succeeds {
    cells.size == width and format.is_written_as(result, cells) and result.location == location
  }

  claim if fails and cells.size == width {
    every row: Row { not format.is_written_as(row, cells) }
  }

  if cells.size != width { fail :wrong_cell_count(cells.size, width) }

  product = read_name(cells[0], :product)
  packs = read_packs(cells[1])
  jars = read_jars(cells[2])
  has_canner = width == Column.all.size
  canners = if has_canner { read_canners(cells[3]) } else { List<Canner>() }
  rest = cells[if has_canner { 4 } else { 3 }..]
  band = read_band(rest[0], rest[1])
  minutes = read_minutes(rest[2])
  pressure = read_pressure(rest[3])
  source = read_source(rest[4])

  if band.is_empty() { fail :empty_band(band) }
  if canners.first_where(canner => canner.has_gauge != (pressure is not none)) is some(canner) {
    fail :wrong_pressure(canner)
  }

  // allow(slow-guard): it looks once at each jar that was just read.
  Row { product, packs, jars, canners, band, minutes, pressure, source, location }
}

// Each of these readers succeeds with a value exactly when its cell spells that value.
fn read_name(cell: Str, column: Column) -> Name fails Problem {
  claim every name: Name { (succeeds and result == name) == format.is_name(name, cell) }

  check_safe(cell, column)
  if doubts.doubt_in(cell) is some(doubt) { fail :unclear_name(column, single_spaced(cell), doubt) }

  found = Name.of_clear(cell)
  if found.key.is_empty() { fail :bad_cell(column, found.written) }
  found
}

// A cell with several faults is blamed for the first that's checked. A crowded "or" comes before a
// lone jar's other faults, but after a list's.
fn read_jars(cell: Str) -> List<Name> fails Problem {
  claim every jars: List<Name> { (succeeds and result == jars) == format.are_jars(jars, cell) }

  check_safe(cell, :jar)
  listed = choices.split(cell)
  if listed is [lone_jar] {
    check_or(cell)
    return [read_name(lone_jar, :jar)]
  }

  if doubts.doubt_among(listed) is some(doubt) {
    fail :unclear_name(:jar, single_spaced(cell), doubt)
  }

  if choices.fault_in(listed, key_of_clear) is not none {
    fail :unclear_list(:jar, single_spaced(cell))
  }

  check_or(cell)
  listed.map(choice => {
    check_safe(choice, :jar)
    Name.of_clear(choice)
  })
}

fn check_or(jar_cell: Str) fails Problem {
  if choices.has_crowded_or(jar_cell) { fail :crowded_or(single_spaced(jar_cell)) }
}

fn read_packs(cell: Str) -> List<Pack> fails Problem {
  claim every packs: List<Pack> {
    (succeeds and result == packs) == format.are_packs(packs, cell)
  }

  read_keywords(cell, :pack).map(choice => read_pack(choice))
}

fn read_canners(cell: Str) -> List<Canner> fails Problem {
  claim every canners: List<Canner> {
    (succeeds and result == canners) == format.are_canners(canners, cell)
  }

  read_keywords(cell, :canner).map(choice => read_canner(choice))
}

// Returns the choices in a pack or canner cell.
fn read_keywords(cell: Str, column: Column) -> List<Text> fails Problem {
  claim every listed: List<Text> {
    (succeeds and result == listed) == format.are_choices(listed, cell, :keywords)
  }

  check_safe(cell, column)
  found = choices.split(cell)
  if found.size > 1 and choices.fault_in(found, folded) is not none {
    fail :unclear_list(column, single_spaced(cell))
  }

  found
}

fn read_pack(cell: Str) -> Pack fails Problem {
  claim every pack: Pack { (succeeds and result == pack) == format.is_pack(pack, cell) }

  read_cell(cell, :pack, text => Pack.from_name(unicode.trim(text).lower_ascii()))
}

fn read_canner(cell: Str) -> Canner fails Problem {
  claim every canner: Canner {
    (succeeds and result == canner) == format.is_canner(canner, cell)
  }

  read_cell(cell, :canner, text => Canner.read(text.lower_ascii()))
}

fn read_band(bottom: Str, top: Str) -> Band fails Problem {
  claim every band: Band {
    (succeeds and result == band) == format.is_band(band, bottom, top)
  }

  Band {
    bottom: read_cell(bottom, :altitude_from, text => Bottom.read(single_spaced(text))),
    top: read_cell(top, :altitude_to, text => Top.read(single_spaced(text))),
  }
}

fn read_minutes(cell: Str) -> Minutes fails Problem {
  claim every minutes: Minutes {
    (succeeds and result == minutes) == format.is_number(minutes, cell)
  }

  read_cell(cell, :minutes, text => Minutes.of(try unicode.trim(text).parse_digits(10)))
}

// A blank cell may be a pressure that was forgotten, so a row without one has to say "none".
fn read_pressure(cell: Str) -> Pressure? fails Problem {
  claim every pressure: Pressure? {
    (succeeds and result == pressure) == format.is_pressure(pressure, cell)
  }

  check_safe(cell, :pressure)
  if unicode.trim(cell).equals_no_case_ascii("none") { return none }
  read_cell(cell, :pressure, text => {
    (number, symbol) = try amount.read_with_unit(text)
    unit = try PressureUnit.all.first_where(unit => unit.symbol.equals_no_case_ascii(symbol))
    if number > 0 { some(Pressure { amount: number, unit }) } else { none }
  })
}

fn read_source(cell: Str) -> Text fails Problem {
  claim every source: Text {
    (succeeds and result == source) == format.is_source(source, cell)
  }

  read_cell(cell, :source, text => {
    if folded(text).is_empty() { none } else { some(single_spaced(text)) }
  })
}

fn read_cell<T: Owned>(cell: Str, column: Column, parse: fn(Str) -> T?) -> T fails Problem {
  check_safe(cell, column)
  parse(cell) else fail :bad_cell(column, single_spaced(cell))
}

// A line break may mean that stray quotes have swallowed other rows, and an escape code could
// redraw the time on a terminal.
fn check_safe(cell: Str, column: Column) fails Problem {
  claim succeeds == format.is_safe(cell)

  if cell.trim_chars(padding).chars.any(c => c.is_unsafe_to_print()) {
    fail :control_character(column)
  }
}

const padding = ascii_set(" \t")

pub InvalidTable is Shown {
  fn text(self) -> Text {
    reason: Text = match @problem {
      :not_csv(kind) => "{kind.message()}"
      :wrong_header => {
        header = names_of(without_canner).join(",")
        "the header must be {header}, or that with canner after jar"
      }
      :wrong_cell_count(count, expected) => "a row must have {expected} cells, and this has {count}"
      :control_character(column) => "{column} has a line break or another control character"
      :bad_cell(column, text) => "{column} is \"{text}\", but must be {column.expected}"
      :unclear_name(column, text, :stray_point) =>
        "{column} is \"{text}\", but a period or comma straight before a digit is unclear: "
          + `write "0.5" for a decimal, or else put a space after it, as in "No. 2"`
      :unclear_name(column, text, :loose_group) => "{column} is \"{text}\", but a space or punctuation between a digit and three more is unclear: "
        + `write "1500" or "1,500" for one number, or "1 (500 mL)" for two`
      :unclear_list(column, text) =>
        "{column} is \"{text}\", but a list can't have a comma, or an empty or repeated choice"
      :crowded_or(jars) =>
        "jar is \"{jars}\", but the word \"or\" is unclear if anything but a space touches it: "
          + `write "pint or quart" for a list, or name one jar without that word`
      :empty_band(band) => "the band {band} has no altitude in it"
      :wrong_pressure(canner) if canner.has_gauge => "a row for a {canner} must have a pressure"
      :wrong_pressure(canner) => "a row for {canner} must have the pressure \"none\""
    }

    "{@location}: {reason}"
  }
}
