// Reads the rows of one table from CSV text. README.md describes the format.
import csv
import unicode
import ./amount
import ./band { Band, Bottom, Top }
import ./name { Name }
import ./row { Location, Minutes, Pack, Pressure, PressureUnit, Row }

// A table has just these columns, in this order. Another column might hold a condition that a
// lookup would ignore. The source is last so that a file that's cut short can't turn 85 minutes
// into 8.
pub table Column | expected: Str {
  product        | "a name"
  pack           | "raw or hot"
  jar            | "a name"
  altitude_from  | `like "0 ft", "above 304.8 m" or "no limit"`
  altitude_to    | `like "1000 ft", "below 304.8 m" or "no limit"`
  minutes        | "a whole number above 0"
  pressure       | `"none", or a number above 0 with psi, lb, kPa or bar`
  source         | "the name of whoever tested the row"
}

pub data InvalidTable { location: Location, problem: Problem }

pub type Problem =
  | not_csv(csv.ErrorKind)
  | wrong_header
  | wrong_cell_count(Int)
  | control_character(Column)
  | bad_cell(column: Column, text: Text)
  | empty_band(Band)

// `file` names the table in answers and failures.
pub fn read_rows(file: Str, text: Str) -> List<Row> fails InvalidTable {
  var reader = csv.reader(text, ',')
  if not next_row(edit reader, file) or not is_header(reader.row) {
    fail InvalidTable { location: Location { file, line: reader.line }, problem: :wrong_header }
  }

  var rows = List<Row>()
  while next_row(edit reader, file) {
    location = Location { file, line: reader.line }
    row = read_row(reader.row, location) catch problem { fail InvalidTable { location, problem } }
    rows.push(row)
  }

  rows
}

// Skips blank rows, which a spreadsheet saves as a line of commas.
fn next_row(edit reader: csv.Reader, file: Str) -> Bool fails InvalidTable {
  loop {
    has_row = reader.next() catch e {
      fail InvalidTable { location: Location { file, line: e.line }, problem: :not_csv(e.kind) }
    }

    if not has_row { return false }
    if not reader.row.all(cell => cell.is_blank()) { return true }
  }
}

fn is_header(cells: [Text]) -> Bool {
  cells.map(cell => unicode.trim(cell).lower_ascii()).join(",") == header()
    and cells.size == Column.all.size
}

fn header() -> Text { Column.all.map(column => column.name).join(",") }

fn read_row(cells: [Text], location: Location) -> Row fails Problem {
  if cells.size != Column.all.size { fail :wrong_cell_count(cells.size) }
  row = Row {
    product: read_cell(cells, :product, read_name),
    pack: read_cell(cells, :pack, text => Pack.from_name(text.lower_ascii())),
    jar: read_cell(cells, :jar, read_name),
    band: Band {
      bottom: read_cell(cells, :altitude_from, Bottom.read),
      top: read_cell(cells, :altitude_to, Top.read),
    },
    minutes: read_cell(cells, :minutes, text => Minutes.of(try text.parse_digits(10))),
    pressure: read_pressure(cells),
    source: read_cell(cells, :source, read_name).written,
    location,
  }

  if row.band.is_empty() { fail :empty_band(row.band) }
  row
}

fn read_cell<T: Owned>(cells: [Text], column: Column, parse: fn(Str) -> T?) -> T fails Problem {
  text = cell_text(cells, column)
  parse(text) else fail :bad_cell(column, text)
}

fn cell_text(cells: [Text], column: Column) -> Text fails Problem {
  // A line break may mean that stray quotes have swallowed other rows, and an escape code could
  // redraw the time on a terminal.
  text = cells[Int(column)].trim_chars(padding)
  if text.char_list().any(c => c.is_unsafe_to_print()) { fail :control_character(column) }
  name.single_spaced(text)
}

const padding = ascii_set(" \t")

fn read_name(text: Str) -> Name? {
  found = Name(text)
  if found.key.is_empty() { none } else { found }
}

// A blank cell may be a pressure that was forgotten, so a row without one has to say "none".
fn read_pressure(cells: [Text]) -> Pressure? fails Problem {
  if cell_text(cells, :pressure).equals_no_case_ascii("none") { return none }
  read_cell(cells, :pressure, text => {
    (number, symbol) = try amount.read_with_unit(text)
    unit = try PressureUnit.all.first_where(unit => unit.symbol.equals_no_case_ascii(symbol))
    if number > 0 { some(Pressure { amount: number, unit }) } else { none }
  })
}

pub InvalidTable is Shown {
  fn text(self) -> Text {
    reason: Text = match @problem {
      :not_csv(kind) => "{kind.message()}"
      :wrong_header => "the header must be {header()}"
      :wrong_cell_count(count) => "a row must have {Column.all.size} cells, and this has {count}"
      :control_character(column) => "{column} has a line break or another control character"
      :bad_cell(column, text) => "{column} is \"{text}\", but must be {column.expected}"
      :empty_band(band) => "the band {band} has no altitude in it"
    }

    "{@location}: {reason}"
  }
}
