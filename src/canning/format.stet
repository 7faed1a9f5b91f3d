// What a table's text means. This is README.md's table format, written for claims to use. It's
// never built, and the code that reads tables is proved against it.
import csv
import unicode
import ./amount
import ./band { Band }
import ./canner { Canner }
import ./canning { TableFile }
import ./choices
import ./clarity
import ./name { Name }
import ./plain_text { folded, single_spaced }
import ./row { Pack, Pressure, Row }

// A line of CSV, as the bytes of its cells.
pub type Line = List<List<u8>>

// A line of a table, and the name of its file.
pub spec data Entry { file: List<u8>, line: Line }

// Every line of every table, in order, apart from headers and blank lines.
pub spec fn entries_in(files: [TableFile]) -> [Entry] { files.flat_map(file => entries_of(file)) }

spec fn entries_of(file: TableFile) -> [Entry] {
  body_of(file.text).map(line => Entry { file: file.name, line })
}

pub spec fn Entry.lists(self, row: Row) -> Bool { @file == row.location.file and lists(@line, row) }

pub spec fn are_listed(rows: [Row], entries: [Entry]) -> Bool {
  rows.size == entries.size and every at in 0..rows.size { entries[at].lists(rows[at]) }
}

// The text is CSV that has a header, and then only blank lines and clear ones of the same width.
pub spec fn is_table(text: Str) -> Bool {
  lines = lines_in(csv.without_bom(text, true))
  is_csv(csv.without_bom(text, true))
    and lines.size > 0
    and is_header(lines[0])
    and every line in body_of(text) {
      line.size == lines[0].size and any row: Row { lists(line, row) }
    }
}

// Every line after the header that isn't blank.
pub spec fn body_of(text: Str) -> [Line] {
  lines = lines_in(csv.without_bom(text, true))
  if lines.size == 0 { [] } else { lines[1..] }
}

pub spec fn is_csv(text: [u8]) -> Bool { csv.is_table(text, ',', Size.largest()) }

// The lines of some CSV, without the blank ones.
pub spec fn lines_in(text: [u8]) -> [Line] {
  csv.table_of(text, ',').filter(line => not is_blank(line))
}

pub spec fn is_blank(line: Line) -> Bool {
  every cell in line {
    every c in utf8_chars(cell) { is_blank_char(c) }
  }
}

pub spec fn is_header(line: Line) -> Bool {
  any cells: List<Text> { has_cells(line, cells) and are_column_names(cells) }
}

// The line is clear, and this row is what it says.
pub spec fn lists(line: Line, row: Row) -> Bool {
  any cells: List<Text> { has_cells(line, cells) and is_written_as(row, cells) }
}

// The csv package describes a cell as bytes, and the readers take it as text.
pub spec fn has_cells(line: Line, cells: [Text]) -> Bool {
  line.size == cells.size and every at in 0..cells.size { line[at] == cells[at].bytes }
}

pub proof fn cells_are_unique(line: Line, cells: [Text]) {
  require has_cells(line, cells)
  claim every other: List<Text> {
    if has_cells(line, other) { other == cells }
  }
}

pub spec fn are_column_names(cells: [Text]) -> Bool {
  eight: [Str] = [
    "product", "pack", "jar", "altitude_from", "altitude_to", "minutes", "pressure", "source",
  ]
  nine: [Str] = [
    "product", "pack", "jar", "canner", "altitude_from", "altitude_to", "minutes", "pressure",
    "source",
  ]
  are_named(cells, eight) or are_named(cells, nine)
}

spec fn are_named(cells: [Text], names: [Str]) -> Bool {
  cells.size == names.size
    and every at in 0..names.size { unicode.trim(cells[at]).lower_ascii() == names[at] }
}

// Everything in the row but its location is what these cells of a line say.
pub spec fn is_written_as(row: Row, cells: [Text]) -> Bool {
  if cells.size != 8 and cells.size != 9 { return false }
  [product, pack, jar] = cells[..3] else return false
  [bottom, top, minutes, pressure, source] = cells[cells.size - 5..] else return false
  is_name(row.product, product)
    and are_packs(row.packs, pack)
    and are_jars(row.jars, jar)
    and (if cells.size == 9 { are_canners(row.canners, cells[3]) } else { row.canners.size == 0 })
    and is_band(row.band, bottom, top)
    and (any height: i128 { row.band.holds(height) })
    and is_number(row.minutes, minutes)
    and is_pressure(row.pressure, pressure)
    and (if row.pressure is none {
      every canner in row.canners { canner is :boiling_water }
    } else {
      not row.canners.has(:boiling_water)
    })
    and is_source(row.source, source)
}

// The cell has no control character, apart from tabs at its ends.
pub spec fn is_safe(cell: Str) -> Bool {
  opaque
  inside = cell.trim_chars(ascii_set(" \t"))
  prove inside.size <= cell.size
  prove is_utf8(inside)
  every c in inside.chars { not c.is_unsafe_to_print() }
}

pub spec fn is_name(name: Name, cell: Str) -> Bool {
  opaque
  is_safe(cell) and clarity.is_clear(cell) and name == Name(cell) and name.key != ""
}

pub spec fn are_packs(packs: [Pack], cell: Str) -> Bool {
  opaque
  any listed: List<Text> {
    are_choices(listed, cell, :keywords)
      and packs.size == listed.size
      and every at in 0..packs.size { is_pack(packs[at], listed[at]) }
  }
}

pub spec fn are_jars(jars: [Name], cell: Str) -> Bool {
  opaque
  not choices.has_crowded_or(cell) and any listed: List<Text> {
    are_choices(listed, cell, :names)
      and jars.size == listed.size
      and every at in 0..jars.size { is_name(jars[at], listed[at]) }
  }
}

pub spec fn are_canners(canners: [Canner], cell: Str) -> Bool {
  opaque
  any listed: List<Text> {
    are_choices(listed, cell, :keywords)
      and canners.size == listed.size
      and every at in 0..canners.size { is_canner(canners[at], listed[at]) }
  }
}

pub spec fn are_choices(listed: [Text], cell: Str, kind: choices.Kind) -> Bool {
  opaque
  is_safe(cell) and listed == choices.split(cell) and is_clear_list(listed, kind)
}

// One choice isn't a list, and may be any name. In a list, none is empty, repeated or has a comma.
pub spec fn is_clear_list(listed: [Text], kind: choices.Kind) -> Bool {
  listed.size == 1 or every j in 0..listed.size {
    key_of(listed[j], kind) != ""
      and not listed[j].has(',')
      and every i in 0..j { key_of(listed[i], kind) != key_of(listed[j], kind) }
  }
}

pub spec fn key_of(choice: Str, kind: choices.Kind) -> Text {
  if kind is :names { Name(choice).key } else { folded(choice) }
}

pub spec fn is_pack(pack: Pack, cell: Str) -> Bool {
  opaque
  is_safe(cell) and unicode.trim(cell).lower_ascii() == if pack is :raw { "raw" } else { "hot" }
}

pub spec fn is_canner(canner: Canner, choice: Str) -> Bool {
  opaque
  words = match canner {
    :boiling_water => "boiling water"
    :dial_gauge => "dial gauge"
    :weighted_gauge => "weighted gauge"
  }

  is_safe(choice) and choice.lower_ascii() == words
}

pub spec fn is_band(band: Band, bottom: Str, top: Str) -> Bool {
  opaque
  is_safe(bottom)
    and is_safe(top)
    and band.bottom.is_written_as(single_spaced(bottom))
    and band.top.is_written_as(single_spaced(top))
}

pub spec fn is_number(number: Int, cell: Str) -> Bool {
  opaque
  digits = unicode.trim(cell).bytes
  is_safe(cell)
    and digits.size > 0
    and digits.all(byte => byte.is_digit())
    and number == value_of_digits(digits, 10)
}

pub spec fn is_pressure(listed: Pressure?, cell: Str) -> Bool {
  opaque
  if not is_safe(cell) { return false }
  if unicode.trim(cell).equals_no_case_ascii("none") { return listed is none }
  pressure = listed else return false
  symbol = match pressure.unit {
    :psi => "psi"
    :pounds => "lb"
    :kilopascals => "kpa"
    :bar => "bar"
  }

  amount.is_written_with_unit(pressure.amount, symbol, cell)
}

pub spec fn is_source(source: Str, cell: Str) -> Bool {
  opaque
  is_safe(cell) and source == single_spaced(cell) and folded(cell) != ""
}

// The format is unambiguous: a line lists at most one row.
pub proof fn a_line_has_one_meaning(line: Line, a: Row, b: Row) {
  about lists(line, a), lists(line, b)

  require lists(line, a), lists(line, b)

  claim Row { ..a, location: b.location } == b
}

pub proof fn every_line_is_an_entry(files: [TableFile], at: Int, row: Row) {
  require 0 <= at < files.size, any line in body_of(files[at].text) { lists(line, row) }
  claim any entry in entries_in(files) { lists(entry.line, row) }
}
