// What a table's text means. This is README.md's table format, written for claims to use. It's
// never built, and the code that reads tables is proved against it.
import unicode
import ./amount
import ./band { Band }
import ./name { Name, single_spaced }
import ./row { Pack, Pressure, Row }

// Everything in the row but its location is what these cells of a line say.
pub spec fn is_written_as(row: Row, cells: [Text]) -> Bool {
  [product, pack, jar, bottom, top, minutes, pressure, source] = cells else return false
  is_name(row.product, product)
    and is_pack(row.pack, pack)
    and is_name(row.jar, jar)
    and is_band(row.band, bottom, top)
    and (any height: i128 { row.band.holds(height) })
    and is_number(row.minutes, minutes)
    and is_pressure(row.pressure, pressure)
    and is_source(row.source, source)
}

// No cell of the line is missing or unclear.
pub spec fn is_clear(cells: [Text]) -> Bool {
  any row: Row { is_written_as(row, cells) }
}

// The cell has no control character, apart from tabs at its ends.
pub spec fn is_safe(cell: Str) -> Bool {
  opaque
  inside = cell.trim_chars(ascii_set(" \t"))
  prove inside.size <= cell.size
  prove is_utf8(inside)
  every c in inside.chars { not c.is_unsafe_to_print() }
}

pub spec fn is_name(name: Name, cell: Str) -> Bool {
  opaque
  is_safe(cell) and name == Name(cell) and name.key != ""
}

pub spec fn is_pack(pack: Pack, cell: Str) -> Bool {
  opaque
  is_safe(cell) and unicode.trim(cell).lower_ascii() == if pack is :raw { "raw" } else { "hot" }
}

pub spec fn is_band(band: Band, bottom: Str, top: Str) -> Bool {
  opaque
  is_safe(bottom)
    and is_safe(top)
    and band.bottom.is_written_as(single_spaced(bottom))
    and band.top.is_written_as(single_spaced(top))
}

pub spec fn is_number(number: Int, cell: Str) -> Bool {
  opaque
  digits = unicode.trim(cell).bytes
  is_safe(cell)
    and digits.size > 0
    and digits.all(byte => byte.is_digit())
    and number == value_of_digits(digits, 10)
}

pub spec fn is_pressure(listed: Pressure?, cell: Str) -> Bool {
  opaque
  if not is_safe(cell) { return false }
  if unicode.trim(cell).equals_no_case_ascii("none") { return listed is none }
  pressure = listed else return false
  symbol = match pressure.unit {
    :psi => "psi"
    :pounds => "lb"
    :kilopascals => "kpa"
    :bar => "bar"
  }

  amount.is_written_with_unit(pressure.amount, symbol, cell)
}

pub spec fn is_source(source: Str, cell: Str) -> Bool {
  any name: Name { is_name(name, cell) and source == name.written }
}
