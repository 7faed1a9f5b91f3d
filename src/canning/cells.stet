// Reads the cells of one line as a row, or says what's wrong with them.
import unicode
import ./amount
import ./band { Band, Bottom, Top }
import ./canner { Canner }
import ./choices
import ./clarity
import ./columns { Column, Layout }
import ./doubts
import ./format
import ./name { Name }
import ./plain_text { folded, single_spaced }
import ./problems { Problem }
import ./row { Location, Minutes, Pack, Pressure, PressureUnit, Row }

pub fn read_row(cells: [Text], layout: Layout, location: Location) -> Row fails Problem {
  claim if succeeds {
    cells.size == layout.width()
      and format.is_written_as(result, cells)
      and result.location == location
  }

  claim if fails and cells.size == layout.width() {
    every row: Row { not format.is_written_as(row, cells) }
  }

  if cells.size != layout.width() { fail :wrong_cell_count(cells.size, layout.width()) }

  product = read_name(layout.cell(cells, :product), :product)
  packs = read_packs(layout.cell(cells, :pack))
  jars = read_jars(layout.cell(cells, :jar))
  canners = if layout.has(:canner) {
    read_canners(layout.cell(cells, :canner))
  } else {
    List<Canner>()
  }

  band = read_band(layout.cell(cells, :altitude_from), layout.cell(cells, :altitude_to))
  minutes = read_minutes(layout.cell(cells, :minutes))
  pressure = read_pressure(layout.cell(cells, :pressure))
  source = read_source(layout.cell(cells, :source))

  if band.is_empty() { fail :empty_band(band) }
  if canners.first_where(canner => canner.has_gauge != (pressure is not none)) is some(canner) {
    fail :wrong_pressure(canner)
  }

  // allow(slow-guard): it looks once at each jar that was just read.
  Row { product, packs, jars, canners, band, minutes, pressure, source, location }
}

// Each of these readers succeeds with a value exactly when its cell spells that value.
fn read_name(cell: Str, column: Column) -> Name fails Problem {
  claim every name: Name { (succeeds and result == name) == format.is_name(name, cell) }

  check_safe(cell, column)
  if doubts.doubt_in(cell) is some(doubt) { fail :unclear_name(column, single_spaced(cell), doubt) }
  read_clear_name(cell, column)
}

// A cell with several faults is blamed for the first that's checked. A crowded "or" comes before a
// lone jar's other faults, but after a list's.
fn read_jars(cell: Str) -> List<Name> fails Problem {
  claim every jars: List<Name> { (succeeds and result == jars) == format.are_jars(jars, cell) }

  check_safe(cell, :jar)
  listed = choices.split(cell)
  if listed is [lone_jar] {
    check_or(cell)
    return [read_name(lone_jar, :jar)]
  }

  if doubts.doubt_among(listed) is some(doubt) {
    fail :unclear_name(:jar, single_spaced(cell), doubt)
  }

  if choices.fault_in(listed, :names) is not none { fail :unclear_list(:jar, single_spaced(cell)) }
  check_or(cell)
  read_clear_jars(listed)
}

fn read_clear_jars(listed: [Text]) -> List<Name> fails Problem {
  proved require every choice in listed { clarity.is_clear(choice) }
  claim every jars: List<Name> {
    (succeeds and result == jars)
      == (jars.size == listed.size
        and every at in 0..jars.size { format.is_name(jars[at], listed[at]) })
  }

  listed.map(choice => {
    check_safe(choice, :jar)
    read_clear_name(choice, :jar)
  })
}

fn read_clear_name(text: Str, column: Column) -> Name fails Problem {
  proved require clarity.is_clear(text)
  claim if format.is_safe(text) {
    every name: Name { (succeeds and result == name) == format.is_name(name, text) }
  }

  found = Name.of_clear(text)
  if found.key.is_empty() { fail :bad_cell(column, found.written) }
  found
}

fn check_or(jar_cell: Str) fails Problem {
  if choices.has_crowded_or(jar_cell) { fail :crowded_or(single_spaced(jar_cell)) }
}

fn read_packs(cell: Str) -> List<Pack> fails Problem {
  claim every packs: List<Pack> {
    (succeeds and result == packs) == format.are_packs(packs, cell)
  }

  read_keywords(cell, :pack).map(choice => read_pack(choice))
}

fn read_canners(cell: Str) -> List<Canner> fails Problem {
  claim every canners: List<Canner> {
    (succeeds and result == canners) == format.are_canners(canners, cell)
  }

  read_keywords(cell, :canner).map(choice => read_canner(choice))
}

// Returns the choices in a pack or canner cell.
fn read_keywords(cell: Str, column: Column) -> List<Text> fails Problem {
  claim every listed: List<Text> {
    (succeeds and result == listed) == format.are_choices(listed, cell, :keywords)
  }

  check_safe(cell, column)
  found = choices.split(cell)
  if choices.fault_in(found, :keywords) is not none {
    fail :unclear_list(column, single_spaced(cell))
  }

  found
}

fn read_pack(choice: Str) -> Pack fails Problem {
  claim every pack: Pack {
    (succeeds and result == pack) == format.is_pack(pack, choice)
  }

  read_value(choice, :pack, text => Pack.from_name(unicode.trim(text).lower_ascii()))
}

fn read_canner(choice: Str) -> Canner fails Problem {
  claim every canner: Canner {
    (succeeds and result == canner) == format.is_canner(canner, choice)
  }

  read_value(choice, :canner, text => Canner.read(text.lower_ascii()))
}

fn read_band(bottom: Str, top: Str) -> Band fails Problem {
  claim every band: Band {
    (succeeds and result == band) == format.is_band(band, bottom, top)
  }

  Band {
    bottom: read_value(bottom, :altitude_from, text => Bottom.read(single_spaced(text))),
    top: read_value(top, :altitude_to, text => Top.read(single_spaced(text))),
  }
}

fn read_minutes(cell: Str) -> Minutes fails Problem {
  claim every minutes: Minutes {
    (succeeds and result == minutes) == format.is_number(minutes, cell)
  }

  read_value(cell, :minutes, text => Minutes.of(try unicode.trim(text).parse_digits(10)))
}

// A blank cell may be a pressure that was forgotten, so a row without one has to say "none".
fn read_pressure(cell: Str) -> Pressure? fails Problem {
  claim every pressure: Pressure? {
    (succeeds and result == pressure) == format.is_pressure(pressure, cell)
  }

  check_safe(cell, :pressure)
  if unicode.trim(cell).equals_no_case_ascii("none") { return none }
  read_value(cell, :pressure, text => {
    (number, symbol) = try amount.read_with_unit(text)
    unit = try PressureUnit.all.first_where(unit => unit.symbol.equals_no_case_ascii(symbol))
    if number > 0 { some(Pressure { amount: number, unit }) } else { none }
  })
}

fn read_source(cell: Str) -> Text fails Problem {
  claim every source: Text {
    (succeeds and result == source) == format.is_source(source, cell)
  }

  read_value(cell, :source, text => {
    if folded(text).is_empty() { none } else { some(single_spaced(text)) }
  })
}

// `text` is a whole cell, or one of its choices.
fn read_value<T: Owned>(text: Str, column: Column, parse: fn(Str) -> T?) -> T fails Problem {
  check_safe(text, column)
  parse(text) else fail :bad_cell(column, single_spaced(text))
}

// A line break may mean that stray quotes have swallowed other rows, and an escape code could
// redraw the time on a terminal.
fn check_safe(text: Str, column: Column) fails Problem {
  claim succeeds == format.is_safe(text)

  if text.trim_chars(padding).chars.any(c => c.is_unsafe_to_print()) {
    fail :control_character(column)
  }
}

const padding = ascii_set(" \t")
