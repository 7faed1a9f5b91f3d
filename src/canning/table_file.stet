// Walks the CSV text of one table, and has each line read as a row. README.md describes the format.
import csv
import ./cells { read_row }
import ./columns { Layout }
import ./format
import ./problems { InvalidTable }
import ./row { Location, Row }

// `file` names the table in answers and failures.
pub fn read_rows(file: Str, text: Str) -> List<Row> fails InvalidTable {
  spec body = format.body_of(text)
  claim succeeds == format.is_table(text)
  claim if succeeds {
    result.size == body.size
      and every at, row in result { format.lists(body[at], row) and row.location.file == file }
  }

  claim if fails invalid { invalid.location.file == file }

  var reader = csv.reader(text, ',')
  header = if next_row(edit reader, file) { Layout.of_header(reader.row) } else { none }
  layout = header else fail InvalidTable {
    location: Location { file, line: reader.line },
    problem: :wrong_header,
  }

  var rows = List<Row>()
  while next_row(edit reader, file) {
    invariant format.is_csv(csv.without_bom(text, true)) == format.is_csv(reader.remaining())
    invariant rows.size <= body.size and body[rows.size..] == format.lines_in(reader.remaining())
    invariant every at, row in rows { format.lists(body[at], row) and row.location.file == file }
    invariant every at in 0..rows.size { body[at].size == layout.width() }

    prove every row: Row {
      format.lists(body[rows.size], row) == format.is_written_as(row, reader.row)
    } by {
      format.cells_are_unique(body[rows.size], reader.row)
    }

    location = Location { file, line: reader.line }
    row = read_row(reader.row, layout, location) catch problem {
      fail InvalidTable { location, problem }
    }

    rows.push(row)
  }

  rows
}

// Skips blank rows, which a spreadsheet saves as a line of commas.
fn next_row(edit reader: csv.Reader, file: Str) -> Bool fails InvalidTable {
  proved require is_ready(reader)
  spec unread = (old reader).remaining()
  spec lines = format.lines_in(unread)
  claim if succeeds {
    is_ready(reader) and format.is_csv(unread) == format.is_csv(reader.remaining())
  }

  claim if succeeds and result {
    lines.size > 0
      and format.has_cells(lines[0], reader.row)
      and lines[1..] == format.lines_in(reader.remaining())
  }

  claim if succeeds and not result { lines.size == 0 and format.is_csv(unread) }
  claim if fails invalid { not format.is_csv(unread) and invalid.location.file == file }

  loop {
    invariant is_ready(reader)

    // All that has been skipped was good CSV, and blank.
    invariant format.is_csv(unread) == format.is_csv(reader.remaining())
    invariant lines == format.lines_in(reader.remaining())

    has_row = reader.next() catch e {
      fail InvalidTable { location: Location { file, line: e.line }, problem: :not_csv(e.kind) }
    }

    if not has_row { return false }
    if not reader.row.all(cell => cell.is_blank()) { return true }
  }
}

// The reader is as `csv.reader` made it, apart from how far it has read.
spec fn is_ready(reader: csv.Reader) -> Bool {
  reader.separator_byte() == ','
    and not reader.is_exact()
    and not reader.has_failed()
    and reader.names.size == 0
    and reader.max_cells == Size.largest()
}
