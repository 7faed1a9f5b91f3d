// The columns of a table, and the header that names them.
import unicode
import ./format

// A table has just these columns, in this order, though it may leave out the canner. Another column
// might hold a condition that a lookup would ignore. The source is last so that a file that's cut
// short can't turn 85 minutes into 8.
pub table Column | expected: Str {
  product        | "a name"
  pack           | "raw or hot"
  jar            | "a name"
  canner         | "boiling water, dial gauge or weighted gauge"
  altitude_from  | `like "0 ft", "above 304.8 m" or "no limit"`
  altitude_to    | `like "1000 ft", "below 304.8 m" or "no limit"`
  minutes        | "a whole number above 0"
  pressure       | `"none", or a number above 0 with psi, lb, kPa or bar`
  source         | "the name of whoever tested the row"
}

// Which columns a table has. Its header decides, and every row has to agree.
pub type Layout = with_canner | without_canner

// Returns none if the cells aren't a header.
pub fn Layout.of_header(cells: [Text]) -> Layout? {
  claim (result is not none) == format.are_column_names(cells)
  claim if result is some(layout) { layout.width() == cells.size }

  names = cells.map(cell => unicode.trim(cell).lower_ascii())
  Layout.all.first_where(layout => layout.names() == names)
}

pub fn Layout.has(self, column: Column) -> Bool { self is :with_canner or column != :canner }

pub fn Layout.names(self) -> List<Text> {
  Column.all.filter(column => @has(column)).map(column => Text(column.name))
}

pub fn Layout.width(self) -> Int {
  if self is :with_canner { Column.all.size } else { Column.all.size - 1 }
}

// Picks one column's cell from those of a line.
pub fn Layout.cell(self, cells: [Text], column: Column) -> Str {
  proved require cells.size == @width(), @has(column)

  is_shifted = self is :without_canner and Int(column) > Int(Column.canner)
  cells[if is_shifted { Int(column) - 1 } else { Int(column) }]
}
