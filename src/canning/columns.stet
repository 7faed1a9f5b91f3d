// The columns of a table, and the header that names them.
import unicode
import ./format

// A table has just these columns, in this order, though it may leave out the canner. Another column
// might hold a condition that a lookup would ignore. The source is last so that a file that's cut
// short can't turn 85 minutes into 8.
pub table Column | expected: Str {
  product        | "a name"
  pack           | "raw or hot"
  jar            | "a name"
  canner         | "boiling water, dial gauge or weighted gauge"
  altitude_from  | `like "0 ft", "above 304.8 m" or "no limit"`
  altitude_to    | `like "1000 ft", "below 304.8 m" or "no limit"`
  minutes        | "a whole number above 0"
  pressure       | `"none", or a number above 0 with psi, lb, kPa or bar`
  source         | "the name of whoever tested the row"
}

pub const without_canner: List<Column> = Column.all.filter(column => column != :canner)

pub fn is_header(cells: [Text]) -> Bool {
  claim result == format.are_column_names(cells)

  names = cells.map(cell => unicode.trim(cell).lower_ascii())
  names == names_of(Column.all) or names == names_of(without_canner)
}

pub fn names_of(columns: [Column]) -> List<Text> { columns.map(column => Text(column.name)) }
