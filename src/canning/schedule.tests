import ./band { band_of }
import ./name { Name }
import ./row { Location }

// Makes a row whose time is ten times its line, so that a test can tell rows apart by either.
fn row_at(line: Int, product: Str, pack: Pack, jar: Str, bottom: Str, top: Str) -> Row {
  Row {
    product: Name(product),
    pack,
    jar: Name(jar),
    band: band_of(bottom, top),
    minutes: 10 * line,
    pressure: none,
    source: "made up",
    location: Location { file: "t", line },
  }
}

fn made_up_rows() -> List<Row> {
  [
    row_at(1, "moonberry", :raw, "pint", "0 ft", "1000 ft"),
    row_at(2, "moonberry", :raw, "pint", "1001 ft", "3000 ft"),
    row_at(3, "moonberry", :raw, "pint", "above 3000 ft", "6000 ft"),
    row_at(4, "moonberry", :raw, "quart", "0 ft", "no limit"),
    row_at(5, "moonberry", :hot, "half pint", "0 ft", "1000 ft"),
    row_at(6, "starroot", :raw, "pint", "0 ft", "1000 ft"),
  ]
}

test "rows that differ in product, pack, jar or altitude load together" {
  expect Schedule(made_up_rows()).rows == made_up_rows()
}

test "a repeated row is a conflict, even with the same time" {
  repeated = made_up_rows()[each(0..6)]
  expect Schedule(made_up_rows() + [repeated]) fails Conflict { first: repeated, second: repeated }
}

test "a conflict names both rows, however far apart they are and however they're spelled" {
  rows = made_up_rows() + [row_at(7, "MoonBerry", :raw, " Pint", "no limit", "0 m")]
  _ = Schedule(rows) catch conflict {
    expect "{conflict}"
      == "two rows could answer the same question: "
        + "t line 1 (moonberry, raw pack, pint, 0 ft to 1000 ft) and "
        + "t line 7 (MoonBerry, raw pack, Pint, no limit to 0 m)"
    return
  }

  panic("the rows loaded")
}
