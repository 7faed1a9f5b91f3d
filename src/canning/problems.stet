// What can be wrong with a table, and how that's put to the person who wrote it.
import csv
import ./band { Band }
import ./canner { Canner }
import ./columns { Column, Layout }
import ./doubts { Doubt }
import ./row { Location }

pub data InvalidTable { location: Location, problem: Problem }

pub type Problem =
  | not_csv(csv.ErrorKind)
  | wrong_header
  | wrong_cell_count(count: Int, expected: Int)
  | control_character(Column)
  | bad_cell(column: Column, text: Text)
  | unclear_name(column: Column, text: Text, doubt: Doubt)
  | unclear_list(column: Column, text: Text)
  | crowded_or(jars: Text)
  | empty_band(Band)
  | wrong_pressure(Canner)

pub InvalidTable is Shown {
  fn text(self) -> Text {
    reason: Text = match @problem {
      :not_csv(kind) => "{kind.message()}"
      :wrong_header => {
        header = Layout.without_canner.names().join(",")
        "the header must be {header}, or that with canner after jar"
      }
      :wrong_cell_count(count, expected) => "a row must have {expected} cells, and this has {count}"
      :control_character(column) => "{column} has a line break or another control character"
      :bad_cell(column, text) => "{column} is \"{text}\", but must be {column.expected}"
      :unclear_name(column, text, :stray_point) =>
        "{column} is \"{text}\", but a period or comma straight before a digit is unclear: "
          + `write "0.5" for a decimal, or else put a space after it, as in "No. 2"`
      :unclear_name(column, text, :loose_group) =>
        "{column} is \"{text}\", but a space or punctuation between a digit and three more is "
          + `unclear: write "1500" or "1,500" for one number, or "1 (500 mL)" for two`
      :unclear_list(column, text) =>
        "{column} is \"{text}\", but a list can't have a comma, or an empty or repeated choice"
      :crowded_or(jars) =>
        "jar is \"{jars}\", but the word \"or\" is unclear if anything but a space touches it: "
          + `write "pint or quart" for a list, or name one jar without that word`
      :empty_band(band) => "the band {band} has no altitude in it"
      :wrong_pressure(canner) if canner.has_gauge => "a row for a {canner} must have a pressure"
      :wrong_pressure(canner) => "a row for {canner} must have the pressure \"none\""
    }

    "{@location}: {reason}"
  }
}
