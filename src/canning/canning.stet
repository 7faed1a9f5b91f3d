// Looks up home canning times in the caller's own tested tables, and refuses any case that they
// don't list. Call `load`, and then `look_up` on the Schedule that it returns.
import ./altitude
import ./name
import ./refusal
import ./row
import ./schedule
import ./table_file

pub type Altitude = altitude.Altitude
pub type Name = name.Name
pub type Pack = row.Pack
pub type Question = row.Question
pub type Row = row.Row
pub type Schedule = schedule.Schedule
pub type Refusal = refusal.Refusal
pub type Conflict = schedule.Conflict
pub type InvalidTable = table_file.InvalidTable

// A table's CSV text, and the name by which answers and failures refer to it.
pub data TableFile { name: Text, text: Text }

// Loads all of the tables or none. Rows conflict across tables just as they do within one.
pub fn load(files: [TableFile]) -> Schedule fails InvalidTable | Conflict uses nothing {
  var rows = List<Row>()
  for file in files { rows.append(table_file.read_rows(file.name, file.text)) }
  Schedule(rows)
}
