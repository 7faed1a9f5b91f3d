// Looks up home canning times in the caller's own tested tables, and refuses any case that they
// don't list. Call `load`, and then `look_up` on the Schedule that it returns.
import ./altitude
import ./canner
import ./format { are_listed, entries_in }
import ./name
import ./problems
import ./refusal
import ./row
import ./schedule
import ./table_file

pub type Altitude = altitude.Altitude
pub type Canner = canner.Canner
pub type Name = name.Name
pub type Pack = row.Pack
pub type Question = row.Question
pub type Row = row.Row
pub type Schedule = schedule.Schedule
pub type Refusal = refusal.Refusal
pub type Conflict = schedule.Conflict
pub type InvalidTable = problems.InvalidTable

// A table's CSV text, and the name by which answers and failures refer to it.
pub data TableFile { name: Text, text: Text }

// Loads all of the tables or none. Rows conflict across tables just as they do within one.
pub fn load(files: [TableFile]) -> Schedule fails InvalidTable | Conflict uses nothing {
  spec entries = entries_in(files)
  claim never panics
  claim terminates
  claim if succeeds { are_listed(result.rows, entries) }
  claim (fails InvalidTable(_)) == any file in files { not format.is_table(file.text) }
  claim if fails InvalidTable(invalid) {
    any file in files {
      file.name == invalid.location.file and not format.is_table(file.text)
    }
  }

  claim if fails Conflict(conflict) {
    conflict.first.conflicts_with(conflict.second) and any j in 0..entries.size {
      entries[j].lists(conflict.second) and any i in 0..j { entries[i].lists(conflict.first) }
    }
  }

  var rows = List<Row>()
  for done, file in files {
    invariant are_listed(rows, entries_in(files[..done]))

    rows.append(table_file.read_rows(file.name, file.text))
  }

  Schedule(rows)
}

// Whatever I'm told is written on a line of one of my tables, and that line lists my case.
pub proof fn an_answer_is_in_the_text(files: [TableFile], question: Question) {
  claim if load(files) returns loaded and loaded.look_up(question) returns answer {
    answer.answers(question) and any file in files {
      file.name == answer.location.file
        and any line in format.body_of(file.text) { format.lists(line, answer) }
    }
  }
}

// If any line of any table lists my case, I'm never refused, and never told another time, pressure
// or source than that line has.
pub proof fn no_line_is_overruled(files: [TableFile], question: Question, at: Int, listed: Row) {
  require 0 <= at < files.size, listed.answers(question)
  require any line in format.body_of(files[at].text) { format.lists(line, listed) }
  claim if load(files) returns loaded {
    answer = loaded.look_up(question)
    answer.minutes == listed.minutes
      and answer.pressure == listed.pressure
      and answer.source == listed.source
  }

  format.every_line_is_an_entry(files, at, listed)
}

// Tables never load if two of their lines could answer the same question.
pub proof fn conflicting_lines_never_load(
  files: [TableFile],
  i: Int,
  j: Int,
  first: Row,
  second: Row,
) {
  spec entries = entries_in(files)

  require 0 <= i < j < entries.size, entries[i].lists(first), entries[j].lists(second)

  claim if first.conflicts_with(second) { load(files) fails }
}
