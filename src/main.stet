// A small command for trying the library on table files.
import cli
import io
import printf
import system
import ./canning/canning { Altitude, Canner, Name, Pack, Question, Row, Schedule, TableFile }

// Looks up home canning times in your own tested tables, and refuses any case that they don't list.
type Command =
  | check(tables: Files)           // load the tables, and count their rows
  | lookup(tables: Files, Lookup)  // print the time that the tables list for one case

type Files = List<cli.File> where it.size > 0

data Lookup {
  product: Text,       // the food, as the table names it
  pack: Pack,          // how it goes into the jar
  jar: Text,           // the jar size, as the table names it
  canner: Canner?,     // "boiling water", "dial gauge" or "weighted gauge", if the table names one
  altitude: Altitude,  // with its unit, as in 1200ft or 365.5m
}

Command is cli.Cli

Lookup is cli.Cli {
  product as "--product NAME",
  pack as "--pack",
  jar as "--jar SIZE",
  canner as "--canner KIND",
  altitude as "--altitude HEIGHT"
}

const exit_refused: u8 = 1
const exit_unreadable: u8 = 2  // The cli module uses this for a wrong command line too.
const exit_rejected: u8 = 3

fn load(files: [cli.File]) -> Schedule {
  // The library is given every file, whole and under its own name.
  claim before canning.load(tables) {
    tables.size == files.size and every at, file in files {
      tables[at].name == file.text() and any io.read_text(path, _) returned text {
        path == file.path() and text == tables[at].text
      }
    }
  }

  claim if succeeds {
    any canning.load(_) returned loaded { identical(loaded, result) }
  }

  canning.load(files.map(file => TableFile { name: file.text(), text: io.read_text(file.path()) }))
}

// Returns the lines of an answer. `canner` is the one in the question, since a row may list
// several.
fn describe(row: Row, canner: Canner?) -> List<Text> {
  claim result.size == if canner is none { 4 } else { 5 }
  claim result[0]
    == "Time:     "
      + decimal_with_commas(row.minutes)
      + if row.minutes == 1 { " minute" } else { " minutes" }

  // The pressure is never left out, and the source is never cut short.
  claim if row.pressure is some(listed) {
    result[1] == printf.replace_control_chars("Pressure: {listed}")
  }

  claim if row.pressure is none { result[1] == "Pressure: none listed" }
  claim result[result.size - 1] == printf.replace_control_chars("Source:   {row.source}")
  claim if canner is some(named) {
    result[2] == printf.replace_control_chars("Canner:   {named.words}")
  }

  // Nothing can add a line to an answer, or redraw one on a terminal.
  claim every line in result {
    every c in line.chars { not c.is_unsafe_to_print() }
  }

  pressure = row.pressure.map(listed => "{listed}") else "none listed"

  var lines: List<Text> = [
    "Time:     {row.minutes.with_noun("minute", "minutes")}",
    "Pressure: {pressure}",
    "Row:      {row.location} ({row.coverage()})",
    "Source:   {row.source}",
  ]

  if canner is some(named) { lines.insert(2, "Canner:   {named.words}") }
  lines.map(line => printf.replace_control_chars(line))
}

fn run(command: Command) -> Text {
  // A check passes only if all of the tables load together.
  claim if succeeds and command is :check(tables) {
    any load(files) returned _ { identical(files, tables) }
  }

  // A lookup returns the answer that all of the tables give to the question as it was asked.
  claim if succeeds and command is :lookup(tables, asked) {
    question = Question {
      product: Name(asked.product),
      pack: asked.pack,
      jar: Name(asked.jar),
      canner: asked.canner,
      altitude: asked.altitude,
    }

    any load(files) returned loaded {
      identical(files, tables)
        and loaded.look_up(question) returns row
        and result == describe(row, asked.canner).join("\n")
    }
  }

  match command {
    :check(tables) => "{load(tables).rows.size.with_noun("row", "rows")}, with no conflicts"
    :lookup(tables, Lookup { product, pack, jar, canner, altitude }) => {
      question = Question { product: Name(product), pack, jar: Name(jar), canner, altitude }
      describe(load(tables).look_up(question), canner).join("\n")
    }
  }
}

fn report(exit_code: u8, message: Str) -> u8 {
  io.report(exit_code, "canning: {system.unquoted_line(message)}")
}

fn main() -> u8 {
  // An answer is printed only if the user's command succeeded, and then just as it was returned.
  claim before run(given) {
    any cli.read<Command>(_, _, _, _, _) returned typed { identical(typed, given) }
  }

  claim before Console.print(printed) {
    any run(_) returned answer { printed == answer }
  }

  // Nor is an answer ever held back.
  claim after run(_) returned answer { Console.print(answer) called }

  // If an option is given twice, taking either value would be a guess.
  command = cli.read<Command>("canning", reject_repeats: true) catch e { return cli.report(e) }
  output = run(command) catch failure {
    return match failure {
      canning.Refusal(e) => report(exit_refused, "refused: {e}")
      io.Error(e) => report(exit_unreadable, "{e}")
      canning.InvalidTable(e) => report(exit_rejected, "table rejected: {e}")
      canning.Conflict(e) => report(exit_rejected, "table rejected: {e}")
    }
  }

  Console.print(output)
  0
}
