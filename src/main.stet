// A small command for trying the library on table files.
import cli
import io
import system
import ./canning/canning { Schedule, TableFile }

// Looks up home canning times in your own tested tables, and refuses any case that they don't list.
type Command =
  | check(tables: Files)  // load the tables, and count their rows

type Files = List<cli.File> where it.size > 0

Command is cli.Cli

const exit_unreadable: u8 = 2  // The cli module uses this for a wrong command line too.
const exit_rejected: u8 = 3

fn load(files: [cli.File]) -> Schedule {
  canning.load(files.map(file => TableFile { name: file.text(), text: io.read_text(file.path()) }))
}

fn run(command: Command) -> Text {
  match command {
    :check(tables) => "{load(tables).rows.size.with_noun("row", "rows")}, with no conflicts"
  }
}

fn report(exit_code: u8, message: Str) -> u8 {
  io.report(exit_code, "canning: {system.unquoted_line(message)}")
}

fn main() -> u8 {
  command = cli.read<Command>("canning") catch e { return cli.report(e) }
  output = run(command) catch failure {
    return match failure {
      io.Error(e) => report(exit_unreadable, "{e}")
      canning.InvalidTable(e) => report(exit_rejected, "table rejected: {e}")
      canning.Conflict(e) => report(exit_rejected, "table rejected: {e}")
    }
  }

  Console.print(output)
  0
}
