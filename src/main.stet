// The command line, the files and the exit codes.
import cli
import io
import system
import ./catalog { BadTable }

// Turns a museum's catalog cards into linked histories of making and ownership.
data Options {
  catalog: cli.File,  // the cards, as CSV with the columns id, maker, date and provenance
}

Options is cli.Cli { catalog as "CATALOG" }

data Stop { exit_code: u8, message: Text }

const bad_input: u8 = 2

fn read_table<T: Owned>(file: cli.File, parse: fn(Str) -> T fails BadTable) -> T {
  text = io.read_text(file.path()) catch e { fail Stop { exit_code: bad_input, message: "{e}" } }
  parse(text) catch e {
    fail Stop { exit_code: bad_input, message: "{file.path()}: {e.message}" }
  }
}

fn run(options: Options) -> u8 {
  cards = read_table(options.catalog, catalog.read_cards)
  Console.print(cards.size.with_noun("card", "cards"))
  0
}

fn main() -> u8 {
  options = cli.read<Options>("histories") catch e { return cli.report(e) }
  run(options) catch stop {
    io.report(stop.exit_code, "histories: {system.unquoted_line(stop.message)}")
  }
}
