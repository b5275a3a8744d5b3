// The command line, the files and the exit codes.
import cli
import io
import json { Json }
import system
import ./catalog { BadTable, Card }
import ./directory { Directory }
import ./parties { Name }
import ./phrases { Phrases }
import ./records
import ./report { Report }

// Turns a museum's catalog cards into linked histories of making and ownership, and reports gaps,
// impossible sequences and unparsed phrases.
data Options {
  catalog: cli.File,  // the cards, as CSV with the columns id, maker, date and provenance
  phrases: cli.File,  // the phrase list, as CSV with the columns phrase, kind and value
  out: cli.File,  // where to write the linked records, as JSON
  museum: Text?,  // our museum, as the phrase list names it, to receive a closing gift or purchase
}

Options is cli.Cli { catalog as "CATALOG", museum as "--museum NAME" }

data Stop { exit_code: u8, message: Text }

const cards_have_faults: u8 = 1
const bad_input: u8 = 2
const write_failed: u8 = 3

fn read_table<T: Owned>(file: cli.File, out: cli.File, parse: fn(Str) -> T fails BadTable) -> T {
  text = io.read_text(file.path()) catch e { fail Stop { exit_code: bad_input, message: "{e}" } }
  is_output = io.is_same_file(file.path(), out.path()) catch e {
    fail Stop { exit_code: write_failed, message: "{e}" }
  }

  if is_output {
    fail Stop { exit_code: bad_input, message: "--out would overwrite {file.path()}" }
  }

  parse(text) catch e {
    fail Stop { exit_code: bad_input, message: "{file.path()}: {e.message}" }
  }
}

fn find_museum(list: Phrases, given: Str) -> Name {
  text = list.party(given) else fail Stop {
    exit_code: bad_input,
    message: "--museum: \"{given}\" isn't listed as a party in the phrase list",
  }

  Name { text, is_listed: true }
}

// Writes one item of a list on a line of its own.
fn add_item<T: Json>(at: Size, item: T, add: fn([u8]) fails io.Error) {
  add(if at == 0 { "\n" } else { ",\n" })
  add(json.encode(item))
}

// Writes each object as soon as it's made, since the records are far larger than the cards.
// Returns the report, and whether it has faults.
fn write_records(out: Path, list: Phrases, cards: [Card], museum: Name?) -> (Text, Bool) {
  var links = Directory(), summary = Report()
  io.save_or_print(out, add => {
    add(`{"objects":[`)
    for at, card in cards {
      object = records.remodel(edit links, list, card, museum)
      add_item(at, object, add)
      summary.add(object)
    }

    add("\n],\"parties\":[")
    for at, party in links.parties() { add_item(at, party, add) }
    add("\n],\"places\":[")
    for at, place in links.places() { add_item(at, place, add) }
    add("\n]}\n")
  })

  (summary.finish(links), summary.has_faults())
}

fn run(options: Options) -> u8 {
  list = read_table(options.phrases, options.out, phrases.read_phrases)
  museum = options.museum.map(given => find_museum(list, given))
  cards = read_table(options.catalog, options.out, catalog.read_cards)
  (text, has_faults) = write_records(options.out.path(), list, cards, museum) catch e {
    fail Stop { exit_code: write_failed, message: "{e}" }
  }

  io.with_stdout(add => add(text)) catch e {
    fail Stop { exit_code: write_failed, message: "the report is incomplete: {e}" }
  }

  if has_faults { cards_have_faults } else { 0 }
}

pub fn main() -> u8 {
  options = cli.read<Options>("histories") catch e { return cli.report(e) }
  run(options) catch stop {
    io.report(stop.exit_code, "histories: {system.unquoted_line(stop.message)}")
  }
}
