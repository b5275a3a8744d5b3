// Runs the real main on a simulated machine, for the tests of the command and of its rules.
import server/scenarios { CommandResult, run_command, write_file }
import ./main
import ./samples

const example_cards: [u8] = embed "../examples/cards.csv"
pub const command = "cards.csv --phrases phrases.csv --out out.json"

pub fn with_tool(scene: fn()) {
  files = [("cards.csv", example_cards), ("phrases.csv", samples.phrase_list.bytes)]
  scenarios.run(main.main, autostart: false, files: files, scene)
}

pub fn refused(message: Str, exit_code: u8 = 2) -> CommandResult {
  CommandResult { exit_code, stderr: "histories: {message}\n" }
}

// `cards` has the columns id, maker, date and provenance, and no headings.
pub fn expect_report(
  cards: Str,
  exit_code: u8,
  report: Str,
  phrase_list: Str = samples.phrase_list,
  options: Str = "",
) {
  with_tool(() => {
    write_file("phrases.csv", phrase_list)
    write_file("cards.csv", "id,maker,date,provenance\n{cards}\n")
    expect run_command("{command} {options}") == CommandResult { exit_code, stdout: "{report}\n" }
  })
}
