// These tests run the real main on a simulated machine.
import server/scenarios { CommandResult, run_command, write_file }

fn with_tool(scene: fn()) {
  files = [("cards.csv", "id,maker,provenance\n1,Jan Steen,\n")]
  scenarios.run(main, autostart: false, files: files.map(x => (x.0, x.1.bytes)), scene)
}

test "the cards are counted" with scenarios {
  with_tool(() => {
    expect run_command("cards.csv") == CommandResult { stdout: "1 card\n" }
  })
}

test "a catalog that can't be read is named" with scenarios {
  with_tool(() => {
    expect run_command("x")
      == CommandResult { exit_code: 2, stderr: "histories: \"x\": no such file or folder\n" }

    write_file("cards.csv", "id\n")
    expect run_command("cards.csv") == CommandResult {
      exit_code: 2,
      stderr: "histories: cards.csv: there's no \"maker\" column\n",
    }
  })
}
