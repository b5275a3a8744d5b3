// The command's files, report and exit codes. The rules for reading a card are tested in rules/.
import server/scenarios { CommandResult, check_all_or_nothing, read_file, run_command, write_file }
import ./runs { command, expect_report, refused, with_tool }
import ./samples

const example_report: [u8] = embed "../examples/report.txt"
const golden_records: [u8] = embed "golden/records.json"

test "the example's report and records" with scenarios {
  with_tool(() => {
    expect run_command(command)
      == CommandResult { exit_code: 1, stdout: example_report.utf8_lossy() }
    written = json.parse(read_file("out.json") else panic("the records are written"))
    making = written.at("objects").item(0).at("events").item(0)
    expect making.at("makers").item(0).at("certainty").text() == "attributed"
    expect making.at("date").at("range").json() == `{"earliest":"1815-01-01","latest":"1822-12-31"}`
    expect written.at("parties").item(1).at("name").text() == "Mary Hale"
    expect written.at("places").item(0).at("name").text() == "London"
  })
}

test "every member of a card's records is written as README.md describes it" with scenarios {
  with_tool(() => {
    write_file(
      "cards.csv",
      "id,maker,date,provenance,title\n"
        + `7,"Attributed to the workshop of Jan Steen (1626-1679), Leiden",about 1660,`
        + `"Mary Hale, Bath, by 1662; possibly by descent to her son; pawned",Jug`,
    )

    expect run_command(command).exit_code == 1
    expect json.normalize(read_file("out.json") else "")
      == json.normalize(golden_records.utf8_lossy())
  })
}

test "gaps alone aren't a failure, and a card can't control the terminal" with scenarios {
  with_tool(() => {
    write_file("cards.csv", "id,maker,provenance\n\"a\u{1b}[2J\nb\",,\n")
    expect run_command(command) == CommandResult {
      stdout: "a\u{fffd}[2J b\n  gap: no owner is recorded\n\n"
        + "1 card, 0 events, 1 gap, 0 impossible sequences, 0 unparsed phrases\n",
    }
  })
}

test "an empty catalog gives empty records" with scenarios {
  with_tool(() => {
    write_file("cards.csv", "id,maker,provenance\n")
    expect run_command(command).exit_code == 0
    expect json.normalize(read_file("out.json") else "")
      == `{"objects":[],"parties":[],"places":[]}`
  })
}

test "input that can't be used is named, and nothing is written" with scenarios {
  with_tool(() => {
    expect run_command("x --phrases phrases.csv --out out.json")
      == refused("\"x\": no such file or folder")

    write_file("cards.csv", "id\n")
    expect run_command(command) == refused("cards.csv: there's no \"maker\" column")

    write_file("phrases.csv", "phrase,kind,value\nmaybe,dout,\n")
    expect run_command(command) == refused("phrases.csv: line 2: \"dout\" isn't a kind of phrase")
    expect read_file("out.json") is none
  })
}

test "a blank heading doesn't take the place of a column that has its name" with scenarios {
  with_tool(() => {
    write_file("cards.csv", "id,maker,provenance,column 5,\n1,Jan Steen,Mary Hale,oak,framed\n")
    expect run_command(command)
      == refused(`cards.csv: two columns have the same name, since a blank heading is "column 5"`)
    expect read_file("out.json") is none
  })
}

test "a repeated id is refused, and nothing is written" with scenarios {
  with_tool(() => {
    write_file(
      "cards.csv",
      "id,maker,date,provenance\n7,Jan Steen,1660,Mary Hale\n7,Jan Steen,1661,John Orr\n",
    )

    expect run_command(command) == refused("cards.csv: line 3: the id \"7\" is also on line 2")
    expect read_file("out.json") is none
  })
}

test "a mistake after a phrase list's good rows is refused, and nothing is written" with scenarios {
  with_tool(() => {
    list = samples.phrase_list + "maybe,dout,"
    write_file("phrases.csv", list)
    expect run_command(command)
      == refused("phrases.csv: line {list.lines().size}: \"dout\" isn't a kind of phrase")
    expect read_file("out.json") is none
  })
}

test "the records never replace an input" with scenarios {
  with_tool(() => {
    for input in ["cards.csv", "phrases.csv"] {
      expect run_command("cards.csv --phrases phrases.csv --out ./{input}")
        == refused("--out would overwrite {input}")
    }
  })
}

test "records that can't be written are a failure" with scenarios {
  with_tool(() => {
    expect run_command("cards.csv --phrases phrases.csv --out nowhere/out.json")
      == refused("\"nowhere/out.json\": no such file or folder", 3)
  })
}

test "whatever fails, the records are the old ones or the new ones" with scenarios {
  with_tool(() => {
    write_file("cards.csv", "id,maker,provenance\n1,Jan Steen,the artist\n")
    write_file("phrases.csv", "phrase,kind,value\nthe artist,maker,\n")
    write_file("out.json", "old")
    check_all_or_nothing(command)
  })
}

test "an unparsed phrase alone is a fault, and unlisted names are listed" with scenarios {
  expect_report(
    cards: """
      1,Jan Steen,,"the artist; sold to Ann Lee, Bath, Somerset; pawned"
      """,
    exit_code: 1,
    report: """
      1
        unparsed: not in the phrase list, or not a date: "pawned"
          provenance: "pawned"
        gap: wording that wasn't parsed may hide an owner
          provenance: "sold to Ann Lee, Bath, Somerset"
          provenance: "pawned"

      Names that aren't in the phrase list
        party: Ann Lee
        place: Bath, Somerset

      1 card, 4 events, 1 gap, 0 impossible sequences, 1 unparsed phrase
      """,
  )
}

test "an unlisted word in a denial is reported as a name" with scenarios {
  expect_report(
    cards: """
      1,Jan Steen; Not Verified,1660,
      2,Jan Steen; not by J. Steen,1660,
      3,Jan Steen; formerly attributed to Frans Hals,1660,
      """,
    exit_code: 0,
    report: """
      1
        gap: no owner is recorded

      2
        gap: no owner is recorded

      3
        gap: no owner is recorded

      Names that aren't in the phrase list
        party: Verified
        party: J. Steen

      3 cards, 3 events, 3 gaps, 0 impossible sequences, 0 unparsed phrases
      """,
  )
}

test "each unparsed ownership clause is reported with its reason" with scenarios {
  expect_report(
    cards: """
      1,Jan Steen,1660,"sold to John Orr, 1900, 1910"
      2,Jan Steen,1660,"sold, until 1900"
      3,Jan Steen,1660,sold by John Orr to John Orr
      4,Jan Steen,1660,Mary Hale (Bath
      5,Jan Steen,1660,Pawned
      6,Jan Steen,1660,Mary Hale or John Orr
      7,Jan Steen,1660,"Mary Hale, Bath, d. 1860"
      """,
    exit_code: 1,
    report: """
      1
        unparsed: it gives two dates for one event
          provenance: "sold to John Orr, 1900, 1910"
        gap: wording that wasn't parsed may hide an owner
          provenance: "sold to John Orr, 1900, 1910"

      2
        unparsed: it ends an ownership, but names no owner
          provenance: "sold, until 1900"
        gap: wording that wasn't parsed may hide an owner
          provenance: "sold, until 1900"

      3
        unparsed: it names the seller as the buyer
          provenance: "sold by John Orr to John Orr"
        gap: wording that wasn't parsed may hide an owner
          provenance: "sold by John Orr to John Orr"

      4
        unparsed: its brackets don't match
          provenance: "Mary Hale (Bath"
        gap: wording that wasn't parsed may hide an owner
          provenance: "Mary Hale (Bath"

      5
        unparsed: "Pawned" isn't in the phrase list, and may not be a name
          provenance: "Pawned"
        gap: wording that wasn't parsed may hide an owner
          provenance: "Pawned"

      6
        unparsed: can't tell how "or" fits in
          provenance: "Mary Hale or John Orr"
        gap: wording that wasn't parsed may hide an owner
          provenance: "Mary Hale or John Orr"

      7
        unparsed: can't tell whose life date it gives
          provenance: "Mary Hale, Bath, d. 1860"
        gap: wording that wasn't parsed may hide an owner
          provenance: "Mary Hale, Bath, d. 1860"

      7 cards, 7 events, 7 gaps, 0 impossible sequences, 7 unparsed phrases
      """,
  )
}
