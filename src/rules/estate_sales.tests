// An estate sale may follow its giver's death.
import server/scenarios
import ../days { years }
import ../readings { clause_readings, history_of }
import ../runs { expect_report }

test "only an estate sale may follow its giver's death" with scenarios {
  expect_report(
    cards: """
      1,Jan Steen,1660,"Mary Hale (d. 1899); her estate sale, Christie's, 1900; bought by John Orr"
      2,Jan Steen,1660,"Mary Hale (d. 1899); her sale, Christie's, 1900; bought by John Orr"
      3,Jan Steen,1660,"estate sale, Christie's, 1900, from Mary Hale (d. 1899) to John Orr"
      4,Jan Steen,1660,"Mary Hale (d. 1899); whereabouts unknown; her estate sale, 1900"
      """,
    exit_code: 0,
    report: """
      1
        gap: nothing links the first recorded owner to the making
          provenance: "Mary Hale (d. 1899)"

      2
        gap: nothing links the first recorded owner to the making
          provenance: "Mary Hale (d. 1899)"
        gap: the last recorded owner had died by then
          provenance: "Mary Hale (d. 1899)"
          provenance: "her sale, Christie's, 1900; bought by John Orr"

      3
        gap: nothing links the first recorded owner to the making
          provenance: "estate sale, Christie's, 1900, from Mary Hale (d. 1899) to John Orr"

      4
        gap: nothing links the first recorded owner to the making
          provenance: "Mary Hale (d. 1899)"
        gap: the card says that there's a gap
          provenance: "Mary Hale (d. 1899)"
          provenance: "whereabouts unknown"
          provenance: "her estate sale, 1900"
        gap: the card doesn't say who received it
          provenance: "her estate sale, 1900"

      4 cards, 14 events, 7 gaps, 0 impossible sequences, 0 unparsed phrases
      """,
  )
}

test "an estate sale is read as any other sale is, and only marks its own clause" {
  words = each("estate sale", "His estate sale", "her estate sale", "posthumous sale")
  for note in [
    "WORDS",
    "WORDS, Christie's, London, 12 May 1900, lot 4, to John Orr",
    "WORDS, London, Christie's",
    "WORDS\nChristie's, by Mary Hale",
    "purchased at WORDS by John Orr",
    "WORDS, to John Orr, and sold to Edith Vane",
    "Mary Hale, WORDS",
    "WORDS, by descent",
    "WORDS, 1900; bought in",
  ] {
    var expected = clause_readings(note.replace("WORDS", "her sale"))
    if edit expected[0].0 is some(:holding(first)) { first.is_estate_sale = true }
    expect clause_readings(note.replace("WORDS", words)) == expected
  }
}

test "an estate sale doesn't say when the ownership before it ended" {
  expect history_of("Mary Hale, 1850; her estate sale, 1900").date(:end(0)).range
    == years(1850, 1900)
  expect history_of("Mary Hale, 1850; her sale, 1900").date(:end(0)).range == years(1900, 1900)
}

test "a buyer's words don't make an estate sale of the sale before" {
  note = "Mary Hale (d. 1899); her sale, 1900; purchased at her estate sale by John Orr"
  expect history_of(note).gaps.map(gap => gap.reason) == [:after_making, :owner_had_died]
}
