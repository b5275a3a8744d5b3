// "Owned by", "collection of" and "acquired by", in each kind of note.
import server/scenarios
import ../phrases
import ../readings { entries_of }
import ../runs { expect_report }
import ../samples

test "words of ownership are unparsed in a maker note" with scenarios {
  expect_report(
    cards: """
      1,Unknown artist. Owned by Mary Hale,,
      2,Jan Steen; collection of Mary Hale,,
      3,"Unknown artist; acquired by Mary Hale, 1900",,
      4,By Jan Steen,,
      """,
    exit_code: 1,
    report: """
      1
        unparsed: can't tell how "Owned by" fits in
          maker: "Owned by Mary Hale"
        gap: no owner is recorded

      2
        unparsed: can't tell how "collection of" fits in
          maker: "collection of Mary Hale"
        gap: no owner is recorded

      3
        unparsed: can't tell how "acquired by" fits in
          maker: "acquired by Mary Hale, 1900"
        gap: no owner is recorded

      4
        gap: no owner is recorded

      4 cards, 4 events, 4 gaps, 0 impossible sequences, 3 unparsed phrases
      """,
  )
}

test "words of ownership are read in an ownership note" with scenarios {
  expect_report(
    cards: """
      1,Jan Steen,,"Owned by the artist; acquired by Mary Hale, 1670; collection of John Orr"
      """,
    exit_code: 0,
    report: """
      1
        gap: no transfer is recorded
          provenance: "acquired by Mary Hale, 1670"
          provenance: "collection of John Orr"

      1 card, 5 events, 1 gap, 0 impossible sequences, 0 unparsed phrases
      """,
  )
}

test "owning words name an owner or a seller, and an abbreviation may end a sentence"
    with scenarios {
  expect_report(
    cards: """
      1,Jan Steen,1660,"owned by Christie's, by purchase; sold to John Orr"
      2,Jan Steen,1660,"Mary Hale, Leeds; sold to Morel & Co. Sold to John Orr, 1900"
      3,Jan Steen,1660,"Mary Hale; sale through collection of Edith Vane, 1900"
      """,
    exit_code: 0,
    report: """
      1
        gap: nothing links the first recorded owner to the making
          provenance: "owned by Christie's, by purchase"

      2
        gap: nothing links the first recorded owner to the making
          provenance: "Mary Hale, Leeds"
        gap: the sentence ends, so the transfer may not have been direct
          provenance: "sold to Morel & Co."
          provenance: "Sold to John Orr, 1900"

      3
        gap: nothing links the first recorded owner to the making
          provenance: "Mary Hale"
        gap: it came from someone other than the last recorded owner
          provenance: "Mary Hale"
          provenance: "sale through collection of Edith Vane, 1900"
        gap: the card doesn't say who received it
          provenance: "sale through collection of Edith Vane, 1900"

      Names that aren't in the phrase list
        party: Morel & Co.
        place: Leeds

      3 cards, 14 events, 6 gaps, 0 impossible sequences, 0 unparsed phrases
      """,
  )
}

test "an ownership note reads words of ownership as it reads a filler and a blank to" {
  list = samples.phrase_list
  older = phrases.read_phrases(list.replace(",owner,", ",filler,").replace(",to-owner,", ",to,"))
  words = each("owned by", "collection of", "acquired by", "to")
  for lead in ["", "Ann Lee; ", "Ann Lee, by descent ", "Ann Lee, and ", "Ann Lee, until "] {
    for rest in ["", " Mary Hale", "\nMary Hale, 1900", " 1900", " 1900 by Mary Hale"] {
      provenance = "{lead}{words}{rest}"
      expect entries_of(provenance) == entries_of(provenance, older)
    }
  }
}
