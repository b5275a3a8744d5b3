// An auction house is a sale's dealer, unless the card gives it another part.
import server/scenarios
import ../catalog { Card }
import ../making
import ../phrases { Method }
import ../readings { acquisitions_in, clause_readings, entries_of, ownerships_in, record_of }
import ../runs { expect_report }
import ../samples { sample_phrases }

test "an auction house sells a lot, and owns it only if the card says so" with scenarios {
  expect_report(
    cards: """
      1,Jan Steen,1660,"Mary Hale; Christie's, London, 12 May 1900, lot 4"
      2,Jan Steen,1660,"Mary Hale; Christie's, 1900, lot 4, to John Orr"
      3,Jan Steen,1660,"Mary Hale; sold to Christie's, 1900; sold to John Orr, 1901"
      """,
    exit_code: 0,
    report: """
      1
        gap: nothing links the first recorded owner to the making
          provenance: "Mary Hale"
        gap: the card doesn't say who received it
          provenance: "Christie's, London, 12 May 1900, lot 4"

      2
        gap: nothing links the first recorded owner to the making
          provenance: "Mary Hale"

      3
        gap: nothing links the first recorded owner to the making
          provenance: "Mary Hale"

      3 cards, 13 events, 4 gaps, 0 impossible sequences, 0 unparsed phrases
      """,
  )
}

test "an auction house after the place of a sale isn't its buyer" with scenarios {
  expect_report(
    cards: """
      1,Jan Steen,1660,"Mary Hale; sale, London, Christie's, 1900"
      2,Jan Steen,1660,"Mary Hale; sale, London, Christie's, 1900, to John Orr"
      3,Jan Steen,1660,"Mary Hale; sold to Christie's, 1900"
      """,
    exit_code: 0,
    report: """
      1
        gap: nothing links the first recorded owner to the making
          provenance: "Mary Hale"
        gap: the card doesn't say who received it
          provenance: "sale, London, Christie's, 1900"

      2
        gap: nothing links the first recorded owner to the making
          provenance: "Mary Hale"

      3
        gap: nothing links the first recorded owner to the making
          provenance: "Mary Hale"

      3 cards, 11 events, 4 gaps, 0 impossible sequences, 0 unparsed phrases
      """,
  )
}

test "an auction house that opens a clause doesn't become an owner" {
  object = record_of("Mary Hale; Christie's, London, 12 May 1900, lot 4", maker: "")
  expect ownerships_in(object).map(owned => owned.quote.text) == ["Mary Hale"]
  expect acquisitions_in(object).map(sale => (sale.method, sale.through?.party))
    == [(Method.sale, "party/2")]
}

test "an auction house that comes first is read as it would be after the word sale" {
  house = each("Christie's", "SOTHEBY\u{2019}S")
  for lead in ["", "possibly ", "then ", "1900, ", "London, ", "lot 4, "] {
    for rest in [
      "",
      " London",
      " (New York), 12 May 1900, lot 4",
      ", Leeds, 1900-01",
      ", until 1900",
      ", to John Orr",
      ", bought by John Orr from Mary Hale",
      ", sold by Mary Hale",
      ", by purchase to John Orr",
      ", by descent to John Orr",
      ", to John Orr, by descent to Edith Vane",
      ", John Orr",
      "; bought in",
    ] {
      opening = if lead == "London, " { "sale, London, at " } else { "{lead}sale, " }
      expect clause_readings("Mary Hale; {lead}{house}{rest}")
        == clause_readings("Mary Hale; {opening}{house}{rest}")
    }
  }
}

test "unless it's a sale's dealer, an auction house is a listed party" {
  older = phrases.read_phrases(samples.phrase_list.replace(",auctioneer,", ",party,"))
  note = each(
    "sold to Christie's, 1900",
    "to Christie's",
    "acquired by Christie's",
    "owned by Christie's, 1900-1910",
    "owned by 1900, Christie's",
    "acquired by 1900, Christie's",
    "the collection of Christie's, by descent to John Orr",
    "by exchange, Christie's",
    "bought from Christie's by John Orr",
    "sold at Christie's",
    "at Christie's, 1900",
    "Mary Hale, Christie's",
    "her son, Christie's",
    "private collection, Christie's",
    "Christie's Education Trust, 1900",
    "Friends of Christie's",
    "Mrs. Christie's",
    "Christie's and Sotheby's",
  )

  card = Card { id: "1", maker: note, provenance: note }
  expect entries_of(note) == entries_of(note, older)
  expect making.read_making(sample_phrases(), card) == making.read_making(older, card)
}
