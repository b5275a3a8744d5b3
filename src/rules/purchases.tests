// A purchase tells of getting the object, and "from Mary Hale" only of where it was.
import server/scenarios
import ../owners { Holding }
import ../readings { entries_of, history_of }
import ../runs { expect_report }
import ../saleroom { Wording, note_of }
import ../samples { eastwick }

test "a purchase is told by its method and its first phrase of transfer" {
  for note in [
    "acquired from Mary Hale",
    "John Orr, acquired from Mary Hale",
    "from Mary Hale, bought by John Orr",
    "possibly BOUGHT BY John Orr",
    "purchased at Christie's",
    "bought in 1900",
    "by purchase to John Orr",
    "bought, sold in 1900 at Christie's",
    "Christie's, 1900, acquired from Mary Hale",
  ] {
    expect entries_of(note)[0].is_purchase
  }

  for note in [
    "John Orr, from 1900",
    "John Orr, from Mary Hale",
    "Christie's, 1900, from Mary Hale",
    "her sale, bought by John Orr",
    "sold by Mary Hale",
    "sold to John Orr from Mary Hale",
    "acquired by John Orr",
    "at Christie's, purchased 1952",
    "Christie's, 1900",
    "gift of Mary Hale",
    "from Mary Hale, by exchange",
    "not bought by John Orr",
  ] {
    expect not entries_of(note)[0].is_purchase
  }
}

test "a note that ends with whom the object came from doesn't reach the museum" with scenarios {
  expect_report(
    cards: """
      1,Jan Steen,1660,"From the collection of Mary Hale, Bath, 1850"
      2,Jan Steen,1660,"From Mary Hale, 1925"
      3,Jan Steen,1660,Possibly from Mary Hale
      4,Jan Steen,1660,"Gift of John Orr, 1925. From the collection of Mary Hale"
      """,
    exit_code: 0,
    report: """
      1
        gap: nothing links the first recorded owner to the making
          provenance: "From the collection of Mary Hale, Bath, 1850"
        gap: the card doesn't say who received it
          provenance: "From the collection of Mary Hale, Bath, 1850"

      2
        gap: nothing links the first recorded owner to the making
          provenance: "From Mary Hale, 1925"
        gap: the card doesn't say who received it
          provenance: "From Mary Hale, 1925"

      3
        gap: nothing links the first recorded owner to the making
          provenance: "Possibly from Mary Hale"
        gap: the card doesn't say who received it
          provenance: "Possibly from Mary Hale"

      4
        gap: nothing links the first recorded owner to the making
          provenance: "Gift of John Orr, 1925"
        gap: the card doesn't say who received it
          provenance: "Gift of John Orr, 1925"
          provenance: "From the collection of Mary Hale"
        gap: the card doesn't say who received it
          provenance: "From the collection of Mary Hale"

      4 cards, 9 events, 9 gaps, 0 impossible sequences, 0 unparsed phrases
      """,
    options: "--museum 'Eastwick Museum'",
  )
}

test "the museum isn't the buyer at a sale that only names its seller" with scenarios {
  expect_report(
    cards: """
      1,Jan Steen,1660,"Christie's, London, 12 May 1900, lot 4, from the collection of Mary Hale"
      2,Jan Steen,1660,"From Mary Hale, sold at Christie's, 1900"
      3,Jan Steen,1660,"From Mary Hale, her sale, Christie's, 1900"
      """,
    exit_code: 0,
    report: """
      1
        gap: nothing links the first recorded owner to the making
          provenance: "Christie's, London, 12 May 1900, lot 4, from the collection of Mary Hale"
        gap: the card doesn't say who received it
          provenance: "Christie's, London, 12 May 1900, lot 4, from the collection of Mary Hale"

      2
        gap: nothing links the first recorded owner to the making
          provenance: "From Mary Hale, sold at Christie's, 1900"
        gap: the card doesn't say who received it
          provenance: "From Mary Hale, sold at Christie's, 1900"

      3
        gap: nothing links the first recorded owner to the making
          provenance: "From Mary Hale, her sale, Christie's, 1900"
        gap: the card doesn't say who received it
          provenance: "From Mary Hale, her sale, Christie's, 1900"

      3 cards, 6 events, 6 gaps, 0 impossible sequences, 0 unparsed phrases
      """,
    options: "--museum 'Eastwick Museum'",
  )
}

test "words of getting the object still lead to the museum, wherever the giver stands"
    with scenarios {
  expect_report(
    cards: """
      1,Jan Steen,1660,"Acquired from Mary Hale, 1925"
      2,Jan Steen,1660,Purchased in 1925 from Mary Hale
      3,Jan Steen,1660,"From Mary Hale, by purchase, 1925"
      4,Jan Steen,1660,"From Mary Hale, by gift, 1925"
      5,Jan Steen,1660,"Purchased from the collection of Mary Hale, 1925"
      6,Jan Steen,1660,"Christie's, 1900, purchased from Mary Hale"
      """,
    exit_code: 0,
    report: """
      1
        gap: nothing links the first recorded owner to the making
          provenance: "Acquired from Mary Hale, 1925"

      2
        gap: nothing links the first recorded owner to the making
          provenance: "Purchased in 1925 from Mary Hale"

      3
        gap: nothing links the first recorded owner to the making
          provenance: "From Mary Hale, by purchase, 1925"

      4
        gap: nothing links the first recorded owner to the making
          provenance: "From Mary Hale, by gift, 1925"

      5
        gap: nothing links the first recorded owner to the making
          provenance: "Purchased from the collection of Mary Hale, 1925"

      6
        gap: nothing links the first recorded owner to the making
          provenance: "Christie's, 1900, purchased from Mary Hale"

      6 cards, 18 events, 6 gaps, 0 impossible sequences, 0 unparsed phrases
      """,
    options: "--museum 'Eastwick Museum'",
  )
}

test "of the listed phrases that lead to a giver, only some make a purchase" with scenarios {
  expect_report(
    cards: """
      1,Jan Steen,1660,"Ex Mary Hale, 1850"
      2,Jan Steen,1660,"From the collection of Mary Hale, 1850"
      3,Jan Steen,1660,"Received from Mary Hale, 1925"
      4,Jan Steen,1660,"Bought of Mary Hale, 1925"
      """,
    exit_code: 0,
    report: """
      1
        gap: nothing links the first recorded owner to the making
          provenance: "Ex Mary Hale, 1850"
        gap: the card doesn't say who received it
          provenance: "Ex Mary Hale, 1850"

      2
        gap: nothing links the first recorded owner to the making
          provenance: "From the collection of Mary Hale, 1850"
        gap: the card doesn't say who received it
          provenance: "From the collection of Mary Hale, 1850"

      3
        gap: nothing links the first recorded owner to the making
          provenance: "Received from Mary Hale, 1925"

      4
        gap: nothing links the first recorded owner to the making
          provenance: "Bought of Mary Hale, 1925"

      4 cards, 10 events, 6 gaps, 0 impossible sequences, 0 unparsed phrases
      """,
    phrase_list: samples.phrase_list
      + "ex,from,\nfrom the collection of,from,\nreceived from,from,\nbought of,from,sale",
    options: "--museum 'Eastwick Museum'",
  )
}

// Ways of saying whom an object came from, none of which says that anyone got it.
table Source  | text: Str {
  from        | "from"
  shouted     | "FROM"
  composed    | "thence from the collection of"
  ex          | "ex"
  abbreviated | "ex coll."
  out_of      | "out of"
  estate      | "from the estate of"
  trailing    | "formerly from the house of"
  run_on      | "therefrom"
  dashed      | "- from"
}

table Giver | text: Str {
  listed    | "Mary Hale"
  unlisted  | "Ann Lee (d. 1960)"
  placed    | "Edith Vane, Bath"
  unnamed   | "a dealer"
  kin       | "her son"
  artist    | "the artist"
  house     | "Sotheby's"
}

// The example list has few `from` phrases, so these add more.
const source_rows = """
  ex,from,
  ex coll.,from,
  out of,from,
  from the estate of,from,
  formerly from the house of,from,
  therefrom,from,
  - from,from,
  received from,from,
  taken over from,from,
  had of,from,sale
  """

test "a clause that only says whom an object came from has no receiver, and a gap follows it" (
  before: List<(Wording, Bool)>,
  source: Source,
  giver: Giver,
  after: List<(Wording, Bool)>,
) {
  (opening, closing) = each(("", ""), ("possibly ", ""), ("", ", 1900"), ("1900, ", ", lot 4"))
  clause = "{opening}{source.text} {giver.text}{closing}"
  for rest in ["", "; bought by Eastwick Museum", "; {note_of(after)}"] {
    history = history_of("{note_of(before)} {clause}{rest}", museum: eastwick, rows: source_rows)
    at = history.entries.find_where(entry => entry.quote.text == clause)
      else panic("it stands alone")
    expect history.entries[at].content is :holding(Holding { giver: some(_), owner: none, .. })
    expect history.gaps.any(gap => gap.after == at)
  }
}

fn reaches_museum(provenance: Str) -> Bool {
  history_of(provenance, museum: eastwick, rows: source_rows).gaps
    .all(gap => gap.before is not none)
}

test "saying whom an object came from doesn't change who received it" (
  source: Source,
  giver: Giver,
) {
  for (transfer, is_ours, awaits_buyer) in [
    ("purchased in 1925", true, false),
    ("by purchase", true, false),
    ("bought at Christie's", true, false),
    ("by gift", true, false),
    ("by bequest", true, false),
    ("by exchange", false, false),
    ("by descent", false, false),
    ("through Christie's", false, false),
    ("at Christie's, purchased 1925", false, true),
    ("sold at Christie's, 1900", false, true),
    ("her estate sale, 1900", false, true),
    ("sale, London, Christie's", false, true),
  ] {
    origin = "{source.text} {giver.text}"
    for clause in [transfer, "{origin}, {transfer}", "{transfer}, {origin}"] {
      expect reaches_museum(clause) == is_ours
      expect history_of("{clause}; bought by John Orr", rows: source_rows).entries.size
        == if awaits_buyer { 1 } else { 2 }
    }
  }

  auction = "Christie's, London, 12 May 1900, lot 4, {source.text} {giver.text}"
  expect not reaches_museum(auction) and reaches_museum("{auction}; bought by Eastwick Museum")
}

test "a phrase that tells of getting an object from someone reaches the museum" (giver: Giver) {
  phrase = each("acquired from", "RECEIVED\nFROM", "taken over from", "bought from", "had of")
  expect reaches_museum("{each("", "possibly ", "Christie's, 1900, ")}{phrase} {giver.text}")
}
