// The giver in "by bequest of", "sale, collection of" and "sold in 1950 by".
import server/scenarios
import ../catalog { Card }
import ../directory { Directory }
import ../readings { acquisitions_in, faults_in, reading_of, record_of }
import ../records
import ../runs { expect_report }
import ../samples { eastwick, sample_phrases }

table Sale | text: Str {
  sale     | "sale"
  her_sale | "Her Sale"
  estate   | "estate sale"
  sold_at  | "sold at"
  nested   | "purchased at the sale"
  to_buyer | "Edith Vane, bought at the sale"
}

table Giver | text: Str {
  listed    | "Mary Hale"
  earlier   | "John Orr"
  unlisted  | "Ann Lee (d. 1899)"
  one_word  | "Agnew"
  titled    | "Mrs. J. van Loon"
  article   | "the Orr Trust"
  of_place  | "the Duke of Leeds"
  artist    | "the artist"
  kin       | "his widow"
  unnamed   | "a private collector"
  doubted   | "possibly Mary Hale"
  house     | "Sotheby's"
}

table Rest | text: Str {
  nothing  | ""
  dated    | ", Bath, 1925"
  house    | ", Christie's, 1900"
  receiver | " to Thomas Hale"
  buyer    | ", 1900; bought by Thomas Hale"
  onward   | ", thence by descent"
}

fn after_orr(lead: Str, giver: Giver, rest: Rest) -> Text {
  "John Orr; {lead} {giver.text}{rest.text}"
}

test "after a gift, a bequest or a sale, of reads as from does" (giver: Giver, rest: Rest) {
  others = ["by gift", "BY BEQUEST", "bought", "Edith Vane, by gift", "by bequest (?)"]
  for way in Sale.all.map(sale => Text(sale.text)) + others.map(way => Text(way)) {
    expected = reading_of(after_orr("{way} from", giver, rest))
    for word in ["of", "OF"] {
      expect reading_of(after_orr("{way} {word}", giver, rest)) == expected
    }
  }
}

test "words of ownership name a sale's seller, and not its dealer" (
  sale: Sale,
  giver: Giver,
  rest: Rest,
) {
  expected = reading_of(after_orr("{sale.text} from", giver, rest))
  for words in [", collection of", " the collection of", " of the collection of", ", owned by"] {
    expect reading_of(after_orr("{sale.text}{words}", giver, rest)) == expected
  }
}

test "words of ownership name the seller after a through with no method, but only in a sale" {
  [sale] = acquisitions_in(
    record_of("sold to John Orr through the collection of Mary Hale", museum: eastwick)
  ) else panic("one")
  expect sale.from is not none and sale.through is none

  note = "by descent through the collection of Mary Hale to John Orr, and sold to Edith Vane"
  descent = acquisitions_in(record_of(note, museum: eastwick))[0]
  expect descent.from is none and descent.through is not none
}

test "no party's name begins with of, whichever listed phrase comes before it" {
  list = sample_phrases()
  name = each("of Mary Hale", "Of The Orr Trust", "of\nAnn Lee")
  var links = Directory()
  for row in samples.phrase_list.lines() {
    note = "{row.cut(',').0.lower_ascii()}, {name}"
    _ = records.remodel(edit links, list, Card { id: "7", maker: note, provenance: note })
  }

  for party in links.parties() {
    expect not (party.name else "").lower_ascii().starts_with("of ")
  }
}

test "an of before a name is unparsed unless it follows a gift, a bequest or a sale" {
  clause = each(
    "by marriage of Mary Hale",
    "by descent of the Orr Trust",
    "through of Mary Hale",
    "by bequest, 1925, of Mary Hale",
    "Mary Hale, of Leeds",
    "of Mary Hale",
  )

  expect faults_in(record_of("John Orr; {clause}", museum: eastwick))
    == [(clause, "can't tell how \"of\" fits in")]
}

test "of and a listed place is still the place of a sale" {
  expect reading_of("sale of Paris, 1900") == reading_of("sale, Paris, 1900")
}

test "of after a gift, a bequest or a sale leads to the giver" with scenarios {
  expect_report(
    cards: """
      1,Jan Steen,1660,"John Orr; by bequest of Mary Hale, 1925"
      2,Jan Steen,1660,"Mary Hale; by gift of Mary Hale, 1925"
      3,Jan Steen,1660,"John Orr; sale of Mary Hale, Christie's, 1900; bought by Edith Vane"
      4,Jan Steen,1660,"Mary Hale; estate sale of Mary Hale (d. 1899), 1900; bought by Edith Vane"
      5,Jan Steen,1660,"John Orr; sale, collection of Mary Hale, 1900; bought by Edith Vane"
      6,Jan Steen,1660,"John Orr; by marriage of Mary Hale, 1900"
      """,
    exit_code: 1,
    report: """
      1
        gap: nothing links the first recorded owner to the making
          provenance: "John Orr"
        gap: it came from someone other than the last recorded owner
          provenance: "John Orr"
          provenance: "by bequest of Mary Hale, 1925"

      2
        gap: nothing links the first recorded owner to the making
          provenance: "Mary Hale"

      3
        gap: nothing links the first recorded owner to the making
          provenance: "John Orr"
        gap: it came from someone other than the last recorded owner
          provenance: "John Orr"
          provenance: "sale of Mary Hale, Christie's, 1900; bought by Edith Vane"
        gap: the last recorded owner isn't the museum
          provenance: "sale of Mary Hale, Christie's, 1900; bought by Edith Vane"

      4
        gap: nothing links the first recorded owner to the making
          provenance: "Mary Hale"
        gap: the last recorded owner isn't the museum
          provenance: "estate sale of Mary Hale (d. 1899), 1900; bought by Edith Vane"

      5
        gap: nothing links the first recorded owner to the making
          provenance: "John Orr"
        gap: it came from someone other than the last recorded owner
          provenance: "John Orr"
          provenance: "sale, collection of Mary Hale, 1900; bought by Edith Vane"
        gap: the last recorded owner isn't the museum
          provenance: "sale, collection of Mary Hale, 1900; bought by Edith Vane"

      6
        unparsed: can't tell how "of" fits in
          provenance: "by marriage of Mary Hale, 1900"
        gap: nothing links the first recorded owner to the making
          provenance: "John Orr"
        gap: wording that wasn't parsed may hide an owner
          provenance: "John Orr"
          provenance: "by marriage of Mary Hale, 1900"

      6 cards, 22 events, 13 gaps, 0 impossible sequences, 1 unparsed phrase
      """,
    options: "--museum 'Eastwick Museum'",
  )
}

test "a seller who is named after the date or the place isn't the buyer" with scenarios {
  expect_report(
    cards: """
      1,Jan Steen,1660,Mary Hale; sold in 1950 by her heirs
      2,Jan Steen,1660,Mary Hale; sold at Christie's by Mary Hale
      3,Jan Steen,1660,"Mary Hale; sold in 1950 at Christie's by Edith Vane; sold to John Orr, 1960"
      """,
    exit_code: 0,
    report: """
      1
        gap: nothing links the first recorded owner to the making
          provenance: "Mary Hale"
        gap: it came from someone other than the last recorded owner
          provenance: "Mary Hale"
          provenance: "sold in 1950 by her heirs"
        gap: the card doesn't say who received it
          provenance: "sold in 1950 by her heirs"

      2
        gap: nothing links the first recorded owner to the making
          provenance: "Mary Hale"
        gap: the card doesn't say who received it
          provenance: "sold at Christie's by Mary Hale"

      3
        gap: nothing links the first recorded owner to the making
          provenance: "Mary Hale"
        gap: it came from someone other than the last recorded owner
          provenance: "Mary Hale"
          provenance: "sold in 1950 at Christie's by Edith Vane"
        gap: the card doesn't say who received it
          provenance: "sold in 1950 at Christie's by Edith Vane"
          provenance: "sold to John Orr, 1960"

      3 cards, 11 events, 8 gaps, 0 impossible sequences, 0 unparsed phrases
      """,
    phrase_list: samples.list_without_auctions,
  )
}

test "a separate by may name the giver, the buyer or a date" with scenarios {
  expect_report(
    cards: """
      1,Jan Steen,1660,"Mary Hale; sold at Christie's by Mary Hale to John Orr, 1950"
      2,Jan Steen,1660,"Mary Hale; given to Eastwick Museum by Edith Vane, 1950"
      3,Jan Steen,1660,"Mary Hale; purchased at Christie's, 1950, by John Orr"
      4,Jan Steen,1660,Mary Hale; sold to John Orr by 1950
      """,
    exit_code: 0,
    report: """
      1
        gap: nothing links the first recorded owner to the making
          provenance: "Mary Hale"

      2
        gap: nothing links the first recorded owner to the making
          provenance: "Mary Hale"
        gap: it came from someone other than the last recorded owner
          provenance: "Mary Hale"
          provenance: "given to Eastwick Museum by Edith Vane, 1950"

      3
        gap: nothing links the first recorded owner to the making
          provenance: "Mary Hale"

      4
        gap: nothing links the first recorded owner to the making
          provenance: "Mary Hale"

      4 cards, 16 events, 5 gaps, 0 impossible sequences, 0 unparsed phrases
      """,
    phrase_list: samples.list_without_auctions,
  )
}
