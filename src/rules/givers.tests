// "By bequest of" and "sale, collection of", as a reader of the records sees them.
import ../catalog { Card }
import ../directory { Directory }
import ../readings { acquisitions_in, faults_in, reading_of, record_of }
import ../records
import ../samples { eastwick, sample_phrases }

table Sale | text: Str {
  sale     | "sale"
  her_sale | "Her Sale"
  estate   | "estate sale"
  sold_at  | "sold at"
  nested   | "purchased at the sale"
  to_buyer | "Edith Vane, bought at the sale"
}

table Giver | text: Str {
  listed    | "Mary Hale"
  earlier   | "John Orr"
  unlisted  | "Ann Lee (d. 1899)"
  one_word  | "Agnew"
  titled    | "Mrs. J. van Loon"
  article   | "the Orr Trust"
  of_place  | "the Duke of Leeds"
  artist    | "the artist"
  kin       | "his widow"
  unnamed   | "a private collector"
  doubted   | "possibly Mary Hale"
  house     | "Sotheby's"
}

table Rest | text: Str {
  nothing  | ""
  dated    | ", Bath, 1925"
  house    | ", Christie's, 1900"
  receiver | " to Thomas Hale"
  buyer    | ", 1900; bought by Thomas Hale"
  onward   | ", thence by descent"
}

fn after_orr(lead: Str, giver: Giver, rest: Rest) -> Text {
  "John Orr; {lead} {giver.text}{rest.text}"
}

test "after a gift, a bequest or a sale, of reads as from does" (giver: Giver, rest: Rest) {
  others = ["by gift", "BY BEQUEST", "bought", "Edith Vane, by gift", "by bequest (?)"]
  for way in Sale.all.map(sale => Text(sale.text)) + others.map(way => Text(way)) {
    expected = reading_of(after_orr("{way} from", giver, rest))
    for word in ["of", "OF"] {
      expect reading_of(after_orr("{way} {word}", giver, rest)) == expected
    }
  }
}

test "words of ownership name a sale's seller, and not its dealer" (
  sale: Sale,
  giver: Giver,
  rest: Rest,
) {
  expected = reading_of(after_orr("{sale.text} from", giver, rest))
  for words in [", collection of", " the collection of", " of the collection of", ", owned by"] {
    expect reading_of(after_orr("{sale.text}{words}", giver, rest)) == expected
  }
}

test "words of ownership name the seller after a through with no method, but only in a sale" {
  [sale] = acquisitions_in(
    record_of("sold to John Orr through the collection of Mary Hale", museum: eastwick)
  ) else panic("one")
  expect sale.from is not none and sale.through is none

  note = "by descent through the collection of Mary Hale to John Orr, and sold to Edith Vane"
  descent = acquisitions_in(record_of(note, museum: eastwick))[0]
  expect descent.from is none and descent.through is not none
}

test "no party's name begins with of, whichever listed phrase comes before it" {
  list = sample_phrases()
  name = each("of Mary Hale", "Of The Orr Trust", "of\nAnn Lee")
  var links = Directory()
  for row in samples.phrase_list.lines() {
    note = "{row.cut(',').0.lower_ascii()}, {name}"
    _ = records.remodel(edit links, list, Card { id: "7", maker: note, provenance: note })
  }

  for party in links.parties() {
    expect not (party.name else "").lower_ascii().starts_with("of ")
  }
}

test "an of before a name is unparsed unless it follows a gift, a bequest or a sale" {
  clause = each(
    "by marriage of Mary Hale",
    "by descent of the Orr Trust",
    "through of Mary Hale",
    "by bequest, 1925, of Mary Hale",
    "Mary Hale, of Leeds",
    "of Mary Hale",
  )

  expect faults_in(record_of("John Orr; {clause}", museum: eastwick))
    == [(clause, "can't tell how \"of\" fits in")]
}

test "of and a listed place is still the place of a sale" {
  expect reading_of("sale of Paris, 1900") == reading_of("sale, Paris, 1900")
}
