// "From whom" and "by whom sold", as a reader of the records sees them.
import server/scenarios
import ../catalog { Card }
import ../certainty { Certainty }
import ../directory { Directory }
import ../readings { acquisitions_in, faults_in, ownerships_in, reading_of, record_in, record_of }
import ../records { Acquisition, ObjectRecord, Ownership }
import ../runs { expect_report }
import ../samples { eastwick }

const no_owner = "there's no previous owner for it to mean"

// The last ownership but one, and the acquisition that follows it.
fn last_transfer(object: ObjectRecord) -> (Ownership, Acquisition) {
  [.., :ownership(owned), :acquisition(acquired), :ownership(_)] =
    object.events else panic("it ends with a transfer between two owners")
  (owned, acquired)
}

test "whom is the previous owner's own party, with or without a gap between them" {
  owner = each(
    "Mary Hale, Bath",
    "Ann Lee (1820-1910)",
    "private collection, Paris",
    "the artist",
    "Mary Hale; by descent to her son",
    "John Orr; by descent to his son John Orr",
    "Ann Lee (1750-1820); Ann Lee (1820-1910)",
    "sale, 1840; bought by a dealer",
  )

  for (end, gaps) in [("", 0), (", until 1850", 1)] {
    clause = "by whom sold to Eastwick Museum, 1900"
    object = record_of("{owner}{end}{each("; ", ". ", "\n", ", ")}{clause}", museum: eastwick)
    (owned, sale) = last_transfer(object)
    expect sale.from?.party == owned.owner.party and sale.method == :sale
    expect sale.from?.place is none and sale.from?.relation is none
    expect sale.quote.text == clause and sale.from?.quote == sale.quote
    expect object.findings.count(finding => finding.events.last() == sale.id) == gaps
  }
}

test "each listed whom phrase has its method" {
  for (phrase, method) in [
    ("from whom", ""),
    ("by whom sold", "sale"),
    ("by whom given", "gift"),
    ("by whom presented", "gift"),
    ("by whom bequeathed", "bequest"),
  ] {
    (_, acquired) = last_transfer(record_of("Mary Hale; {phrase} to John Orr", museum: eastwick))
    expect (acquired.method?.name else "") == method
  }
}

test "whom doesn't make a certain giver of a doubtful owner" {
  for (note, of_sale, of_giver) in [
    ("Mary Hale; by whom sold", Certainty.certain, Certainty.certain),
    ("possibly Mary Hale; by whom sold", :certain, :possible),
    ("possibly Mary Hale, until 1850. By whom sold", :certain, :possible),
    ("Purportedly Mary Hale; by whom sold", :certain, :unconfirmed),
    ("Mary Hale; by whom sold, probably", :probable, :probable),
    ("Mary Hale, by whom sold", :certain, :certain),
    ("possibly Mary Hale, by whom sold", :unconfirmed, :possible),
  ] {
    (_, sale) = last_transfer(record_of("{note} to John Orr, 1900", museum: eastwick))
    expect sale.certainty == of_sale and sale.from?.certainty == of_giver
  }
}

test "doubt after a comma and whom leaves the owner before unconfirmed, and doesn't take her back" {
  rest = each("to John Orr?", "at Christie's, bought in", "to John Orr, by descent to his son?")
  expect ownerships_in(record_of("Mary Hale, by whom sold {rest}", museum: eastwick))[0].certainty
    == :unconfirmed
}

test "by whom sold after the owner's death has a gap and its giver, and isn't impossible" {
  object = record_of("Ann Lee (d. 1850); by whom sold to Eastwick Museum, 1900", museum: eastwick)
  (owned, sale) = last_transfer(object)
  expect sale.from?.party == owned.owner.party
  expect object.findings.map(finding => finding.reason?.name else "")
    == ["after_making", "owner_had_died"]
}

test "a whom phrase that opens the note has no owner to mean, whatever follows it" {
  clause = each("From whom bought by John Orr", "by whom given", "from whom pawned")
  expect faults_in(record_of(clause, museum: eastwick)) == [(clause, no_owner)]
}

test "whom has no owner to mean after a gap, unparsed wording or a transfer with no receiver" {
  between = each("lost", "pawned", "her sale, Christie's", "by whom sold to Mary Hale")
  (sale, gift) = ("from whom bought by John Orr", "by whom given")
  object = record_of("Mary Hale; {between}; {sale}; {gift}", museum: eastwick)
  expect faults_in(object).last_items(2) == [(sale, no_owner), (gift, no_owner)]
  expect ownerships_in(object).size == 1
}

test "whom doesn't make an owner her own buyer or her own heir" {
  sale = "by whom sold to John Orr"
  expect faults_in(record_of("John Orr; {sale}", museum: eastwick))
    == [(sale, "it names the seller as the buyer")]

  words = each("by whom bequeathed to", "from whom by descent to", "by whom sold to his son")
  (owned, acquired) = last_transfer(record_of("John Orr; {words} John Orr", museum: eastwick))
  expect acquired.from?.party == owned.owner.party and acquired.to?.party != owned.owner.party
}

test "no other name takes the place of whom as the giver" {
  clause = each(
    "from whom John Orr",
    "from whom, her son, John Orr",
    "from whom bought from John Orr",
    "by whom sold in 1900 by John Orr",
    "by whom given to Edith Vane by John Orr",
  )

  expect faults_in(record_of("a dealer; {clause}", museum: eastwick)).map(fault => fault.0)
    == [clause]
}

test "a whom phrase with a method is never a purchase, but a buyer may follow it" {
  rows = "from whom purchased,whom,sale\npurchased from whom,whom,sale\n"
  words = each("from whom purchased", "purchased from whom")
  expect acquisitions_in(record_of("Mary Hale; {words}", museum: eastwick, rows: rows))[0].to
    is none
  expect acquisitions_in(
    record_of("Mary Hale; {words} by John Orr", museum: eastwick, rows: rows)
  )[0].to is not none
}

test "a whom phrase that doesn't open its clause is unparsed" {
  lead = each("John Orr ", "possibly ", "then ", "and ", "1900 ", "by whom sold ")
  clause = "{lead}from whom bought by Edith Vane"
  expect faults_in(record_of("Mary Hale; {clause}", museum: eastwick))
    == [(clause, "can't tell how \"from whom\" fits in")]
}

test "a whom phrase in the maker note or the date column is unparsed" {
  phrase = each("from whom", "by whom sold")
  card = Card { id: "7", maker: "Jan Steen, {phrase}", date: "{phrase}, 1900" }
  var links = Directory()
  object = record_in(edit links, card)
  message = "can't tell how \"{phrase}\" fits in"
  expect object.events.is_empty()
  expect faults_in(object) == [(card.maker, message), (card.date, message)]
}

// The test below writes one history twice: with "whom", and with each owner's name repeated.

table Joint | text: Str | when_repeated: Str {
  semicolon | "; "      | "; "
  full_stop | ". "      | ". "
  new_line  | "\n"      | "\n"
  comma     | ", "      | "; "
}

table Opening | text: Str              | when_repeated: Str {
  from        | "from whom"            | "from GIVER"
  purchased   | "from whom purchased"  | "from GIVER purchased"
  descent     | "from whom by descent" | "from GIVER by descent"
  sold        | "by whom sold"         | "sold by GIVER"
  given       | "by whom given"        | "given by GIVER"
  bequeathed  | "by whom bequeathed"   | "bequeathed by GIVER"
}

// The method of an opening may clash with one of these, so some clauses are unparsed.
table Rest    | text: Str {
  plain       | " to OWNER"
  by          | " in 1900 by OWNER"
  kin         | " to her son OWNER, Bath, 1880"
  dealer      | " through Christie's, 1920, to OWNER"
  period      | " to OWNER, 1850-1870"
  wrapped     | "\nto OWNER"
  auction     | " at Christie's, London, 1900; bought by OWNER"
  house       | ", London, Christie's; bought by OWNER"
  onward      | " to Thomas Hale, by descent to OWNER"
  no_receiver | ", 1925"
}

table Owner | text: Str         | life: Str {
  hale      | "Mary Hale"       | ""
  dead_hale | "Mary Hale"       | " (d. 1850)"
  father    | "John Orr"        | " (1790-1860)"
  son       | "John Orr"        | " (b. 1890)"
  artist    | "the artist"      | ""
  museum    | "Eastwick Museum" | ""
}

data Step { joint: Joint, opening: Opening, rest: Rest, owner: Owner }

test "a whom phrase reads as the repeated name would" (first: Owner, steps: List<Step>) {
  var note = "{first.text}{first.life}", repeated = copy note, giver = first
  for step in steps.first_items(6) {
    rest = step.rest.text.replace("OWNER", "{step.owner.text}{step.owner.life}")
    note.add("{step.joint.text}{step.opening.text}{rest}")
    opening = step.opening.when_repeated.replace("GIVER", giver.text)
    repeated.add("{step.joint.when_repeated}{opening}{rest}")
    reading = reading_of(note)
    expect reading == reading_of(repeated)

    // The history can go on only from an owner whom its last clause names.
    has_owner = reading.0.last() is some(:ownership(owned)) and not owned.owner.is_supplied
    if not has_owner or not faults_in(record_of(note, museum: eastwick)).is_empty() { break }
    giver = step.owner
  }
}

test "a whom phrase may follow a comma, a semicolon, a full stop or a line break" with scenarios {
  expect_report(
    cards: """
      1,Jan Steen,1660,"Mary Hale, Bath, from whom purchased by John Orr, 1900"
      2,Jan Steen,1660,"Mary Hale, Bath; by whom sold to John Orr, 1900"
      3,Jan Steen,1660,"Mary Hale, Bath. By whom given to John Orr, 1900"
      4,Jan Steen,1660,"Mary Hale, Bath
      from whom by descent to her son"
      """,
    exit_code: 0,
    report: """
      1
        gap: nothing links the first recorded owner to the making
          provenance: "Mary Hale, Bath"

      2
        gap: nothing links the first recorded owner to the making
          provenance: "Mary Hale, Bath"

      3
        gap: nothing links the first recorded owner to the making
          provenance: "Mary Hale, Bath"

      4
        gap: nothing links the first recorded owner to the making
          provenance: "Mary Hale, Bath"

      4 cards, 16 events, 4 gaps, 0 impossible sequences, 0 unparsed phrases
      """,
  )
}

test "a whom phrase may stand for an owner who has no name" with scenarios {
  expect_report(
    cards: """
      1,Jan Steen,1660,"Private collection, Paris, from whom purchased by John Orr, 1900, by whom bequeathed to Edith Vane, 1925"
      2,Jan Steen,1660,"The artist, by whom sold to Mary Hale, 1665"
      3,Jan Steen,1660,"Mary Hale; by descent to her son, by whom sold to John Orr, 1900"
      """,
    exit_code: 0,
    report: """
      1
        gap: nothing links the first recorded owner to the making
          provenance: "Private collection, Paris"

      3
        gap: nothing links the first recorded owner to the making
          provenance: "Mary Hale"

      3 cards, 16 events, 2 gaps, 0 impossible sequences, 0 unparsed phrases
      """,
  )
}

test "a whom phrase's gift or purchase reaches the museum, but its sale doesn't" with scenarios {
  expect_report(
    cards: """
      1,Jan Steen,1660,"Mary Hale, by whom given, 1925"
      2,Jan Steen,1660,"Mary Hale, from whom purchased, 1925"
      3,Jan Steen,1660,"Mary Hale, by whom sold, 1925"
      4,Jan Steen,1660,"Mary Hale, from whom, 1925"
      """,
    exit_code: 0,
    report: """
      1
        gap: nothing links the first recorded owner to the making
          provenance: "Mary Hale"

      2
        gap: nothing links the first recorded owner to the making
          provenance: "Mary Hale"

      3
        gap: nothing links the first recorded owner to the making
          provenance: "Mary Hale"
        gap: the card doesn't say who received it
          provenance: "by whom sold, 1925"

      4
        gap: nothing links the first recorded owner to the making
          provenance: "Mary Hale"
        gap: the card doesn't say who received it
          provenance: "from whom, 1925"

      4 cards, 14 events, 6 gaps, 0 impossible sequences, 0 unparsed phrases
      """,
    options: "--museum 'Eastwick Museum'",
  )
}

test "a whom phrase's sale is joined to its buyer, and whom may mean a joined buyer"
    with scenarios {
  expect_report(
    cards: """
      1,Jan Steen,1660,"Mary Hale, by whom sold at Christie's, London, 1900; bought by John Orr"
      2,Jan Steen,1660,"Mary Hale; Christie's, 1900; bought by John Orr, by whom given to Eastwick Museum, 1925"
      """,
    exit_code: 0,
    report: """
      1
        gap: nothing links the first recorded owner to the making
          provenance: "Mary Hale"
        gap: the last recorded owner isn't the museum
          provenance: "by whom sold at Christie's, London, 1900; bought by John Orr"

      2
        gap: nothing links the first recorded owner to the making
          provenance: "Mary Hale"

      2 cards, 10 events, 3 gaps, 0 impossible sequences, 0 unparsed phrases
      """,
    options: "--museum 'Eastwick Museum'",
  )
}

test "a whom phrase can't open a note, and by whom purchased is unparsed anywhere" with scenarios {
  expect_report(
    cards: """
      1,Jan Steen,1660,"From whom purchased by John Orr, 1900"
      2,Jan Steen,1660,"John Orr, by whom purchased, 1900"
      """,
    exit_code: 1,
    report: """
      1
        unparsed: there's no previous owner for it to mean
          provenance: "From whom purchased by John Orr, 1900"
        gap: wording that wasn't parsed may hide an owner
          provenance: "From whom purchased by John Orr, 1900"

      2
        unparsed: not in the phrase list, or not a date: "whom"
          provenance: "John Orr, by whom purchased, 1900"
        gap: wording that wasn't parsed may hide an owner
          provenance: "John Orr, by whom purchased, 1900"

      2 cards, 2 events, 2 gaps, 0 impossible sequences, 2 unparsed phrases
      """,
  )
}

test "an older phrase list leaves from whom unparsed" with scenarios {
  expect_report(
    cards: """
      1,Jan Steen,1660,"Mary Hale, Bath, from whom purchased by John Orr, 1900"
      """,
    exit_code: 1,
    report: """
      1
        unparsed: not in the phrase list, or not a date: "whom"
          provenance: "Mary Hale, Bath, from whom purchased by John Orr, 1900"
        gap: wording that wasn't parsed may hide an owner
          provenance: "Mary Hale, Bath, from whom purchased by John Orr, 1900"

      1 card, 1 event, 1 gap, 0 impossible sequences, 1 unparsed phrase
      """,
    phrase_list: samples.without_kind("whom"),
  )
}
