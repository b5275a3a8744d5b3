// "Thence by descent" and "then sold", as a reader of the records sees them.
import server/scenarios
import ../catalog { Card }
import ../directory { Directory }
import ../phrases
import ../readings { acquisitions_in, faults_in, ownerships_in, reading_of, record_of }
import ../records
import ../runs { expect_report }
import ../samples { eastwick }

test "an object goes from the owner before thence by descent, and not to her" {
  object = record_of(
    "John Orr; Mary Hale, by 1850, thence by descent; sold to Edith Vane, 1990",
    museum: eastwick,
  )
  [descent, sale] = acquisitions_in(object) else panic("two transfers")
  expect descent.to is none and sale.from is none
  expect descent.from?.party == ownerships_in(object)[1].owner.party
}

// Each of these is a whole clause with one owner.
table Owner   | text: Str {
  listed      | "Mary Hale"
  unlisted    | "Ann Lee (1790-1860), Leeds"
  unnamed     | "private collection, Paris"
  artist      | "the artist"
  dated       | "Mary Hale, Bath, by 1850"
  buyer       | "sold to Mary Hale, 1850"
  heir        | "by descent to her son"
  with_giver  | "Mary Hale, inherited from Edith Vane"
  with_dealer | "Mary Hale, by purchase through Agnew"
  with_whom   | "by whom given to Mary Hale"
  at_auction  | "Christie's, 1850, to Mary Hale"
  after_sale  | "his sale, 1850, Mary Hale"
}

table Joint | text: Str {
  comma     | ", "
  space     | " "
}

table Lead  | text: Str {
  thence    | "thence"
  then      | "THEN"
  also      | "and thence"
  set_off   | "then,"
  dated     | "thence in 1900"
  bare_year | "then 1900,"
}

table Onward  | text: Str {
  descent     | "by descent"
  inheritance | "by inheritance"
  bequest     | "by bequest"
  purchase    | "purchased"
  sale        | "sold"
  auction     | "sold at Christie's"
  estate_sale | "her estate sale"
  to_heir     | "by descent to her son"
  to_buyer    | "sold to Thomas Hale"
  by_buyer    | "bought by Thomas Hale"
  by_heirs    | "sold in 1900 by her heirs"
  from_other  | "gift of Thomas Hale"
}

data Step { owner: Owner, joint: Joint, lead: Lead, onward: Onward }

test "a then phrase between an owner and a method reads as it would after a semicolon" (
  steps: List<Step>,
) {
  var note = "John Orr", divided = "John Orr"
  for step in steps.first_items(4) {
    onward = "{step.lead.text} {step.onward.text}"
    note.add("; {step.owner.text}{step.joint.text}{onward}")
    divided.add("; {step.owner.text}; {onward}")
  }

  expect reading_of(note) == reading_of(divided)
}

test "an owner never receives the transfer that a then phrase puts after her" {
  owner = each(Owner.all).text
  for wording in [
    ", thence METHOD",
    " probably thence METHOD",
    " (?) thence, possibly, METHOD",
    " (thence METHOD)",
    " [and then METHOD, 1900]",
    " (London, thence METHOD)",
    ", 1890 and then 1900 METHOD",
    ", thence\nMETHOD",
  ] {
    for method in ["by descent", "by inheritance", "by gift", "purchased"] {
      object = record_of("John Orr; {owner}{wording.replace("METHOD", method)}", museum: eastwick)
      onward = acquisitions_in(object)
        .filter(acquired => { acquired.quote.end > "John Orr; {owner}".size + 5 })

      expect onward.all(acquired => acquired.to is none or acquired.to?.is_supplied == true)
      expect onward.size == 1 or not faults_in(object).is_empty()
    }
  }
}

test "a then phrase is a filler unless it leads from an owner to a method" {
  older = phrases.read_phrases(samples.phrase_list.replace(",then,\n", ",filler,\n"))
  note = each(
    "Mary Hale, London, then Paris",
    "Mary Hale, then Paris, by descent",
    "Mary Hale, by descent, then London",
    "Mary Hale, thence to her son by descent",
    "Mary Hale; thence by descent",
    "Mary Hale, 1850 and then 1870",
    "from Mary Hale, thence by descent",
    "her sale, Christie's, then bought by John Orr",
    "her sale, London, Christie's, then bought by John Orr",
    "Christie's, 1900, then sold to John Orr",
    "bought in then 1900",
  )

  card = Card { id: "7", maker: note, date: "then 1660", provenance: note }
  var links = Directory()
  expect records.remodel(edit links, samples.sample_phrases(), card)
    == records.remodel(edit links, older, card)
}

test "doubt on either side of a then phrase covers both, as it does at a comma" {
  note = each("possibly Mary Hale thence by descent", "Mary Hale, thence by descent?")
  expect ownerships_in(record_of(note, museum: eastwick))[0].certainty == :possible
  expect acquisitions_in(record_of(note, museum: eastwick))[0].certainty == :possible
}

test "thence by descent passes the object on from the owner before it" with scenarios {
  expect_report(
    cards: """
      1,Jan Steen,1660,"John Orr; Mary Hale, by 1850, thence by descent; sold to Edith Vane, 1990"
      2,Jan Steen,1660,"John Orr; sold to Mary Hale, 1850, and thence by descent"
      3,Jan Steen,1660,John Orr; Mary Hale thence probably by descent
      4,Jan Steen,1660,"Mary Hale, Bath, then sold, 1900; bought by John Orr"
      """,
    exit_code: 0,
    report: """
      1
        gap: nothing links the first recorded owner to the making
          provenance: "John Orr"
        gap: no transfer is recorded
          provenance: "John Orr"
          provenance: "Mary Hale, by 1850"
        gap: the card doesn't say who received it
          provenance: "thence by descent"
          provenance: "sold to Edith Vane, 1990"

      2
        gap: nothing links the first recorded owner to the making
          provenance: "John Orr"
        gap: the card doesn't say who received it
          provenance: "and thence by descent"

      3
        gap: nothing links the first recorded owner to the making
          provenance: "John Orr"
        gap: no transfer is recorded
          provenance: "John Orr"
          provenance: "Mary Hale"
        gap: the card doesn't say who received it
          provenance: "thence probably by descent"

      4
        gap: nothing links the first recorded owner to the making
          provenance: "Mary Hale, Bath"

      4 cards, 19 events, 9 gaps, 0 impossible sequences, 0 unparsed phrases
      """,
  )
}

test "thence by bequest reaches the museum, and a then with no method is a filler" with scenarios {
  expect_report(
    cards: """
      1,Jan Steen,1660,"John Orr; Mary Hale, thence by bequest, 1925"
      2,Jan Steen,1660,"John Orr; Mary Hale, by descent"
      3,Jan Steen,1660,"Mary Hale, London, then Paris"
      4,Jan Steen,1660,"Mary Hale, thence by descent to her son"
      """,
    exit_code: 0,
    report: """
      1
        gap: nothing links the first recorded owner to the making
          provenance: "John Orr"
        gap: no transfer is recorded
          provenance: "John Orr"
          provenance: "Mary Hale"

      2
        gap: nothing links the first recorded owner to the making
          provenance: "John Orr"
        gap: the last recorded owner isn't the museum
          provenance: "Mary Hale, by descent"

      3
        gap: nothing links the first recorded owner to the making
          provenance: "Mary Hale, London, then Paris"
        gap: the last recorded owner isn't the museum
          provenance: "Mary Hale, London, then Paris"

      4
        gap: nothing links the first recorded owner to the making
          provenance: "Mary Hale"
        gap: the last recorded owner isn't the museum
          provenance: "thence by descent to her son"

      4 cards, 15 events, 8 gaps, 0 impossible sequences, 0 unparsed phrases
      """,
    options: "--museum 'Eastwick Museum'",
  )
}

test "then opens a clause after a giver, in brackets or with a date, as and sold does"
    with scenarios {
  expect_report(
    cards: """
      1,Jan Steen,1660,"Mary Hale, inherited from Edith Vane, thence by descent to John Orr"
      2,Jan Steen,1660,Mary Hale (thence by descent)
      3,Jan Steen,1660,"Mary Hale, then in 1900 sold to John Orr"
      4,Jan Steen,1660,"Mary Hale, and sold to John Orr"
      """,
    exit_code: 0,
    report: """
      1
        gap: nothing links the first recorded owner to the making
          provenance: "Mary Hale, inherited from Edith Vane"

      2
        gap: nothing links the first recorded owner to the making
          provenance: "Mary Hale"
        gap: the card doesn't say who received it
          provenance: "(thence by descent)"

      3
        gap: nothing links the first recorded owner to the making
          provenance: "Mary Hale"

      4
        gap: nothing links the first recorded owner to the making
          provenance: "Mary Hale"

      4 cards, 16 events, 5 gaps, 0 impossible sequences, 0 unparsed phrases
      """,
  )
}
