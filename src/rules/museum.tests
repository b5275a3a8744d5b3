// What --museum supplies, and the gap where a note ends with anyone else.
import json
import server/scenarios { read_file, run_command, write_file }
import ../days { Range }
import ../directory { bounds }
import ../readings { record_of }
import ../records { Acquisition }
import ../runs { command, expect_report, refused, with_tool }
import ../saleroom { Wording, note_of }
import ../samples { eastwick }

// "The Eastwick" is another spelling of the museum's name.
const list_with_nickname = samples.phrase_list + "the Eastwick,party,Eastwick Museum"

test "the museum has to be a listed party, or nothing is written" with scenarios {
  with_tool(() => {
    write_file(
      "cards.csv",
      "id,maker,date,provenance\n1,Jan Steen,1660,\"Gift of Mary Hale, 1925\"\n",
    )
    for name in ["Westwick Museum", "Eastwick", "Eastwick Museum Trust", "Christie's", "Bath", ""] {
      expect run_command("{command} --museum \"{name}\"")
        == refused("--museum: \"{name}\" isn't listed as a party in the phrase list")
    }

    expect read_file("out.json") is none
  })
}

test "the museum receives a closing gift, bequest or purchase" with scenarios {
  expect_report(
    cards: """
      1,Jan Steen,1660,"Gift of Mary Hale, 1925"
      2,Jan Steen,1660,"Mary Hale; by bequest, 1930"
      3,Jan Steen,1660,"Mary Hale; acquired from John Orr, 1925"
      4,Jan Steen,1660,"Mary Hale. Purchased at Christie's, 1952"
      5,Jan Steen,1660,"The artist; possibly purchased from the artist, 1670"
      6,Jan Steen,1660,"Eastwick Museum; sold to John Orr, 1930; gift of John Orr, 1950-1955"
      """,
    exit_code: 0,
    report: """
      1
        gap: nothing links the first recorded owner to the making
          provenance: "Gift of Mary Hale, 1925"

      2
        gap: nothing links the first recorded owner to the making
          provenance: "Mary Hale"

      3
        gap: nothing links the first recorded owner to the making
          provenance: "Mary Hale"
        gap: it came from someone other than the last recorded owner
          provenance: "Mary Hale"
          provenance: "acquired from John Orr, 1925"

      4
        gap: nothing links the first recorded owner to the making
          provenance: "Mary Hale"
        gap: the sentence ends, so the transfer may not have been direct
          provenance: "Mary Hale"
          provenance: "Purchased at Christie's, 1952"

      6
        gap: nothing links the first recorded owner to the making
          provenance: "Eastwick Museum"

      6 cards, 25 events, 7 gaps, 0 impossible sequences, 0 unparsed phrases
      """,
    options: "--museum 'Eastwick Museum'",
  )
}

test "only a supplied museum is marked, and any of its spellings links to it" with scenarios {
  with_tool(() => {
    write_file("phrases.csv", list_with_nickname)
    write_file("cards.csv", "id,maker,provenance\n1,,Gift of Mary Hale\n2,,Eastwick Museum\n")
    expect run_command("{command} --museum 'the EASTWICK'").exit_code == 0
    text = read_file("out.json") else panic("the records are written")
    written = json.parse(text)
    (supplied, named) = (written.at("objects").item(0), written.at("objects").item(1))
    owner = supplied.at("events").item(1).at("owner")
    expect owner.at("is_supplied").json() == "true" and text.count("is_supplied") == 2
    expect supplied.at("events").item(0).at("to").json() == owner.json()
    expect named.at("events").item(0).at("owner").at("party").text() == owner.at("party").text()
    expect written.at("parties").item(1).at("name").text() == "Eastwick Museum"
  })
}

test "a note that doesn't reach the museum has one gap at its end" with scenarios {
  expect_report(
    cards: """
      1,Jan Steen,1660,"The artist; sold by the artist, 1670"
      2,Jan Steen,1660,"Mary Hale; confiscated from Mary Hale, 1940"
      3,Jan Steen,1660,"Mary Hale; given to Eastwick Museum, 1925. Gift of Mary Hale"
      4,Jan Steen,1660,"Gift of Eastwick Museum, 1925"
      5,Jan Steen,1660,"Gift of Mary Hale, 1900; John Orr"
      6,Jan Steen,1660,"The artist; sold to John Orr, until 1700"
      7,Jan Steen,1660,"The artist; sold to Eastwick Museum, 1670"
      """,
    exit_code: 0,
    report: """
      1
        gap: the card doesn't say who received it
          provenance: "sold by the artist, 1670"

      2
        gap: nothing links the first recorded owner to the making
          provenance: "Mary Hale"
        gap: the card doesn't say who received it
          provenance: "confiscated from Mary Hale, 1940"

      3
        gap: nothing links the first recorded owner to the making
          provenance: "Mary Hale"
        gap: it came from someone other than the last recorded owner
          provenance: "given to Eastwick Museum, 1925"
          provenance: "Gift of Mary Hale"
        gap: the card doesn't say who received it
          provenance: "Gift of Mary Hale"

      4
        gap: nothing links the first recorded owner to the making
          provenance: "Gift of Eastwick Museum, 1925"
        gap: the card doesn't say who received it
          provenance: "Gift of Eastwick Museum, 1925"

      5
        gap: nothing links the first recorded owner to the making
          provenance: "Gift of Mary Hale, 1900"
        gap: the card doesn't say who received it
          provenance: "Gift of Mary Hale, 1900"
          provenance: "John Orr"
        gap: the last recorded owner isn't the museum
          provenance: "John Orr"

      6
        gap: the last ownership ends, and no later one is recorded
          provenance: "sold to John Orr, until 1700"

      7 cards, 24 events, 12 gaps, 0 impossible sequences, 0 unparsed phrases
      """,
    phrase_list: list_with_nickname,
    options: "--museum 'THE EASTWICK'",
  )
}

test "an object is followed through the saleroom and into the museum" with scenarios {
  expect_report(
    cards: """
      1,Jan Steen,1660,"The artist; sold to Mary Hale (d. 1699), 1670; her estate sale, London, Christie's, 1700; bought by John Orr. Bequest of John Orr, 1725"
      2,Jan Steen,1660,"Mary Hale; Christie's, 1900; bought by John Orr"
      3,Jan Steen,1660,"Mary Hale; her sale, Christie's, 1952; purchased by the Eastwick"
      4,Jan Steen,1660,"Mary Hale; her sale, Christie's, 1952; purchased, 1952"
      """,
    exit_code: 0,
    report: """
      2
        gap: nothing links the first recorded owner to the making
          provenance: "Mary Hale"
        gap: the last recorded owner isn't the museum
          provenance: "Christie's, 1900; bought by John Orr"

      3
        gap: nothing links the first recorded owner to the making
          provenance: "Mary Hale"

      4
        gap: nothing links the first recorded owner to the making
          provenance: "Mary Hale"
        gap: the card doesn't say who received it
          provenance: "her sale, Christie's, 1952"
          provenance: "purchased, 1952"

      4 cards, 21 events, 5 gaps, 0 impossible sequences, 0 unparsed phrases
      """,
    phrase_list: list_with_nickname,
    options: "--museum 'Eastwick Museum'",
  )
}

test "a supplied museum is as sure as its clause, and leaves the written date alone" {
  note =
    each("Gift of Mary Hale, 1950-1955", "possibly by bequest, about 1930", "acquired from Ann Lee")
  [_, :acquisition(before)] = record_of(note).events else panic("nobody receives it")
  [_, :acquisition(acquired), :ownership(owned)] =
    record_of(note, museum: eastwick).events else panic("the museum receives it")
  expect acquired == Acquisition { ..before, to: owned.owner } and owned.owner.is_supplied
  expect owned.certainty == before.certainty and owned.owner.certainty == before.certainty
  expect owned.start == before.date and owned.end.as_written == bounds(Range {})
}

fn is_supplied(provenance: Str) -> Bool {
  record_of(provenance, museum: eastwick).events
    .any(event => { event is :ownership(owned) and owned.owner.is_supplied })
}

test "the museum isn't supplied to a clause that names it, or straight after its own ownership" {
  for note in [
    "purchased through Eastwick Museum",
    "bequest of EASTWICK MUSEUM",
    "possibly Eastwick Museum; purchased, 1950",
    "Eastwick Museum; lost; pawned; sold; gift of John Orr",
    "her sale; bought by Eastwick Museum. Purchased, 1950",
    "gift of Mary Hale; pawned",
    "gift of Mary Hale; lost",
    "not a gift of Mary Hale",
    "purchased at Christie's; bought in",
    "inherited from Mary Hale",
    "from Ann Lee",
    "her estate sale",
    "",
  ] {
    expect not is_supplied(note)
  }

  for note in [
    "Eastwick Museum; John Orr; given by John Orr",
    "sold by Eastwick Museum; gift of John Orr",
    "Mary Hale; lost; purchased, London, Christie's",
  ] {
    expect is_supplied(note)
  }
}

test "a note that ends with another owner has a gap that quotes him, if a museum is given" {
  last = each("John Orr", "by descent to her son", "sale; bought by John Orr, until at least 1990")
  note = "Eastwick Museum; {last}"
  findings = record_of(note, museum: eastwick).findings
  gap = findings[findings.size - 1]
  expect gap.reason == :not_museum and gap.quotes.map(quote => quote.text) == [last]
  expect findings[..findings.size - 1] == record_of(note).findings
}

test "no gap is added to a note that ends with the museum, or with a gap" {
  note = each(
    "possibly Eastwick Museum",
    "Eastwick Museum, until 1990",
    "John Orr, until 1990",
    "John Orr; lost",
    "John Orr; pawned",
    "John Orr; his sale",
    "",
  )

  expect record_of(note, museum: eastwick).findings == record_of(note).findings
}

test "the museum changes nothing but who received the last transfer" (
  steps: List<(Wording, Bool)>,
) {
  var expected = record_of(note_of(steps)).events
  events = record_of(note_of(steps), museum: eastwick).events
  if events.size > expected.size {
    some(:ownership(owned)) = events.last() else panic("an ownership is added")
    expect owned.owner.is_supplied and steps.last()?.0 is some(:purchase | :gift)
    if edit expected[expected.size - 1] is :acquisition(acquired) { acquired.to = owned.owner }
    expected.push(:ownership(owned))
  }

  expect events == expected
}
