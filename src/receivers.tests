// Receivers whom a clause leaves out, as a reader of the records sees them.
import ./directory { bounds }
import ./readings { entries_of, history_of, record_of }
import ./records { Acquisition }
import ./saleroom { Wording, note_of }
import ./samples { eastwick }

test "a purchase is told by its method and its first phrase of transfer" {
  for note in [
    "acquired from Mary Hale",
    "John Orr, acquired from Mary Hale",
    "from Mary Hale, bought by John Orr",
    "possibly BOUGHT BY John Orr",
    "purchased at Christie's",
    "bought in 1900",
    "by purchase to John Orr",
    "bought, sold in 1900 at Christie's",
    "Christie's, 1900, acquired from Mary Hale",
  ] {
    expect entries_of(note)[0].is_purchase
  }

  for note in [
    "John Orr, from 1900",
    "John Orr, from Mary Hale",
    "Christie's, 1900, from Mary Hale",
    "her sale, bought by John Orr",
    "sold by Mary Hale",
    "sold to John Orr from Mary Hale",
    "acquired by John Orr",
    "at Christie's, purchased 1952",
    "Christie's, 1900",
    "gift of Mary Hale",
    "from Mary Hale, by exchange",
    "not bought by John Orr",
  ] {
    expect not entries_of(note)[0].is_purchase
  }
}

test "a supplied museum is as sure as its clause, and leaves the written date alone" {
  note =
    each("Gift of Mary Hale, 1950-1955", "possibly by bequest, about 1930", "acquired from Ann Lee")
  [_, :acquisition(before)] = record_of(note).events else panic("nobody receives it")
  [_, :acquisition(acquired), :ownership(owned)] =
    record_of(note, museum: eastwick).events else panic("the museum receives it")
  expect acquired == Acquisition { ..before, to: owned.owner } and owned.owner.is_supplied
  expect owned.certainty == before.certainty and owned.owner.certainty == before.certainty
  expect owned.start == before.date and owned.end.as_written == bounds(Range {})
}

fn is_supplied(provenance: Str) -> Bool {
  record_of(provenance, museum: eastwick).events
    .any(event => { event is :ownership(owned) and owned.owner.is_supplied })
}

test "the museum isn't supplied to a clause that names it, or straight after its own ownership" {
  for note in [
    "purchased through Eastwick Museum",
    "bequest of EASTWICK MUSEUM",
    "possibly Eastwick Museum; purchased, 1950",
    "Eastwick Museum; lost; pawned; sold; gift of John Orr",
    "her sale; bought by Eastwick Museum. Purchased, 1950",
    "gift of Mary Hale; pawned",
    "gift of Mary Hale; lost",
    "not a gift of Mary Hale",
    "purchased at Christie's; bought in",
    "inherited from Mary Hale",
    "from Ann Lee",
    "her estate sale",
    "",
  ] {
    expect not is_supplied(note)
  }

  for note in [
    "Eastwick Museum; John Orr; given by John Orr",
    "sold by Eastwick Museum; gift of John Orr",
    "Mary Hale; lost; purchased, London, Christie's",
  ] {
    expect is_supplied(note)
  }
}

test "a note that ends with another owner has a gap that quotes him, if a museum is given" {
  last = each("John Orr", "by descent to her son", "sale; bought by John Orr, until at least 1990")
  note = "Eastwick Museum; {last}"
  findings = record_of(note, museum: eastwick).findings
  gap = findings[findings.size - 1]
  expect gap.reason == :not_museum and gap.quotes.map(quote => quote.text) == [last]
  expect findings[..findings.size - 1] == record_of(note).findings
}

test "no gap is added to a note that ends with the museum, or with a gap" {
  note = each(
    "possibly Eastwick Museum",
    "Eastwick Museum, until 1990",
    "John Orr, until 1990",
    "John Orr; lost",
    "John Orr; pawned",
    "John Orr; his sale",
    "",
  )

  expect record_of(note, museum: eastwick).findings == record_of(note).findings
}

test "the museum changes nothing but who received the last transfer" (
  steps: List<(Wording, Bool)>,
) {
  var expected = record_of(note_of(steps)).events
  events = record_of(note_of(steps), museum: eastwick).events
  if events.size > expected.size {
    some(:ownership(owned)) = events.last() else panic("an ownership is added")
    expect owned.owner.is_supplied and steps.last()?.0 is some(:purchase | :gift)
    if edit expected[expected.size - 1] is :acquisition(acquired) { acquired.to = owned.owner }
    expected.push(:ownership(owned))
  }

  expect events == expected
}

// Ways of saying whom an object came from, none of which says that anyone got it.
table Source  | text: Str {
  from        | "from"
  shouted     | "FROM"
  composed    | "thence from the collection of"
  ex          | "ex"
  abbreviated | "ex coll."
  out_of      | "out of"
  estate      | "from the estate of"
  trailing    | "formerly from the house of"
  run_on      | "therefrom"
  dashed      | "- from"
}

table Giver | text: Str {
  listed    | "Mary Hale"
  unlisted  | "Ann Lee (d. 1960)"
  placed    | "Edith Vane, Bath"
  unnamed   | "a dealer"
  kin       | "her son"
  artist    | "the artist"
  house     | "Sotheby's"
}

// The example list has few `from` phrases, so these add more.
const source_rows = """
  ex,from,
  ex coll.,from,
  out of,from,
  from the estate of,from,
  formerly from the house of,from,
  therefrom,from,
  - from,from,
  received from,from,
  taken over from,from,
  had of,from,sale
  """

test "a clause that only says whom an object came from has no receiver, and a gap follows it" (
  before: List<(Wording, Bool)>,
  source: Source,
  giver: Giver,
  after: List<(Wording, Bool)>,
) {
  (opening, closing) = each(("", ""), ("possibly ", ""), ("", ", 1900"), ("1900, ", ", lot 4"))
  clause = "{opening}{source.text} {giver.text}{closing}"
  for rest in ["", "; bought by Eastwick Museum", "; {note_of(after)}"] {
    history = history_of("{note_of(before)} {clause}{rest}", museum: eastwick, rows: source_rows)
    at = history.entries.find_where(entry => entry.quote.text == clause)
      else panic("it stands alone")
    expect history.entries[at].content is :holding(Holding { giver: some(_), owner: none, .. })
    expect history.gaps.any(gap => gap.after == at)
  }
}

fn reaches_museum(provenance: Str) -> Bool {
  history_of(provenance, museum: eastwick, rows: source_rows).gaps
    .all(gap => gap.before is not none)
}

test "saying whom an object came from doesn't change who received it" (
  source: Source,
  giver: Giver,
) {
  for (transfer, is_ours, awaits_buyer) in [
    ("purchased in 1925", true, false),
    ("by purchase", true, false),
    ("bought at Christie's", true, false),
    ("by gift", true, false),
    ("by bequest", true, false),
    ("by exchange", false, false),
    ("by descent", false, false),
    ("through Christie's", false, false),
    ("at Christie's, purchased 1925", false, true),
    ("sold at Christie's, 1900", false, true),
    ("her estate sale, 1900", false, true),
    ("sale, London, Christie's", false, true),
  ] {
    origin = "{source.text} {giver.text}"
    for clause in [transfer, "{origin}, {transfer}", "{transfer}, {origin}"] {
      expect reaches_museum(clause) == is_ours
      expect history_of("{clause}; bought by John Orr", rows: source_rows).entries.size
        == if awaits_buyer { 1 } else { 2 }
    }
  }

  auction = "Christie's, London, 12 May 1900, lot 4, {source.text} {giver.text}"
  expect not reaches_museum(auction) and reaches_museum("{auction}; bought by Eastwick Museum")
}

test "a phrase that tells of getting an object from someone reaches the museum" (giver: Giver) {
  phrase = each("acquired from", "RECEIVED\nFROM", "taken over from", "bought from", "had of")
  expect reaches_museum("{each("", "possibly ", "Christie's, 1900, ")}{phrase} {giver.text}")
}
