// Receivers whom a clause leaves out, as a reader of the records sees them.
import ./certainty { Certainty }
import ./chain { Gap, find_gaps }
import ./directory { bounds }
import ./readings { entries_of, history_of, record_of }
import ./records { Acquisition }
import ./samples { eastwick }

fn is_joined(provenance: Str, maker: Str = "Jan Steen") -> Bool {
  history_of(provenance, maker).entries.size < entries_of(provenance).size
}

test "a purchase is told by its method and its first phrase of transfer" {
  for note in [
    "acquired from Mary Hale",
    "John Orr, acquired from Mary Hale",
    "from Mary Hale, bought by John Orr",
    "possibly BOUGHT BY John Orr",
    "purchased at Christie's",
    "bought in 1900",
    "by purchase to John Orr",
    "bought, sold in 1900 at Christie's",
    "Christie's, 1900, acquired from Mary Hale",
  ] {
    expect entries_of(note)[0].is_purchase
  }

  for note in [
    "John Orr, from 1900",
    "John Orr, from Mary Hale",
    "Christie's, 1900, from Mary Hale",
    "her sale, bought by John Orr",
    "sold by Mary Hale",
    "sold to John Orr from Mary Hale",
    "acquired by John Orr",
    "at Christie's, purchased 1952",
    "Christie's, 1900",
    "gift of Mary Hale",
    "from Mary Hale, by exchange",
    "not bought by John Orr",
  ] {
    expect not entries_of(note)[0].is_purchase
  }
}

test "a sale and its buyer make one acquisition, and every event keeps its id" {
  both = "her sale, Christie's, 12 May 1900; bought by Ann Lee, Bath, 1900-1920"
  [_, :ownership(hale), :acquisition(sale), :ownership(lee), :acquisition(gift), _] =
    record_of("Mary Hale; {both}; given to John Orr").events else panic("six events")
  expect (sale.from?.party, sale.to, gift.from?.party)
    == (hale.owner.party, lee.owner, lee.owner.party)
  expect sale.method == :sale and sale.through is not none and lee.owner.place is not none
  expect sale.date.as_written == bounds(Range { earliest: 1900_05_12, latest: 1900_05_12 })
  expect lee.start == sale.date and lee.end.as_written == bounds(days.years(1920, 1920))
  expect sale.quote.text == both and lee.quote == sale.quote
  expect [sale.id, lee.id, gift.id] == ["7/acquisition/2", "7/ownership/3", "7/acquisition/4"]
}

test "a joined sale is as sure as the less sure of its clauses, and neither may be in doubt" {
  for (note, level) in [
    ("sale, Christie's; bought by John Orr", Certainty.certain),
    ("sale, Hotel Drouot; bought by John Orr", :unconfirmed),
    ("sale, Christie's; bought by Ann Lee", :unconfirmed),
  ] {
    [_, :acquisition(sale), :ownership(owned)] = record_of(note).events else panic("three events")
    expect sale.certainty == level and owned.certainty == level
  }

  expect not is_joined(
    each(
      "probably her sale; bought by John Orr",
      "her sale; bought by John Orr?",
      "her sale; bought by John Orr; or Edith Vane",
    )
  )
}

test "a joined buyer starts with no date, on the sale's own, or in a plain year that contains it" {
  for (sale, start, joins) in [
    ("", "", true),
    ("", "1900", false),
    ("1900", "n.d.", true),
    ("1900", "until 1920", true),
    ("1900", "from 1900", true),
    ("1900", "1900-about 1920", true),
    ("1900", "1899", false),
    ("1900", "May 1900", false),
    ("1900", "about 1900", false),
    ("1900", "after 1900", false),
    ("1900", "1900-01", false),
    ("1900-01", "1900/01", true),
    ("1900-01", "1900", false),
    ("about 1900", "c. 1900", true),
    ("about 1900", "1900", false),
    ("by 1900", "1900", false),
    ("12 May 1900", "1900-05-12", true),
    ("12 May 1900", "1900", true),
    ("12 May 1900", "May 1900", false),
    ("12 May 1900", "the 1900s", false),
    ("12 May 1900", "late 1900", false),
    ("early 1900", "late 1900", false),
    ("late 1900", "late 1900", true),
    ("late 1900", "1900", true),
    ("May 44 BC", "44 BC", true),
  ] {
    expect is_joined("her sale, {sale}; bought by John Orr, {start}") == joins
  }
}

test "a joined purchase gives its buyer, and no giver, dealer or place of sale" {
  sale = each("her sale", "sold by Mary Hale", "Christie's, London")
  for purchase in ["bought by a dealer", "John Orr, by purchase", "purchased by John Orr, Bath"] {
    expect is_joined("{sale}; {purchase}")
    expect not is_joined("{sale}{each(". ", "\n", "; lost; ")}{purchase}")
  }

  for purchase in [
    "purchased",
    "bought from Mary Hale by John Orr",
    "bought at Christie's by John Orr",
    "bought by John Orr, Christie's",
    "bought in Paris by John Orr",
  ] {
    expect not is_joined("{sale}; {purchase}")
  }
}

test "a joined buyer isn't the seller, though he may be a namesake or an owner from long before" {
  expect not is_joined(
    each(
      "sold by John Orr; bought by John Orr",
      "Mary Hale; her sale; bought by Mary Hale",
      "the artist; his sale; bought by Jan Steen",
      "sold by Jan Steen; bought by the artist",
    )
  )

  expect is_joined(
    each(
      "John Orr; his sale; bought by his son John Orr",
      "John Orr; sold to Mary Hale; her sale; bought by John Orr",
      "John Orr; lost; sale; bought by John Orr",
    )
  )

  // The seller may himself have been joined to a sale.
  twice = record_of("the artist; his sale; bought by John Orr; his sale; bought by John Orr")
  expect twice.findings.map(gap => gap.events) == [["7/acquisition/4", "7/acquisition/5"]]
}

test "every life date that the card gives for the buyer allows the sale's date" {
  (life, allows) =
    each(("b. 1900", true), ("b. 1901", false), ("d. 1900", true), ("d. 1899", false))
  sale = "sale, 1900; bought by"
  expect is_joined("{sale} John Orr ({life})") == allows
  expect is_joined("{sale} John Orr; bequest of John Orr ({life})") == allows
  expect is_joined("{sale} the artist", "Jan Steen ({life})") == allows
  expect is_joined("{sale} Jan Steen", "workshop of Jan Steen ({life})") == allows
  expect is_joined("{sale} John Orr; given to his son John Orr ({life})")

  other = if life.starts_with("b.") { "d. 1980" } else { "b. 1820" }
  expect is_joined("{sale} John Orr ({other}); bequest of John Orr ({life})") == allows
}

test "a supplied museum is as sure as its clause, and leaves the written date alone" {
  note =
    each("Gift of Mary Hale, 1950-1955", "possibly by bequest, about 1930", "acquired from Ann Lee")
  [_, :acquisition(before)] = record_of(note).events else panic("nobody receives it")
  [_, :acquisition(acquired), :ownership(owned)] =
    record_of(note, museum: eastwick).events else panic("the museum receives it")
  expect acquired == Acquisition { ..before, to: owned.owner } and owned.owner.is_supplied
  expect owned.certainty == before.certainty and owned.owner.certainty == before.certainty
  expect owned.start == before.date and owned.end.as_written == bounds(Range {})
}

fn is_supplied(provenance: Str) -> Bool {
  record_of(provenance, museum: eastwick).events
    .any(event => { event is :ownership(owned) and owned.owner.is_supplied })
}

test "the museum isn't supplied to a clause that names it, or straight after its own ownership" {
  for note in [
    "purchased through Eastwick Museum",
    "bequest of EASTWICK MUSEUM",
    "possibly Eastwick Museum; purchased, 1950",
    "Eastwick Museum; lost; pawned; sold; gift of John Orr",
    "her sale; bought by Eastwick Museum. Purchased, 1950",
    "gift of Mary Hale; pawned",
    "gift of Mary Hale; lost",
    "not a gift of Mary Hale",
    "purchased at Christie's; bought in",
    "inherited from Mary Hale",
    "from Ann Lee",
    "her estate sale",
    "",
  ] {
    expect not is_supplied(note)
  }

  for note in [
    "Eastwick Museum; John Orr; given by John Orr",
    "sold by Eastwick Museum; gift of John Orr",
    "Mary Hale; lost; purchased, London, Christie's",
  ] {
    expect is_supplied(note)
  }
}

test "a note that ends with another owner has a gap that quotes him, if a museum is given" {
  last = each("John Orr", "by descent to her son", "sale; bought by John Orr, until at least 1990")
  note = "Eastwick Museum; {last}"
  findings = record_of(note, museum: eastwick).findings
  gap = findings[findings.size - 1]
  expect gap.reason == :not_museum and gap.quotes.map(quote => quote.text) == [last]
  expect findings[..findings.size - 1] == record_of(note).findings
}

test "no gap is added to a note that ends with the museum, or with a gap" {
  note = each(
    "possibly Eastwick Museum",
    "Eastwick Museum, until 1990",
    "John Orr, until 1990",
    "John Orr; lost",
    "John Orr; pawned",
    "John Orr; his sale",
    "",
  )

  expect record_of(note, museum: eastwick).findings == record_of(note).findings
}

table Wording | text: Str {
  owner       | "Mary Hale"
  dead_owner  | "Mary Hale (d. 1899), until 1899"
  artist      | "the artist"
  museum      | "given to Eastwick Museum"
  sale        | "her sale"
  dated_sale  | "sale, London, Christie's, 12 May 1900"
  artists     | "sold by the artist"
  estate_sale | "her estate sale, 1900"
  buyer       | "bought by John Orr"
  dated_buyer | "bought by John Orr (b. 1880), 1900, until 1920"
  buyback     | "bought by Mary Hale"
  rumor       | "possibly bought by John Orr"
  purchase    | "purchased, 1952"
  gift        | "gift of John Orr"
  lost        | "lost"
  unsold      | "bought in"
}

fn note_of(steps: [(Wording, Bool)]) -> Text {
  steps
    .map(((wording, ends_sentence)) => wording.text + if ends_sentence { "." } else { ";" })
    .join(" ")
}

// Where in the note the clause after each gap begins, or -1 for the gap at the end.
fn places_of(gaps: [Gap], entries: [Entry]) -> List<Int> {
  gaps.map(gap => if gap.before is some(at) { Int(entries[at].quote.start) } else { -1 })
}

test "joining loses only the gaps inside a joined quote" (steps: List<(Wording, Bool)>) {
  note = "lost; {note_of(steps)}"
  apart = entries_of(note)
  history = history_of(note, maker: "")
  kept = places_of(history.gaps, history.entries)
  for place in places_of(find_gaps(apart, begins_at_making: false), apart) {
    expect kept.has(place)
      != history.entries.any(entry => entry.quote.start < place < entry.quote.end)
  }
}

test "the museum changes nothing but who received the last transfer" (
  steps: List<(Wording, Bool)>,
) {
  var expected = record_of(note_of(steps)).events
  events = record_of(note_of(steps), museum: eastwick).events
  if events.size > expected.size {
    some(:ownership(owned)) = events.last() else panic("an ownership is added")
    expect owned.owner.is_supplied and steps.last()?.0 is some(:purchase | :gift)
    if edit expected[expected.size - 1] is :acquisition(acquired) { acquired.to = owned.owner }
    expected.push(:ownership(owned))
  }

  expect events == expected
}

// Ways of saying whom an object came from, none of which says that anyone got it.
table Source  | text: Str {
  from        | "from"
  shouted     | "FROM"
  composed    | "thence from the collection of"
  ex          | "ex"
  abbreviated | "ex coll."
  out_of      | "out of"
  estate      | "from the estate of"
  trailing    | "formerly from the house of"
  run_on      | "therefrom"
  dashed      | "- from"
}

table Giver | text: Str {
  listed    | "Mary Hale"
  unlisted  | "Ann Lee (d. 1960)"
  placed    | "Edith Vane, Bath"
  unnamed   | "a dealer"
  kin       | "her son"
  artist    | "the artist"
  house     | "Sotheby's"
}

// The example list has few `from` phrases, so these add more.
const source_rows = """
  ex,from,
  ex coll.,from,
  out of,from,
  from the estate of,from,
  formerly from the house of,from,
  therefrom,from,
  - from,from,
  received from,from,
  taken over from,from,
  had of,from,sale
  """

test "a clause that only says whom an object came from has no receiver, and a gap follows it" (
  before: List<(Wording, Bool)>,
  source: Source,
  giver: Giver,
  after: List<(Wording, Bool)>,
) {
  (opening, closing) = each(("", ""), ("possibly ", ""), ("", ", 1900"), ("1900, ", ", lot 4"))
  clause = "{opening}{source.text} {giver.text}{closing}"
  for rest in ["", "; bought by Eastwick Museum", "; {note_of(after)}"] {
    history = history_of("{note_of(before)} {clause}{rest}", museum: eastwick, rows: source_rows)
    at = history.entries.find_where(entry => entry.quote.text == clause)
      else panic("it stands alone")
    expect history.entries[at].content is :holding(Holding { giver: some(_), owner: none, .. })
    expect history.gaps.any(gap => gap.after == at)
  }
}

fn reaches_museum(provenance: Str) -> Bool {
  history_of(provenance, museum: eastwick, rows: source_rows).gaps
    .all(gap => gap.before is not none)
}

test "saying whom an object came from doesn't change who received it" (
  source: Source,
  giver: Giver,
) {
  for (transfer, is_ours, awaits_buyer) in [
    ("purchased in 1925", true, false),
    ("by purchase", true, false),
    ("bought at Christie's", true, false),
    ("by gift", true, false),
    ("by bequest", true, false),
    ("by exchange", false, false),
    ("by descent", false, false),
    ("through Christie's", false, false),
    ("at Christie's, purchased 1925", false, true),
    ("sold at Christie's, 1900", false, true),
    ("her estate sale, 1900", false, true),
    ("sale, London, Christie's", false, true),
  ] {
    origin = "{source.text} {giver.text}"
    for clause in [transfer, "{origin}, {transfer}", "{transfer}, {origin}"] {
      expect reaches_museum(clause) == is_ours
      expect history_of("{clause}; bought by John Orr", rows: source_rows).entries.size
        == if awaits_buyer { 1 } else { 2 }
    }
  }

  auction = "Christie's, London, 12 May 1900, lot 4, {source.text} {giver.text}"
  expect not reaches_museum(auction) and reaches_museum("{auction}; bought by Eastwick Museum")
}

test "a phrase that tells of getting an object from someone reaches the museum" (giver: Giver) {
  phrase = each("acquired from", "RECEIVED\nFROM", "taken over from", "bought from", "had of")
  expect reaches_museum("{each("", "possibly ", "Christie's, 1900, ")}{phrase} {giver.text}")
}
