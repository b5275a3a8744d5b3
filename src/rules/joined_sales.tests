// "Her sale, 1900; bought by John Orr" is one sale.
import server/scenarios
import ../certainty { Certainty }
import ../chain { Gap, find_gaps }
import ../days { Range }
import ../directory { bounds }
import ../provenance { Entry }
import ../readings { entries_of, history_of, record_of }
import ../runs { expect_report }
import ../saleroom { Wording, note_of }

test "a sale and its buyer count as one clause" with scenarios {
  expect_report(
    cards: """
      1,Jan Steen,1660,"Mary Hale; her sale, Christie's, London, 12 May 1900, lot 4; bought by John Orr; given to Eastwick Museum, 1931"
      2,Jan Steen,1660,"(sale, Christie's, 12 May 1900); purchased by John Orr, Bath, 1900, until 1920"
      3,Jan Steen,1660,Mary Hale (1750-1820); her sale; bought by John Orr (1880-1950)
      4,Jan Steen,1660,"Gift of Mary Hale, 1925"
      """,
    exit_code: 0,
    report: """
      1
        gap: nothing links the first recorded owner to the making
          provenance: "Mary Hale"

      2
        gap: nothing links the first recorded owner to the making
          provenance: "(sale, Christie's, 12 May 1900); purchased by John Orr, Bath, 1900, until 1920"
        gap: the last ownership ends, and no later one is recorded
          provenance: "(sale, Christie's, 12 May 1900); purchased by John Orr, Bath, 1900, until 1920"

      3
        gap: nothing links the first recorded owner to the making
          provenance: "Mary Hale (1750-1820)"
        gap: the last recorded owner had died by then
          provenance: "Mary Hale (1750-1820)"
          provenance: "her sale; bought by John Orr (1880-1950)"

      4
        gap: nothing links the first recorded owner to the making
          provenance: "Gift of Mary Hale, 1925"
        gap: the card doesn't say who received it
          provenance: "Gift of Mary Hale, 1925"

      4 cards, 15 events, 7 gaps, 0 impossible sequences, 0 unparsed phrases
      """,
  )
}

test "a sale and a buyer that miss any condition for joining have a gap between them"
    with scenarios {
  expect_report(
    cards: """
      1,Jan Steen,1660,"Mary Hale; her sale, 1900; bought by John Orr, 1901"
      2,Jan Steen,1660,"Mary Hale; her sale, 1900; bought by John Orr, by 1900"
      3,Jan Steen,1660,"Mary Hale; her sale, 1900; possibly bought by John Orr"
      4,Jan Steen,1660,"Mary Hale; her sale, 1900. Bought by John Orr"
      5,Jan Steen,1660,"Mary Hale; her sale, 1900; sold to John Orr"
      6,Jan Steen,1660,"Mary Hale; purchased at Christie's, 1900; bought by John Orr"
      7,Jan Steen,1660,"Mary Hale; her sale, 1900; bought by Mary Hale"
      8,Jan Steen,1660,"Mary Hale; her sale, 1900; bought by John Orr (1910-1980)"
      """,
    exit_code: 0,
    report: """
      1
        gap: nothing links the first recorded owner to the making
          provenance: "Mary Hale"
        gap: the card doesn't say who received it
          provenance: "her sale, 1900"
          provenance: "bought by John Orr, 1901"

      2
        gap: nothing links the first recorded owner to the making
          provenance: "Mary Hale"
        gap: the card doesn't say who received it
          provenance: "her sale, 1900"
          provenance: "bought by John Orr, by 1900"

      3
        gap: nothing links the first recorded owner to the making
          provenance: "Mary Hale"
        gap: the card doesn't say who received it
          provenance: "her sale, 1900"
          provenance: "possibly bought by John Orr"

      4
        gap: nothing links the first recorded owner to the making
          provenance: "Mary Hale"
        gap: the card doesn't say who received it
          provenance: "her sale, 1900"
          provenance: "Bought by John Orr"

      5
        gap: nothing links the first recorded owner to the making
          provenance: "Mary Hale"
        gap: the card doesn't say who received it
          provenance: "her sale, 1900"
          provenance: "sold to John Orr"

      6
        gap: nothing links the first recorded owner to the making
          provenance: "Mary Hale"
        gap: the card doesn't say who received it
          provenance: "purchased at Christie's, 1900"
          provenance: "bought by John Orr"

      7
        gap: nothing links the first recorded owner to the making
          provenance: "Mary Hale"
        gap: the card doesn't say who received it
          provenance: "her sale, 1900"
          provenance: "bought by Mary Hale"

      8
        gap: nothing links the first recorded owner to the making
          provenance: "Mary Hale"
        gap: the card doesn't say who received it
          provenance: "her sale, 1900"
          provenance: "bought by John Orr (1910-1980)"

      8 cards, 40 events, 16 gaps, 0 impossible sequences, 0 unparsed phrases
      """,
  )
}

test "a sale from a named seller is joined to its buyer" with scenarios {
  expect_report(
    cards: """
      1,Jan Steen,1660,"Christie's, 1900, from Mary Hale; bought by John Orr"
      2,Jan Steen,1660,"From Mary Hale, sold at Christie's, 1900; bought by John Orr"
      3,Jan Steen,1660,"Christie's, 1900, from Mary Hale; bought by Mary Hale"
      4,Jan Steen,1660,"From Mary Hale, 1900; bought by John Orr"
      5,Jan Steen,1660,"From Mary Hale, by purchase, 1900; bought by John Orr"
      """,
    exit_code: 0,
    report: """
      1
        gap: nothing links the first recorded owner to the making
          provenance: "Christie's, 1900, from Mary Hale; bought by John Orr"

      2
        gap: nothing links the first recorded owner to the making
          provenance: "From Mary Hale, sold at Christie's, 1900; bought by John Orr"

      3
        gap: nothing links the first recorded owner to the making
          provenance: "Christie's, 1900, from Mary Hale"
        gap: the card doesn't say who received it
          provenance: "Christie's, 1900, from Mary Hale"
          provenance: "bought by Mary Hale"

      4
        gap: nothing links the first recorded owner to the making
          provenance: "From Mary Hale, 1900"
        gap: the card doesn't say who received it
          provenance: "From Mary Hale, 1900"
          provenance: "bought by John Orr"

      5
        gap: nothing links the first recorded owner to the making
          provenance: "From Mary Hale, by purchase, 1900"
        gap: the card doesn't say who received it
          provenance: "From Mary Hale, by purchase, 1900"
          provenance: "bought by John Orr"

      5 cards, 18 events, 8 gaps, 0 impossible sequences, 0 unparsed phrases
      """,
  )
}

test "a sale from a named seller is joined to its buyer when a museum is given too" with scenarios {
  expect_report(
    cards: """
      1,Jan Steen,1660,"Christie's, 1900, from Mary Hale; bought by John Orr"
      2,Jan Steen,1660,"Christie's, 1900, from Mary Hale; bought by Eastwick Museum"
      """,
    exit_code: 0,
    report: """
      1
        gap: nothing links the first recorded owner to the making
          provenance: "Christie's, 1900, from Mary Hale; bought by John Orr"
        gap: the last recorded owner isn't the museum
          provenance: "Christie's, 1900, from Mary Hale; bought by John Orr"

      2
        gap: nothing links the first recorded owner to the making
          provenance: "Christie's, 1900, from Mary Hale; bought by Eastwick Museum"

      2 cards, 6 events, 3 gaps, 0 impossible sequences, 0 unparsed phrases
      """,
    options: "--museum 'Eastwick Museum'",
  )
}

fn is_joined(provenance: Str, maker: Str = "Jan Steen") -> Bool {
  history_of(provenance, maker).entries.size < entries_of(provenance).size
}

test "a sale and its buyer make one acquisition, and every event keeps its id" {
  both = "her sale, Christie's, 12 May 1900; bought by Ann Lee, Bath, 1900-1920"
  [_, :ownership(hale), :acquisition(sale), :ownership(lee), :acquisition(gift), _] =
    record_of("Mary Hale; {both}; given to John Orr").events else panic("six events")
  expect (sale.from?.party, sale.to, gift.from?.party)
    == (hale.owner.party, lee.owner, lee.owner.party)
  expect sale.method == :sale and sale.through is not none and lee.owner.place is not none
  expect sale.date.as_written == bounds(Range { earliest: 1900_05_12, latest: 1900_05_12 })
  expect lee.start == sale.date and lee.end.as_written == bounds(days.years(1920, 1920))
  expect sale.quote.text == both and lee.quote == sale.quote
  expect [sale.id, lee.id, gift.id] == ["7/acquisition/2", "7/ownership/3", "7/acquisition/4"]
}

test "a joined sale is as sure as the less sure of its clauses, and neither may be in doubt" {
  for (note, level) in [
    ("sale, Christie's; bought by John Orr", Certainty.certain),
    ("sale, Hotel Drouot; bought by John Orr", :unconfirmed),
    ("sale, Christie's; bought by Ann Lee", :unconfirmed),
  ] {
    [_, :acquisition(sale), :ownership(owned)] = record_of(note).events else panic("three events")
    expect sale.certainty == level and owned.certainty == level
  }

  expect not is_joined(
    each(
      "probably her sale; bought by John Orr",
      "her sale; bought by John Orr?",
      "her sale; bought by John Orr; or Edith Vane",
    )
  )
}

test "a joined buyer starts with no date, on the sale's own, or in a plain year that contains it" {
  for (sale, start, joins) in [
    ("", "", true),
    ("", "1900", false),
    ("1900", "n.d.", true),
    ("1900", "until 1920", true),
    ("1900", "from 1900", true),
    ("1900", "1900-about 1920", true),
    ("1900", "1899", false),
    ("1900", "May 1900", false),
    ("1900", "about 1900", false),
    ("1900", "after 1900", false),
    ("1900", "1900-01", false),
    ("1900-01", "1900/01", true),
    ("1900-01", "1900", false),
    ("about 1900", "c. 1900", true),
    ("about 1900", "1900", false),
    ("by 1900", "1900", false),
    ("12 May 1900", "1900-05-12", true),
    ("12 May 1900", "1900", true),
    ("12 May 1900", "May 1900", false),
    ("12 May 1900", "the 1900s", false),
    ("12 May 1900", "late 1900", false),
    ("early 1900", "late 1900", false),
    ("late 1900", "late 1900", true),
    ("late 1900", "1900", true),
    ("May 44 BC", "44 BC", true),
  ] {
    expect is_joined("her sale, {sale}; bought by John Orr, {start}") == joins
  }
}

test "a joined purchase gives its buyer, and no giver, dealer or place of sale" {
  sale = each("her sale", "sold by Mary Hale", "Christie's, London")
  for purchase in ["bought by a dealer", "John Orr, by purchase", "purchased by John Orr, Bath"] {
    expect is_joined("{sale}; {purchase}")
    expect not is_joined("{sale}{each(". ", "\n", "; lost; ")}{purchase}")
  }

  for purchase in [
    "purchased",
    "bought from Mary Hale by John Orr",
    "bought at Christie's by John Orr",
    "bought by John Orr, Christie's",
    "bought in Paris by John Orr",
  ] {
    expect not is_joined("{sale}; {purchase}")
  }
}

test "a joined buyer isn't the seller, though he may be a namesake or an owner from long before" {
  expect not is_joined(
    each(
      "sold by John Orr; bought by John Orr",
      "Mary Hale; her sale; bought by Mary Hale",
      "the artist; his sale; bought by Jan Steen",
      "sold by Jan Steen; bought by the artist",
    )
  )

  expect is_joined(
    each(
      "John Orr; his sale; bought by his son John Orr",
      "John Orr; sold to Mary Hale; her sale; bought by John Orr",
      "John Orr; lost; sale; bought by John Orr",
    )
  )

  // The seller may himself have been joined to a sale.
  twice = record_of("the artist; his sale; bought by John Orr; his sale; bought by John Orr")
  expect twice.findings.map(gap => gap.events) == [["7/acquisition/4", "7/acquisition/5"]]
}

test "every life date that the card gives for the buyer allows the sale's date" {
  (life, allows) =
    each(("b. 1900", true), ("b. 1901", false), ("d. 1900", true), ("d. 1899", false))
  sale = "sale, 1900; bought by"
  expect is_joined("{sale} John Orr ({life})") == allows
  expect is_joined("{sale} John Orr; bequest of John Orr ({life})") == allows
  expect is_joined("{sale} the artist", "Jan Steen ({life})") == allows
  expect is_joined("{sale} Jan Steen", "workshop of Jan Steen ({life})") == allows
  expect is_joined("{sale} John Orr; given to his son John Orr ({life})")

  other = if life.starts_with("b.") { "d. 1980" } else { "b. 1820" }
  expect is_joined("{sale} John Orr ({other}); bequest of John Orr ({life})") == allows
}

// Where in the note the clause after each gap begins, or -1 for the gap at the end.
fn places_of(gaps: [Gap], entries: [Entry]) -> List<Int> {
  gaps.map(gap => if gap.before is some(at) { Int(entries[at].quote.start) } else { -1 })
}

test "joining loses only the gaps inside a joined quote" (steps: List<(Wording, Bool)>) {
  note = "lost; {note_of(steps)}"
  apart = entries_of(note)
  history = history_of(note, maker: "")
  kept = places_of(history.gaps, history.entries)
  for place in places_of(find_gaps(apart, begins_at_making: false), apart) {
    expect kept.has(place)
      != history.entries.any(entry => entry.quote.start < place < entry.quote.end)
  }
}
