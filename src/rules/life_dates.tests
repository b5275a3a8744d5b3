// Which dates are a person's, and which are the object's.
import json
import server/scenarios
import ../catalog { Card }
import ../days
import ../directory { Directory, bounds }
import ../dividing
import ../readings { ownerships_in, record_in, record_of }
import ../runs { expect_report }
import ../samples { eastwick, sample_phrases }

// Every date of an event or a party, and what each finding says of which events.
fn dates_and_findings(maker: Str, provenance: Str) -> List<Text> {
  var links = Directory()
  card = Card { id: "7", maker, date: "1660", provenance }
  object = record_in(edit links, card)
  dates = object.events.map(event => match event {
    :making(made) => json.encode(made.date)
    :acquisition(acquired) => json.encode(acquired.date)
    :ownership(owned) => json.encode(owned.start) + json.encode(owned.end)
  })

  dates
    + links.parties().map(party => json.encode(party))
    + object.findings.map(finding => "{finding.message} {finding.events}")
}

table Person | text: Str {
  listed     | "Jan Steen"
  unlisted   | "Ann Lee"
  titled     | "Mrs. J. van Loon"
  suffixed   | "John Orr Jr."
  like_place | "Jack London"
  doubted    | "Jan Steen (?)"
  of_place   | "Jan Steen of Leiden"
  related    | "Jan Steen (workshop)"
  shortened  | "Geo. Romney"
  unknown    | "formerly Jan Steen"
}

// There may be a line break at each "|".
table Dates  | text: Str {
  period     | "|(1626-1679)"
  square     | "|[c. 1626-|1679]"
  inside     | "|(|1626-1679)"
  birth      | "|(b. 1626)"
  death      | "|(died 1679)"
  bare_death | "|d. 1679"
  doubted    | "|(?)|(1626-1679)"
  of_place   | "|of Bath|(1626-1679)"
}

fn Dates.written(self, breaks: [Bool]) -> Text {
  var text = ""
  for at, piece in @text.split('|').list()[1..] {
    text.add("{if breaks[at] { "\n" } else { " " }}{piece}")
  }

  text
}

test "a line break before a name's life dates changes no date and no gap" (
  person: Person,
  dates: Dates,
  breaks: [Bool; 2],
) {
  // Only brackets reach past a relation or a place.
  if dates is :bare_death and person is :of_place | :related { return }
  (broken, whole) = (dates.written(breaks), dates.written([false, false]))
  for maker in ["NAME", "after NAME, Delft", "Frans Hals and NAME\nDelft, 1655-1665"] {
    expect dates_and_findings(maker.replace("NAME", person.text + broken), "Mary Hale, 1640")
      == dates_and_findings(maker.replace("NAME", person.text + whole), "Mary Hale, 1640")
  }

  for note in [
    "NAME; sold to Mary Hale, 1700",
    "Mary Hale; sold to NAME, 1670\nEdith Vane",
    "Mary Hale; by bequest of NAME",
    "NAME, thence by descent",
  ] {
    expect dates_and_findings("", note.replace("NAME", person.text + broken))
      == dates_and_findings("", note.replace("NAME", person.text + whole))
  }
}

test "a line break among the places around a maker's life dates changes no date and no gap" (
  breaks: [Bool; 4],
) {
  var maker = "Jan Steen"
  for at, piece in ["(Leiden", "b. 1626", "d. 1679", "Leiden)"] {
    maker.add(if breaks[at] { "\n{piece}" } else { " {piece}" })
  }

  expect dates_and_findings(maker, "") == dates_and_findings("Jan Steen (1626-1679)", "")
}

test "brackets after a relation, or of and a place, give what they would straight after the name" {
  life = each("(1626-1679)", "(b. 1626)", "(Leiden 1626-1679 Leiden)", "[1626-1679]")
  between = each(
    ", after",
    " (workshop)",
    ", circle of",
    " and workshop",
    " of Leiden",
    ", of Leiden",
    " of Leiden, follower of",
  )

  for name in ["Jan Steen", "possibly Frans Hals or Jan Steen"] {
    expect dates_and_findings("{name}{between} {life}", "Mary Hale, 1640")
      == dates_and_findings("{name} {life}{between}", "Mary Hale, 1640")
  }
}

test "brackets after of and a place give the life dates of an owner, a giver or a dealer" {
  life = each("(1780-1850)", "(d. 1850)")
  note = each("NAME; sold to John Orr, 1900", "gift of NAME, 1900", "sold through NAME to John Orr")
  expect dates_and_findings("", note.replace("NAME", "Mary Hale of Bath {life}"))
    == dates_and_findings("", note.replace("NAME", "Mary Hale {life}, Bath"))
}

test "a period is still an ownership after a place with no of, outside brackets or after a life" {
  note = each(
    "Mary Hale, Bath (1780-1850)",
    "Mary Hale of Bath, 1780-1850",
    "Mary Hale of Bath (London, 1780-1850)",
    "Mary Hale (1760-1855) of Bath (1780-1850)",
  )

  expect ownerships_in(record_of(note, museum: eastwick))[0].start.as_written.earliest
    == "1780-01-01"
}

test "a line in brackets that isn't a name's life dates is a clause of its own" {
  maker = each("Jan Steen\n(1660)", "Jan Steen (1626-1679)\n(1660-1665)", "Leiden\n(1660-1665)")
  expect dividing.split(sample_phrases(), maker, :maker).size == 2
}

test "a maker's life isn't taken for the making" with scenarios {
  expect_report(
    cards: """
      1,Jan Steen (Leiden 1626-1679 Leiden),1663,"sold to Mary Hale, 1650"
      2,"Jan Steen (Leiden, 1626-1679)",1700,
      3,"Jan Steen (Leiden, d. 1679)",1663,
      """,
    exit_code: 1,
    report: """
      1
        impossible: an acquisition (1650 at the latest) can't follow the making (1663 at the earliest)
          date: "1663"
          provenance: "sold to Mary Hale, 1650"
        gap: nothing links the first recorded owner to the making
          provenance: "sold to Mary Hale, 1650"

      2
        impossible: the making is outside the lifetime of Jan Steen
          maker: "Jan Steen (Leiden, 1626-1679)"
          date: "1700"
        gap: no owner is recorded

      3
        gap: no owner is recorded

      3 cards, 5 events, 3 gaps, 2 impossible sequences, 0 unparsed phrases
      """,
  )
}

test "life dates may follow a line break, a relation, or of and a place" with scenarios {
  expect_report(
    cards: """
      1,"Jan Steen
      (1626-1679)",1660,"Mary Hale, 1640"
      2,"Jan Steen, after (1626-1679)",1800,"Mary Hale, 1750"
      3,Jan Steen,1660,"Mary Hale of Bath (1780-1850); sold to John Orr, 1820"
      4,Jan Steen,1660,"Mary Hale of Bath (1780-1850); sold to John Orr, 1900"
      5,Jan Steen,1660,"Mary Hale, Bath (1780-1850); sold to John Orr, 1900"
      """,
    exit_code: 1,
    report: """
      1
        impossible: the start of an ownership (1640 at the latest) can't follow the making (1660 at the earliest)
          date: "1660"
          provenance: "Mary Hale, 1640"
        gap: nothing links the first recorded owner to the making
          provenance: "Mary Hale, 1640"

      2
        impossible: the start of an ownership (1750 at the latest) can't follow the making (1800 at the earliest)
          date: "1800"
          provenance: "Mary Hale, 1750"
        gap: nothing links the first recorded owner to the making
          provenance: "Mary Hale, 1750"

      3
        gap: nothing links the first recorded owner to the making
          provenance: "Mary Hale of Bath (1780-1850)"

      4
        gap: nothing links the first recorded owner to the making
          provenance: "Mary Hale of Bath (1780-1850)"
        gap: the last recorded owner had died by then
          provenance: "Mary Hale of Bath (1780-1850)"
          provenance: "sold to John Orr, 1900"

      5
        gap: nothing links the first recorded owner to the making
          provenance: "Mary Hale, Bath (1780-1850)"
        gap: one ownership ends before the next begins
          provenance: "Mary Hale, Bath (1780-1850)"
          provenance: "sold to John Orr, 1900"

      5 cards, 16 events, 7 gaps, 2 impossible sequences, 0 unparsed phrases
      """,
  )
}

test "a maker's life and its places aren't the making's" {
  var links = Directory()
  card = Card { id: "7", maker: "Jan Steen (Leiden 1626-1679 Leiden)", date: "1663" }
  [:making(made)] = record_in(edit links, card).events else panic("one event")
  expect made.date.range == bounds(days.years(1663, 1663)) and made.places.is_empty()
  expect made.makers.map(maker => maker.quote.text) == [card.maker]
  expect links.parties()[0].born == bounds(days.years(1626, 1626))
  expect links.parties()[0].died == bounds(days.years(1679, 1679))
}
