// A lot that was "bought in" or "withdrawn" makes no event.
import server/scenarios
import ../catalog { Card }
import ../days
import ../directory { Directory, bounds }
import ../dividing
import ../phrases { Method }
import ../readings { acquisitions_in, entries_of, ownerships_in, record_in, record_of }
import ../runs { expect_report }
import ../samples { sample_phrases }

test "a lot that didn't sell is reported, and ends no ownership" with scenarios {
  expect_report(
    cards: """
      1,Jan Steen,1660,"Mary Hale, until 1920; her sale, Christie's, 1900, bought in; sold to John Orr, 1920"
      2,Jan Steen,1660,"Mary Hale; bought in at Christie's, 1900; by descent to her son"
      3,Jan Steen,1660,"Mary Hale; sale, Christie's, 1900 (Unsold)"
      """,
    exit_code: 1,
    report: """
      1
        unparsed: it says what didn't happen
          provenance: "her sale, Christie's, 1900, bought in"
        gap: nothing links the first recorded owner to the making
          provenance: "Mary Hale, until 1920"
        gap: wording that wasn't parsed may hide an owner
          provenance: "Mary Hale, until 1920"
          provenance: "her sale, Christie's, 1900, bought in"
          provenance: "sold to John Orr, 1920"

      2
        unparsed: it says what didn't happen
          provenance: "bought in at Christie's, 1900"
        gap: nothing links the first recorded owner to the making
          provenance: "Mary Hale"
        gap: wording that wasn't parsed may hide an owner
          provenance: "Mary Hale"
          provenance: "bought in at Christie's, 1900"
          provenance: "by descent to her son"

      3
        unparsed: it says what didn't happen
          provenance: "sale, Christie's, 1900 (Unsold)"
        gap: nothing links the first recorded owner to the making
          provenance: "Mary Hale"
        gap: wording that wasn't parsed may hide an owner
          provenance: "Mary Hale"
          provenance: "sale, Christie's, 1900 (Unsold)"

      3 cards, 10 events, 6 gaps, 0 impossible sequences, 3 unparsed phrases
      """,
  )
}

test "bought in by itself takes back a sale just before it that has no buyer" with scenarios {
  expect_report(
    cards: """
      1,Jan Steen,1660,"Mary Hale; her sale, Christie's, 1900; bought in; sold to John Orr, 1910"
      2,Jan Steen,1660,"Mary Hale; sold to John Orr, 1900; bought in"
      """,
    exit_code: 1,
    report: """
      1
        unparsed: it says what didn't happen
          provenance: "her sale, Christie's, 1900"
        unparsed: it says what didn't happen
          provenance: "bought in"
        gap: nothing links the first recorded owner to the making
          provenance: "Mary Hale"
        gap: wording that wasn't parsed may hide an owner
          provenance: "Mary Hale"
          provenance: "her sale, Christie's, 1900"
          provenance: "bought in"
          provenance: "sold to John Orr, 1910"

      2
        unparsed: it says what didn't happen
          provenance: "bought in"
        gap: nothing links the first recorded owner to the making
          provenance: "Mary Hale"
        gap: wording that wasn't parsed may hide an owner
          provenance: "sold to John Orr, 1900"
          provenance: "bought in"

      2 cards, 8 events, 4 gaps, 0 impossible sequences, 3 unparsed phrases
      """,
  )
}

test "bought in is still a purchase straight before a date or a place" with scenarios {
  expect_report(
    cards: """
      1,Jan Steen,1660,Mary Hale; bought in 1900 by John Orr
      2,Jan Steen,1660,"Mary Hale; bought in Paris by John Orr, 1900"
      3,Jan Steen,1660,"Mary Hale; bought in, Paris, 1900"
      """,
    exit_code: 1,
    report: """
      1
        gap: nothing links the first recorded owner to the making
          provenance: "Mary Hale"

      2
        gap: nothing links the first recorded owner to the making
          provenance: "Mary Hale"

      3
        unparsed: it says what didn't happen
          provenance: "bought in, Paris, 1900"
        gap: nothing links the first recorded owner to the making
          provenance: "Mary Hale"
        gap: wording that wasn't parsed may hide an owner
          provenance: "Mary Hale"
          provenance: "bought in, Paris, 1900"

      3 cards, 10 events, 4 gaps, 0 impossible sequences, 1 unparsed phrase
      """,
  )
}

test "a lot that was bought in isn't sold" {
  object =
    record_of("Mary Hale; her sale, Christie's, 1900, bought in; by descent to her son", maker: "")
  expect acquisitions_in(object).map(acquired => acquired.method) == [Method.descent]
  expect ownerships_in(object)[0].end.range.latest is none
}

test "an auction that failed makes no event and moves no date, however that's written" {
  auction = each(
    "her sale, Christie's, London, 12 May 1900, lot 4",
    "sold at Sotheby's, 1900",
    "sold in 1900 by Mary Hale",
  )

  words = each("bought in", "Bought-in", "unsold", "WITHDRAWN")
  for wording in [
    "SALE, WORDS",
    "SALE (WORDS)",
    "SALE, WORDS at 40 guineas",
    "SALE, WORDS, Paris",
    "SALE, WORDS (1900)",
    "SALE, WORDS by Mary Hale",
    "WORDS, SALE",
    "SALE; WORDS",
    "SALE. [WORDS]",
    "SALE\nWORDS",
    "SALE; and then WORDS?",
    "WORDS at Christie's, 1900",
    "WORDS on 12 May 1900",
    "WORDS in 1900",
    "WORDS in London",
  ] {
    failed = wording.replace("SALE", auction).replace("WORDS", words)
    var links = Directory()
    card = Card { id: "7", provenance: "Mary Hale, until 1920; {failed}; by descent to her son" }
    object = record_in(edit links, card)
    [:ownership(hale), :acquisition(descent), :ownership(son)] =
      object.events else panic("only the two owners have events")
    expect hale.certainty == :certain and hale.start.range.latest == "1920-12-31"
    expect hale.end.range == bounds(days.years(1920, 1920))
    expect descent.from is none and son.start.range.earliest == "1920-01-01"

    faults = object.findings.filter(finding => finding.kind is not :gap)
    expect faults.all(finding => finding.message == "it says what didn't happen")
    expect faults.size == dividing.split(sample_phrases(), failed, :provenance).size
  }
}

fn are_read(provenance: Str) -> List<Bool> {
  entries_of(provenance).map(entry => entry.content is not :unread(_))
}

test "words for an unsold lot take back only a sale with no receiver, and only if they stand alone" {
  for before in [
    "Mary Hale",
    "sold to John Orr",
    "her sale, to John Orr",
    "gift of Mary Hale",
    "lost",
  ] {
    expect are_read("{before}; bought in") == [true, false]
  }

  for after in ["bought in, 1905", "unsold at Sotheby's", "not withdrawn"] {
    expect are_read("her sale, 1900; {after}") == [true, false]
  }

  expect are_read("sale, 1890; sale, 1900; bought in; unsold") == [true, false, false, false]
  expect are_read("bought in; sale, 1900") == [false, true]
  expect are_read("sale, 1900\nbought in\nJohn Orr") == [false, false, true]
}

test "a lot that was bought in casts the doubt that one which was not sold does" {
  note = each(
    "Mary Hale; her sale, 1900, WORDS; John Orr",
    "Mary Hale. Her sale, 1900, WORDS. John Orr",
    "(Mary Hale; WORDS, 1900; John Orr)",
    "Mary Hale, by descent to her son, WORDS",
    "Mary Hale, WORDS, by descent to her son",
  )

  [unsold, not_sold] = ["bought in", "not sold"].map(words => {
    entries_of(note.replace("WORDS", words)).map(entry => (entry.content, entry.certainty))
  }) else panic("two notes")

  expect unsold == not_sold
}

test "straight before a date or a listed place, words for an unsold lot are as if not listed" {
  older = phrases.read_phrases(samples.without_kind("unsold"))
  words = each("bought in", "Bought-in", "withdrawn")
  for next in ["1900", "May 1900", "about 1900", "the late 1890s", "Paris", "The Hague"] {
    for rest in ["", " by John Orr"] {
      provenance = "Mary Hale; her sale; {words} {next}{rest}"
      expect entries_of(provenance) == entries_of(provenance, older)
    }
  }
}

test "bought in is a purchase before the and a listed place" {
  list = sample_phrases("Netherlands,place,\n")
  expect entries_of("bought in the Netherlands by John Orr", list)[0].content is :holding(_)
  expect are_read("bought in the sale") == [false]
}
