// A commission is ordered before the making, and comes from the maker.
import server/scenarios
import ../catalog { Card }
import ../days
import ../directory { Bounds, Directory, bounds }
import ../history { previous_owner }
import ../readings { history_of, record_in, record_of }
import ../runs { expect_report }

test "a commission may come before the making" with scenarios {
  expect_report(
    cards: """
      1,Frans Hals,1820,"commissioned by Mary Hale, 1815; by descent to her son"
      2,Frans Hals,1633-1637,"Commissioned by Thomas Hale, 1633"
      3,Frans Hals,1633,"the artist; commissioned by Thomas Hale, 1630"
      """,
    exit_code: 0,
    report: """
      3 cards, 12 events, 0 gaps, 0 impossible sequences, 0 unparsed phrases
      """,
  )
}

test "a commission can't come after the making" with scenarios {
  expect_report(
    cards: """
      1,Frans Hals,1633,"commissioned by Thomas Hale, 1640"
      """,
    exit_code: 1,
    report: """
      1
        impossible: the making (1633 at the latest) can't follow an acquisition (1640 at the earliest)
          provenance: "commissioned by Thomas Hale, 1640"
          date: "1633"

      1 card, 3 events, 0 gaps, 1 impossible sequence, 0 unparsed phrases
      """,
  )
}

test "a patron can't sell a work before it's made" with scenarios {
  expect_report(
    cards: """
      1,Frans Hals,1820,"commissioned by Mary Hale, 1815; sold to John Orr, 1817"
      """,
    exit_code: 1,
    report: """
      1
        impossible: an acquisition (1817 at the latest) can't follow the making (1820 at the earliest)
          date: "1820"
          provenance: "sold to John Orr, 1817"

      1 card, 5 events, 0 gaps, 1 impossible sequence, 0 unparsed phrases
      """,
  )
}

test "a commission doesn't come from just any owner before it" with scenarios {
  expect_report(
    cards: """
      1,Jan Steen,1660,"Mary Hale; commissioned by John Orr, 1658"
      2,Jan Steen,1660,"Jan Steen; commissioned by John Orr, 1658"
      3,Jan Steen,1660,"Mary Hale; commissioned from Mary Hale by John Orr, 1658"
      """,
    exit_code: 0,
    report: """
      1
        gap: nothing links the first recorded owner to the making
          provenance: "Mary Hale"
        gap: no transfer is recorded
          provenance: "Mary Hale"
          provenance: "commissioned by John Orr, 1658"

      3
        gap: nothing links the first recorded owner to the making
          provenance: "Mary Hale"

      3 cards, 12 events, 3 gaps, 0 impossible sequences, 0 unparsed phrases
      """,
  )
}

test "a commission has the order's date, and the patron's ownership has no written start" {
  [:making(made), :acquisition(ordered), :ownership(owned)] = record_of(
    "Commissioned by Thomas Hale, 1633",
    maker: "Frans Hals, 1633-1637",
  ).events else panic("three")
  expect made.date.range == bounds(days.years(1633, 1637))
  expect ordered.date.range == bounds(days.years(1633, 1633))
  expect owned.start.as_written == Bounds { earliest: none, latest: none }
  expect owned.start.range == Bounds { earliest: "1633-01-01", latest: none }
}

test "an order and the making narrow each other, unless they're in doubt" {
  [:making(made), :acquisition(ordered), :ownership(owned)] = record_of(
    "commissioned by Thomas Hale, about 1640",
    maker: "Frans Hals, 1633-1637",
  ).events else panic("three")
  expect made.date.range == bounds(days.years(1635, 1637)) and ordered.date.range == made.date.range
  expect made.date.earliest_required_by == ordered.id and ordered.date.latest_required_by == made.id
  expect owned.start.earliest_required_by == ordered.id and owned.start.is_approximate

  [:making(unmoved), _, :ownership(rumored)] = record_of(
    "possibly commissioned by Thomas Hale, about 1640",
    maker: "Frans Hals, 1633-1637",
  ).events else panic("three")
  expect unmoved.date.range == bounds(days.years(1633, 1637))
  expect rumored.start.earliest_required_by == unmoved.id and not rumored.start.is_approximate
}

test "an order is impossible just when it's after the making, wherever it stands" {
  before = each("", "the artist; ", "Mary Hale. ", "commissioned by Mary Hale, 1690; ")
  order = each("commissioned by John Orr", "commissioned from Jan Steen")
  year = each(1680, 1700, 1705, 1706)

  var links = Directory()
  card = Card { id: "7", date: "1700-1705", provenance: "{before}{order}, {year}" }
  findings = record_in(edit links, card).findings
  expect findings.count(finding => finding.kind is :impossible) == if year > 1705 { 1 } else { 0 }
}

test "a commission is linked only to its maker, or to the giver whom it names" {
  for (maker, note, reason) in [
    ("", "the artist; commissioned by John Orr", ""),
    ("possibly Jan Steen", "the artist; commissioned by John Orr", ""),
    ("Jan Steen", "Jan Steen; commissioned by John Orr", ""),
    ("Jan Steen and Ann Lee", "Ann Lee; commissioned by John Orr", ""),
    ("Jan Steen", "Mary Hale. Commissioned from Mary Hale by John Orr", ""),
    ("Jan Steen", "Mary Hale; commissioned by John Orr", "no_transfer"),
    ("Jan Steen", "commissioned by Mary Hale; commissioned by John Orr", "no_transfer"),
    ("attributed to Jan Steen", "Jan Steen; commissioned by John Orr", "no_transfer"),
    ("workshop of Jan Steen", "Jan Steen; commissioned by John Orr", "no_transfer"),
    ("Jan Steen", "his son Jan Steen; commissioned by John Orr", "no_transfer"),
    ("Jan Steen", "Mary Hale. Commissioned by John Orr", "sentence_break"),
    ("Jan Steen", "Mary Hale (d. 1600); commissioned by John Orr, 1650", "owner_had_died"),
    ("Jan Steen", "Mary Hale; commissioned from Jan Steen by John Orr", "other_giver"),
  ] {
    history = history_of(note, maker)
    expect (history.gaps.first_where(gap => gap.before == 1)?.reason.name else "") == reason
    expect (previous_owner(history.entries, 1) is not none) == reason.is_empty()
  }
}
