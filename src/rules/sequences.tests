// The gaps and the impossible sequences that the dates of events show.
import server/scenarios
import ../runs { expect_report }

test "a sale is impossible only if it's before every day that a vague making allows"
    with scenarios {
  expect_report(
    cards: """
      1,Jan Steen,about 1820,"sold to John Orr, 1815"
      2,Jan Steen,about 1820,"sold to John Orr, 1814"
      3,Jan Steen,late 17th century,"sold to John Orr, 12 May 1659"
      4,Jan Steen,450 BC,"sold to John Orr, 500 BC"
      """,
    exit_code: 1,
    report: """
      1
        gap: nothing links the first recorded owner to the making
          provenance: "sold to John Orr, 1815"

      2
        impossible: an acquisition (1814 at the latest) can't follow the making (1815 at the earliest)
          date: "about 1820"
          provenance: "sold to John Orr, 1814"
        gap: nothing links the first recorded owner to the making
          provenance: "sold to John Orr, 1814"

      3
        impossible: an acquisition (1659-05-12 at the latest) can't follow the making (1660 at the earliest)
          date: "late 17th century"
          provenance: "sold to John Orr, 12 May 1659"
        gap: nothing links the first recorded owner to the making
          provenance: "sold to John Orr, 12 May 1659"

      4
        impossible: an acquisition (500 BC at the latest) can't follow the making (450 BC at the earliest)
          date: "450 BC"
          provenance: "sold to John Orr, 500 BC"
        gap: nothing links the first recorded owner to the making
          provenance: "sold to John Orr, 500 BC"

      4 cards, 12 events, 4 gaps, 3 impossible sequences, 0 unparsed phrases
      """,
  )
}

test "dates of making that disagree are impossible, as are lives in the wrong order"
    with scenarios {
  expect_report(
    cards: """
      1,"Jan Steen, 1660",1670,
      2,Jan Steen,,Mary Hale (1900-1950); bequeathed to John Orr (1750-1820)
      """,
    exit_code: 1,
    report: """
      1
        impossible: the maker note and the date column give different dates for the making
          maker: "Jan Steen, 1660"
          date: "1670"
        gap: no owner is recorded

      2
        impossible: an acquisition is outside the lifetime of John Orr, who died before Mary Hale was born
          provenance: "Mary Hale (1900-1950)"
          provenance: "bequeathed to John Orr (1750-1820)"
        gap: nothing links the first recorded owner to the making
          provenance: "Mary Hale (1900-1950)"

      2 cards, 5 events, 2 gaps, 2 impossible sequences, 0 unparsed phrases
      """,
  )
}

test "a bronze can be ordered before it's cast, but not sold" with scenarios {
  expect_report(
    cards: """
      1,Jan Steen,"designed 1880, cast 1925","sold to John Orr, 1900"
      2,Jan Steen,"designed 1880, cast 1925","commissioned by John Orr, 1920; sold to Edith Vane, 1925"
      """,
    exit_code: 1,
    report: """
      1
        impossible: an acquisition (1900 at the latest) can't follow the making (1925 at the earliest)
          date: "designed 1880, cast 1925"
          provenance: "sold to John Orr, 1900"
        gap: nothing links the first recorded owner to the making
          provenance: "sold to John Orr, 1900"

      2 cards, 8 events, 1 gap, 1 impossible sequence, 0 unparsed phrases
      """,
  )
}

test "a sale in 1850-51 isn't an ownership that ends in 1851" with scenarios {
  expect_report(
    cards: """
      1,,,"Mary Hale; sold to John Orr, 1850-51; sold to Edith Vane, 1900"
      2,,,"Mary Hale, until 1851; sold to John Orr, 1850-1851"
      3,,,"Mary Hale; sold to John Orr, 1850-52; sold to Edith Vane, 1900"
      """,
    exit_code: 0,
    report: """
      1
        gap: nothing links the first recorded owner to the making
          provenance: "Mary Hale"

      2
        gap: nothing links the first recorded owner to the making
          provenance: "Mary Hale, until 1851"

      3
        gap: nothing links the first recorded owner to the making
          provenance: "Mary Hale"
        gap: one ownership ends before the next begins
          provenance: "sold to John Orr, 1850-52"
          provenance: "sold to Edith Vane, 1900"

      3 cards, 13 events, 4 gaps, 0 impossible sequences, 0 unparsed phrases
      """,
  )
}
