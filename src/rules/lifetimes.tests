// The gaps and the impossible sequences that births and deaths show.
import server/scenarios
import ../readings { acquisitions_in, record_of }
import ../runs { expect_report }

test "a dead owner doesn't sell to someone who wasn't yet born" with scenarios {
  expect_report(
    cards: """
      1,,,"Mary Hale (1750-1820), Bath; sold to John Orr (1880-1950)"
      2,,,Mary Hale (1750-1820); by descent to John Orr (1880-1950)
      3,,,Mary Hale (1750-1820); sold to Thomas Hale (1820-1890)
      """,
    exit_code: 0,
    report: """
      1
        gap: nothing links the first recorded owner to the making
          provenance: "Mary Hale (1750-1820), Bath"
        gap: the last recorded owner had died by then
          provenance: "Mary Hale (1750-1820), Bath"
          provenance: "sold to John Orr (1880-1950)"

      2
        gap: nothing links the first recorded owner to the making
          provenance: "Mary Hale (1750-1820)"

      3
        gap: nothing links the first recorded owner to the making
          provenance: "Mary Hale (1750-1820)"

      3 cards, 9 events, 4 gaps, 0 impossible sequences, 0 unparsed phrases
      """,
  )
}

test "a birth or a death alone makes an event impossible" with scenarios {
  expect_report(
    cards: """
      1,,,"sold to Mary Hale (d. 1820), 1850"
      2,Jan Steen (b. 1626),1600,
      3,Jan Steen (b. 1626),1626,
      """,
    exit_code: 1,
    report: """
      1
        impossible: an acquisition is outside the lifetime of Mary Hale
          provenance: "sold to Mary Hale (d. 1820), 1850"
        gap: nothing links the first recorded owner to the making
          provenance: "sold to Mary Hale (d. 1820), 1850"

      2
        impossible: the making is outside the lifetime of Jan Steen
          maker: "Jan Steen (b. 1626)"
          date: "1600"
        gap: no owner is recorded

      3
        gap: no owner is recorded

      3 cards, 4 events, 3 gaps, 2 impossible sequences, 0 unparsed phrases
      """,
  )
}

test "an event is held against a life by its narrowed range" with scenarios {
  expect_report(
    cards: """
      1,Jan Steen,1850,Mary Hale (1750-1820)
      """,
    exit_code: 1,
    report: """
      1
        impossible: the start of an ownership is outside the lifetime of Mary Hale
          provenance: "Mary Hale (1750-1820)"
        gap: nothing links the first recorded owner to the making
          provenance: "Mary Hale (1750-1820)"

      1 card, 2 events, 1 gap, 1 impossible sequence, 0 unparsed phrases
      """,
  )
}

test "an object doesn't come from someone who died before the receiver was born" {
  object = record_of("Mary Hale (1750-1820), Bath; sold to John Orr (1880-1950)", maker: "")
  expect acquisitions_in(object).map(sale => sale.from) == [none]
}

test "an object doesn't come from someone whose own clause has it outlast her" {
  note = "Mary Hale (d. 1820), {each("until 1830", "1900")}; sold to John Orr"
  expect acquisitions_in(record_of(note, maker: "")).map(sale => sale.from) == [none]
}
