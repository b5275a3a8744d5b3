import ./readings { entries_of }

fn gaps_in(provenance: Str) -> List<GapReason> {
  find_gaps(entries_of(provenance), begins_at_making: true).map(gap => gap.reason)
}

test "a recorded transfer leaves no gap" {
  note = each(
    "Mary Hale; by descent to her son; sold to John Orr",
    "Mary Hale, about 1820, and by descent to her son",
    "Mary Hale, until 1870; sold to John Orr, about 1872",
    "Ann Lee (1790-1860). Bought from Ann Lee by John Orr",
    "Ann Lee (1790-1860); bequeathed to John Orr, 1861",
    "The artist. Gift of the artist to Mary Hale",
  )

  expect gaps_in(note).is_empty()
}

test "each kind of gap" {
  expect gaps_in("") == [:nothing_recorded]
  expect gaps_in("Mary Hale; whereabouts unknown; sold to John Orr") == [:stated]
  expect gaps_in("Mary Hale; pawned; sold to John Orr") == [:unparsed]
  expect gaps_in("Mary Hale; sold at Christie's; sold to John Orr") == [:no_receiver]
  expect gaps_in("Mary Hale, until 1870; sold to John Orr, 1871") == [:dates_apart]
  expect gaps_in("Mary Hale; bought from Edith Vane by John Orr") == [:other_giver]
  expect gaps_in("Mary Hale; John Orr") == [:no_transfer]
  expect gaps_in("Mary Hale. Sold to John Orr") == [:sentence_break]
  expect gaps_in("Ann Lee (1790-1860); sold to John Orr, 1990") == [:owner_had_died]
  expect gaps_in("Mary Hale, 1850-70") == [:no_successor]
  expect gaps_in("Mary Hale; lost") == [:stated]
  expect gaps_in("Gift of Mary Hale") == [:no_receiver]
  expect find_gaps(entries_of("Mary Hale"), begins_at_making: false)
    == [Gap { reason: :after_making, after: none, before: 0 }]
}

test "parties that only sound alike aren't linked" {
  expect gaps_in("Private collection; bought from a private collection by John Orr")
    == [:other_giver]
  expect gaps_in("Ann Lee (1790-1860); bought from Ann Lee (1820-1890) by John Orr")
    == [:other_giver]
}

test "a listed name doesn't link two people who were never alive together" {
  expect gaps_in("John Orr (1750-1820); bought from John Orr (1850-1920) by Edith Vane")
    == [:other_giver]

  // Old cards often differ about one person's dates.
  expect gaps_in("John Orr (1750-1820); bought from John Orr (1751-1820) by Edith Vane").is_empty()
}

test "several clauses make one gap" {
  expect find_gaps(entries_of("Mary Hale; lost; pawned; sold to John Orr"), begins_at_making: true)
    == [Gap { reason: :stated, after: 0, before: 3 }]
}
