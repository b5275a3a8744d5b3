// The gaps and the impossible sequences that births and deaths show.
import server/scenarios
import ../chain
import ../history { previous_owner }
import ../readings { acquisitions_in, history_of, record_of }
import ../runs { expect_report }

test "a dead owner doesn't sell to someone who wasn't yet born" with scenarios {
  expect_report(
    cards: """
      1,,,"Mary Hale (1750-1820), Bath; sold to John Orr (1880-1950)"
      2,,,Mary Hale (1750-1820); by descent to John Orr (1880-1950)
      3,,,Mary Hale (1750-1820); sold to Thomas Hale (1820-1890)
      """,
    exit_code: 0,
    report: """
      1
        gap: nothing links the first recorded owner to the making
          provenance: "Mary Hale (1750-1820), Bath"
        gap: the last recorded owner had died by then
          provenance: "Mary Hale (1750-1820), Bath"
          provenance: "sold to John Orr (1880-1950)"

      2
        gap: nothing links the first recorded owner to the making
          provenance: "Mary Hale (1750-1820)"

      3
        gap: nothing links the first recorded owner to the making
          provenance: "Mary Hale (1750-1820)"

      3 cards, 9 events, 4 gaps, 0 impossible sequences, 0 unparsed phrases
      """,
  )
}

test "a birth or a death alone makes an event impossible" with scenarios {
  expect_report(
    cards: """
      1,,,"sold to Mary Hale (d. 1820), 1850"
      2,Jan Steen (b. 1626),1600,
      3,Jan Steen (b. 1626),1626,
      """,
    exit_code: 1,
    report: """
      1
        impossible: an acquisition is outside the lifetime of Mary Hale
          provenance: "sold to Mary Hale (d. 1820), 1850"
        gap: nothing links the first recorded owner to the making
          provenance: "sold to Mary Hale (d. 1820), 1850"

      2
        impossible: the making is outside the lifetime of Jan Steen
          maker: "Jan Steen (b. 1626)"
          date: "1600"
        gap: no owner is recorded

      3
        gap: no owner is recorded

      3 cards, 4 events, 3 gaps, 2 impossible sequences, 0 unparsed phrases
      """,
  )
}

test "an event is held against a life by its narrowed range" with scenarios {
  expect_report(
    cards: """
      1,Jan Steen,1850,Mary Hale (1750-1820)
      """,
    exit_code: 1,
    report: """
      1
        impossible: the start of an ownership is outside the lifetime of Mary Hale
          provenance: "Mary Hale (1750-1820)"
        gap: nothing links the first recorded owner to the making
          provenance: "Mary Hale (1750-1820)"

      1 card, 2 events, 1 gap, 1 impossible sequence, 0 unparsed phrases
      """,
  )
}

test "an object doesn't come from someone who died before the receiver was born" {
  object = record_of("Mary Hale (1750-1820), Bath; sold to John Orr (1880-1950)", maker: "")
  expect acquisitions_in(object).map(sale => sale.from) == [none]
}

test "an object doesn't come from someone whose own clause has it outlast her" {
  note = "Mary Hale (d. 1820), {each("until 1830", "1900")}; sold to John Orr"
  expect acquisitions_in(record_of(note, maker: "")).map(sale => sale.from) == [none]
}

// Maker notes and ownership notes, which give the last owner but one these life dates.
fn ways_to_pass_on(life: Str, transfer: Str) -> List<(Text, Text)> {
  [
    ("", "Mary Hale ({life}); {transfer}"),
    ("", "Mary Hale; from Mary Hale ({life}), {transfer}"),
    ("", "Mary Hale ({life}); lost; Mary Hale; {transfer}"),
    ("Jan Steen ({life})", "Jan Steen; {transfer}"),
    ("Jan Steen ({life}); formerly attributed to Frans Hals", "the artist; {transfer}"),
    ("workshop of Jan Steen ({life})", "Jan Steen; {transfer}"),
    ("Frans Hals after Jan Steen ({life})", "Jan Steen; {transfer}"),
    ("Jan Steen", "Jan Steen ({life}); lost; the artist; {transfer}"),
  ]
}

test "only an heir is linked to an owner who died before he was born, wherever the card says so" {
  (life, died_by) = [
    ("1750-1820", 1820),
    ("d. about 1820", 1825),
    ("died before 1820", 1820),
    ("b. 1750", 9999),
  ][each(0..4)]
  (birth, born_from) =
    [("1820-1890", 1820), ("b. 1821", 1821), ("b. about 1831", 1826), ("d. 1950", 0)][each(0..4)]
  for how in ["sold to", "given to", "to", "by descent to", "inherited by", "bequeathed to"] {
    is_heir = how is "by descent to" | "inherited by" | "bequeathed to"
    for (maker, note) in ways_to_pass_on(life, "{how} John Orr ({birth})") {
      history = history_of(note, maker)
      last = history.entries.size - 1
      is_linked = is_heir or born_from <= died_by
      expect (previous_owner(history.entries, last) is not none) == is_linked
      expect history.gaps.any(gap => gap.before == last and gap.reason is :owner_had_died)
        == not is_linked
    }
  }
}

test "only an heir is linked by a transfer after the owner's death, wherever the card gives it" {
  (life, died_by) = each(("1750-1820", 1820), ("d. about 1820", 1825), ("b. 1750", 9999))
  (date, earliest) = each(("1820", 1820), ("1821", 1821), ("about 1831", 1826), ("by 1900", 0))
  for how in ["sold to", "to", "by descent to", "inherited by", "bequeathed to"] {
    is_heir = how is "by descent to" | "inherited by" | "bequeathed to"
    for (maker, note) in ways_to_pass_on(life, "{how} John Orr, {date}") {
      entries = history_of(note, maker).entries
      expect chain.break_before(entries, entries.size - 1)
        == if is_heir or earliest <= died_by { none } else { :owner_had_died }
    }
  }
}

test "only an heir is linked by a transfer that the owner's own clause puts after her death" {
  (date, earliest) =
    each(("until 1820", 1820), ("until 1821", 1821), ("1800-1830", 1830), ("about 1831", 1826))
  for how in ["sold to", "to", "by descent to", "inherited by", "bequeathed to"] {
    is_heir = how is "by descent to" | "inherited by" | "bequeathed to"
    for (maker, owner) in [("", "Mary Hale (d. 1820)"), ("Jan Steen (1750-1820)", "the artist")] {
      entries = history_of("{owner}, {date}; {how} John Orr", maker).entries
      expect chain.break_before(entries, 1)
        == if is_heir or earliest <= 1820 { none } else { :owner_had_died }
    }
  }
}

test "an owner isn't given the life dates of someone who may be another person" {
  (maker, owners) = each(
    ("", "John Orr (1750-1820); by descent to John Orr (1800-1890)"),
    ("", "John Orr (1750-1820); by descent to John Orr (b. 1800); lost; John Orr"),
    ("attributed to Jan Steen (1626-1679)", "the artist"),
    ("workshop of Jan Steen (1626-1679)", "the artist"),
    ("designed by Jan Steen (1626-1679), cast by Ann Lee", "the artist"),
  )

  entries = history_of("{owners}; sold to Edith Vane (b. 1850)", maker).entries
  expect previous_owner(entries, entries.size - 1) is not none
}

test "a receiver's birth may be given in another clause" {
  note = "Mary Hale (d. 1820); sold to John Orr; gift of John Orr (1880-1950)"
  expect previous_owner(history_of(note).entries, 1) is none
}

test "an estate sale is linked to an owner who had died, wherever the card gives the death" {
  for rest in [", 1900", " to John Orr (b. 1880)", ", 1900; bought by John Orr (b. 1880)"] {
    for (sale, reason) in [("estate sale", ""), ("sale", "owner_had_died")] {
      for (maker, note) in ways_to_pass_on("1750-1820", "{sale}{rest}") {
        entries = history_of(note, maker).entries
        at = entries.find_where(entry => entry.quote.text.contains(sale)) else panic("it's there")
        expect (chain.break_before(entries, at)?.name else "") == reason
      }
    }
  }

  note = "posthumous sale, 1700, from the artist to John Orr"
  expect history_of(note, "Jan Steen (1626-1679)").gaps.is_empty()
}
