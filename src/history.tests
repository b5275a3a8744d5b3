import ./chain
import ./days { years }
import ./readings { history_of }

fn History.range(self, occasion: Occasion) -> Range { @date(occasion).range }

test "the example in SPEC.md" {
  history = history_of(
    "Mary Hale, by 1822; by descent to her son; sold to John Orr, 1870",
    maker: "attributed to a workshop, about 1820",
  )

  expect history.range(:making) == years(1815, 1822)
  expect history.date(:making).latest_from == :start(0)
  expect history.range(:start(1)) == years(1815, 1870)
  expect history.range(:end(1)) == years(1870, 1870)
  expect history.range(:end(2)) == Range { earliest: 1870_01_01 }
}

test "an ownership isn't stretched over a gap, a doubt or a line of descent" {
  next = each(
    ". Sold to John Orr, 1900",
    "; John Orr, from 1900",
    "; lost; sold to John Orr, 1900",
    "; by descent to John Orr, 1900",
  )

  expect history_of("Mary Hale, 1850" + next).range(:end(0)) == years(1850, 1900)
  expect history_of("possibly Mary Hale, 1850; sold to John Orr, 1900").range(:end(0))
    == years(1850, 1900)
  expect history_of("Mary Hale, 1850; possibly sold to John Orr, 1900").range(:end(0))
    == Range { earliest: 1850_01_01 }
}

test "an owner who had it since at least 1920 may have had it before" {
  history = history_of("Mary Hale, since at least 1920; sold to John Orr, 1965")
  expect history.range(:start(0)) == Range { latest: 1920_12_31 }
}

test "a doubtful date narrows nothing" {
  expect history_of("possibly Mary Hale, by 1818", date: "about 1820").range(:making)
    == years(1815, 1825)
  expect history_of("Mary Hale", date: "1820?").range(:start(0)) == Range {}
}

test "a transfer from a doubtful owner is as doubtful" {
  expect previous_owner(history_of("possibly Mary Hale; sold to John Orr").entries, 1)?.certainty
    == :possible
}

test "the chain goes back to the making only if the card says so" {
  note = each("commissioned by Mary Hale", "the artist", "bought from Jan Steen by Mary Hale")
  expect history_of(note).gaps.is_empty()
  expect history_of("Mary Hale").gaps.size == 1
  expect history_of(
    "Jan Steen",
    maker: each("attributed to Jan Steen", "circle of Jan Steen"),
  ).gaps.size == 1
}

test "naming the maker doesn't hide the owners who came before" {
  note = each("bought from the artist by John Orr, 1900", "sold at Christie's to Jan Steen")
  expect history_of(note, "Jan Steen (1626-1679)").gaps.map(gap => gap.reason) == [:after_making]
}

test "a transfer from the maker has a gap just when it would after a clause of his own" {
  maker = each("Jan Steen (1626-1679)", "Jan Steen (b. 1626)", "Jan Steen")
  giver = each("the artist", "Jan Steen")
  for how in ["bought from", "gift of", "from", "bequest of", "by descent from"] {
    for rest in [", 1679", ", 1680", ", by 1900", " (b. 1679)", " (b. 1680)", ""] {
      transfer = "{how} {giver} to John Orr{rest}"
      expect history_of(transfer, maker).gaps.size
        == history_of("{giver}; {transfer}", maker).gaps.size
    }
  }
}

test "a maker who had it from someone else isn't its first owner" {
  maker = each("the artist", "Jan Steen")
  for how in ["to", "sold to", "bequeathed to", "by descent to", "from Mary Hale to"] {
    expect history_of("{how} {maker}").gaps.map(gap => gap.reason) == [:after_making]
  }
}

// Maker notes and ownership notes, which give the last owner but one these life dates.
fn ways_to_pass_on(life: Str, transfer: Str) -> List<(Text, Text)> {
  [
    ("", "Mary Hale ({life}); {transfer}"),
    ("", "Mary Hale; from Mary Hale ({life}), {transfer}"),
    ("", "Mary Hale ({life}); lost; Mary Hale; {transfer}"),
    ("Jan Steen ({life})", "Jan Steen; {transfer}"),
    ("Jan Steen ({life}); formerly attributed to Frans Hals", "the artist; {transfer}"),
    ("workshop of Jan Steen ({life})", "Jan Steen; {transfer}"),
    ("Frans Hals after Jan Steen ({life})", "Jan Steen; {transfer}"),
    ("Jan Steen", "Jan Steen ({life}); lost; the artist; {transfer}"),
  ]
}

test "only an heir is linked to an owner who died before he was born, wherever the card says so" {
  (life, died_by) = [
    ("1750-1820", 1820),
    ("d. about 1820", 1825),
    ("died before 1820", 1820),
    ("b. 1750", 9999),
  ][each(0..4)]
  (birth, born_from) =
    [("1820-1890", 1820), ("b. 1821", 1821), ("b. about 1831", 1826), ("d. 1950", 0)][each(0..4)]
  for how in ["sold to", "given to", "to", "by descent to", "inherited by", "bequeathed to"] {
    is_heir = how is "by descent to" | "inherited by" | "bequeathed to"
    for (maker, note) in ways_to_pass_on(life, "{how} John Orr ({birth})") {
      history = history_of(note, maker)
      last = history.entries.size - 1
      is_linked = is_heir or born_from <= died_by
      expect (previous_owner(history.entries, last) is not none) == is_linked
      expect history.gaps.any(gap => gap.before == last and gap.reason is :owner_had_died)
        == not is_linked
    }
  }
}

test "only an heir is linked by a transfer after the owner's death, wherever the card gives it" {
  (life, died_by) = each(("1750-1820", 1820), ("d. about 1820", 1825), ("b. 1750", 9999))
  (date, earliest) = each(("1820", 1820), ("1821", 1821), ("about 1831", 1826), ("by 1900", 0))
  for how in ["sold to", "to", "by descent to", "inherited by", "bequeathed to"] {
    is_heir = how is "by descent to" | "inherited by" | "bequeathed to"
    for (maker, note) in ways_to_pass_on(life, "{how} John Orr, {date}") {
      entries = history_of(note, maker).entries
      expect chain.break_before(entries, entries.size - 1)
        == if is_heir or earliest <= died_by { none } else { :owner_had_died }
    }
  }
}

test "only an heir is linked by a transfer that the owner's own clause puts after her death" {
  (date, earliest) =
    each(("until 1820", 1820), ("until 1821", 1821), ("1800-1830", 1830), ("about 1831", 1826))
  for how in ["sold to", "to", "by descent to", "inherited by", "bequeathed to"] {
    is_heir = how is "by descent to" | "inherited by" | "bequeathed to"
    for (maker, owner) in [("", "Mary Hale (d. 1820)"), ("Jan Steen (1750-1820)", "the artist")] {
      entries = history_of("{owner}, {date}; {how} John Orr", maker).entries
      expect chain.break_before(entries, 1)
        == if is_heir or earliest <= 1820 { none } else { :owner_had_died }
    }
  }
}

test "an owner isn't given the life dates of someone who may be another person" {
  (maker, owners) = each(
    ("", "John Orr (1750-1820); by descent to John Orr (1800-1890)"),
    ("", "John Orr (1750-1820); by descent to John Orr (b. 1800); lost; John Orr"),
    ("attributed to Jan Steen (1626-1679)", "the artist"),
    ("workshop of Jan Steen (1626-1679)", "the artist"),
    ("designed by Jan Steen (1626-1679), cast by Ann Lee", "the artist"),
  )

  entries = history_of("{owners}; sold to Edith Vane (b. 1850)", maker).entries
  expect previous_owner(entries, entries.size - 1) is not none
}

test "a receiver's birth may be given in another clause" {
  note = "Mary Hale (d. 1820); sold to John Orr; gift of John Orr (1880-1950)"
  expect previous_owner(history_of(note).entries, 1) is none
}

test "an estate sale is linked to an owner who had died, wherever the card gives the death" {
  for rest in [", 1900", " to John Orr (b. 1880)", ", 1900; bought by John Orr (b. 1880)"] {
    for (sale, reason) in [("estate sale", ""), ("sale", "owner_had_died")] {
      for (maker, note) in ways_to_pass_on("1750-1820", "{sale}{rest}") {
        entries = history_of(note, maker).entries
        at = entries.find_where(entry => entry.quote.text.contains(sale)) else panic("it's there")
        expect (chain.break_before(entries, at)?.name else "") == reason
      }
    }
  }

  note = "posthumous sale, 1700, from the artist to John Orr"
  expect history_of(note, "Jan Steen (1626-1679)").gaps.is_empty()
}

test "an estate sale doesn't say when the ownership before it ended" {
  expect history_of("Mary Hale, 1850; her estate sale, 1900").range(:end(0)) == years(1850, 1900)
  expect history_of("Mary Hale, 1850; her sale, 1900").range(:end(0)) == years(1900, 1900)
}

test "a buyer's words don't make an estate sale of the sale before" {
  note = "Mary Hale (d. 1899); her sale, 1900; purchased at her estate sale by John Orr"
  expect history_of(note).gaps.map(gap => gap.reason) == [:after_making, :owner_had_died]
}
