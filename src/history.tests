import ./days { years }
import ./readings { history_of }

fn History.range(self, occasion: Occasion) -> Range { @date(occasion).range }

test "the example in SPEC.md" {
  history = history_of(
    "Mary Hale, by 1822; by descent to her son; sold to John Orr, 1870",
    maker: "attributed to a workshop, about 1820",
  )

  expect history.range(:making) == years(1815, 1822)
  expect history.date(:making).latest_from == :start(0)
  expect history.range(:start(1)) == years(1815, 1870)
  expect history.range(:end(1)) == years(1870, 1870)
  expect history.range(:end(2)) == Range { earliest: 1870_01_01 }
}

test "an ownership isn't stretched over a gap, a doubt or a line of descent" {
  next = each(
    ". Sold to John Orr, 1900",
    "; John Orr, from 1900",
    "; lost; sold to John Orr, 1900",
    "; by descent to John Orr, 1900",
  )

  expect history_of("Mary Hale, 1850" + next).range(:end(0)) == years(1850, 1900)
  expect history_of("possibly Mary Hale, 1850; sold to John Orr, 1900").range(:end(0))
    == years(1850, 1900)
  expect history_of("Mary Hale, 1850; possibly sold to John Orr, 1900").range(:end(0))
    == Range { earliest: 1850_01_01 }
}

test "an owner who had it since at least 1920 may have had it before" {
  history = history_of("Mary Hale, since at least 1920; sold to John Orr, 1965")
  expect history.range(:start(0)) == Range { latest: 1920_12_31 }
}

test "a doubtful date narrows nothing" {
  expect history_of("possibly Mary Hale, by 1818", date: "about 1820").range(:making)
    == years(1815, 1825)
  expect history_of("Mary Hale", date: "1820?").range(:start(0)) == Range {}
}

test "a transfer from a doubtful owner is as doubtful" {
  expect previous_owner(history_of("possibly Mary Hale; sold to John Orr").entries, 1)?.certainty
    == :possible
}

test "the chain goes back to the making only if the card says so" {
  note = each("commissioned by Mary Hale", "the artist", "bought from Jan Steen by Mary Hale")
  expect history_of(note).gaps.is_empty()
  expect history_of("Mary Hale").gaps.size == 1
  expect history_of(
    "Jan Steen",
    maker: each("attributed to Jan Steen", "circle of Jan Steen"),
  ).gaps.size == 1
}

test "naming the maker doesn't hide the owners who came before" {
  note = each("bought from the artist by John Orr, 1900", "sold at Christie's to Jan Steen")
  expect history_of(note, "Jan Steen (1626-1679)").gaps.map(gap => gap.reason) == [:after_making]
}

test "a transfer from the maker has a gap just when it would after a clause of his own" {
  maker = each("Jan Steen (1626-1679)", "Jan Steen (b. 1626)", "Jan Steen")
  giver = each("the artist", "Jan Steen")
  for how in ["bought from", "gift of", "from", "bequest of", "by descent from"] {
    for rest in [", 1679", ", 1680", ", by 1900", " (b. 1679)", " (b. 1680)", ""] {
      transfer = "{how} {giver} to John Orr{rest}"
      expect history_of(transfer, maker).gaps.size
        == history_of("{giver}; {transfer}", maker).gaps.size
    }
  }
}

test "a maker who had it from someone else isn't its first owner" {
  maker = each("the artist", "Jan Steen")
  for how in ["to", "sold to", "bequeathed to", "by descent to", "from Mary Hale to"] {
    expect history_of("{how} {maker}").gaps.map(gap => gap.reason) == [:after_making]
  }
}
