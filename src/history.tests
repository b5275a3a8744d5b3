import ./days { years }
import ./samples { sample_phrases }

fn history_of(provenance: Str, maker: Str = "Jan Steen", date: Str = "") -> History {
  read_history(sample_phrases(), Card { id: "1", maker, date, provenance })
}

fn History.range(self, occasion: Occasion) -> Range { @dates[@point(occasion)].range }

test "the example in SPEC.md" {
  history = history_of(
    "Mary Hale, by 1822; by descent to her son; sold to John Orr, 1870",
    maker: "attributed to a workshop, about 1820",
  )

  expect history.range(:making) == years(1815, 1822)
  expect history.dates[0].latest_from == history.point(:start(0))
  expect history.range(:start(1)) == years(1815, 1870)
  expect history.range(:end(1)) == years(1870, 1870)
  expect history.range(:end(2)) == Range { earliest: 1870_01_01 }
}

test "an ownership isn't stretched over a gap, a doubt or a line of descent" {
  next = each(
    ". Sold to John Orr, 1900",
    "; John Orr, from 1900",
    "; lost; sold to John Orr, 1900",
    "; by descent to John Orr, 1900",
  )

  expect history_of("Mary Hale, 1850" + next).range(:end(0)) == years(1850, 1900)
  expect history_of("possibly Mary Hale, 1850; sold to John Orr, 1900").range(:end(0))
    == years(1850, 1900)
  expect history_of("Mary Hale, 1850; possibly sold to John Orr, 1900").range(:end(0))
    == Range { earliest: 1850_01_01 }
}

test "a doubtful date narrows nothing" {
  expect history_of("possibly Mary Hale, by 1818", date: "about 1820").range(:making)
    == years(1815, 1825)
  expect history_of("Mary Hale", date: "1820?").range(:start(0)) == Range {}
}

test "a transfer from a doubtful owner is as doubtful" {
  expect previous_owner(history_of("possibly Mary Hale; sold to John Orr").entries, 1)?.certainty
    == :possible
}

test "the chain goes back to the making only if the card says so" {
  note = each("commissioned by Mary Hale", "the artist", "bought from Jan Steen by Mary Hale")
  expect history_of(note).gaps.is_empty()
  expect history_of("Mary Hale").gaps.size == 1
  expect history_of(
    "Jan Steen",
    maker: each("attributed to Jan Steen", "circle of Jan Steen"),
  ).gaps.size == 1
}
