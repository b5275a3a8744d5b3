import ./days { years }
import ./dividing
import ./samples { sample_phrases }

fn parsed(note: Str) -> OwnerClause {
  read_clause(note, dividing.split(sample_phrases(), note, :provenance)[0])
}

fn holding_in(note: Str) -> Holding {
  :holding(holding) = parsed(note) else panic("it's a gap")
  holding
}

fn shown(note: Str) -> Text {
  holding = holding_in(note)
  var parts = List<Text>()
  if holding.method is some(method) { parts.push(method.name) }
  for slot in Slot.all {
    mention = holding.mention(slot) else continue
    var part = match mention.party {
      :named(name) => "{slot} {name.text}"
      :unnamed(unnamed) => "{slot} ({unnamed.description})"
    }

    if mention.kin is some(kin) { part.add(" as {kin}") }
    if mention.place is some(place) { part.add(" in {place.text}") }
    parts.push(part)
  }

  parts.join(" | ")
}

test "an ownership clause says who received the object, from whom, and how" {
  expect shown("Ann Lee, Leeds, England") == "owner Ann Lee in Leeds, England"
  expect shown("thence by descent to her son") == "descent | owner (her son) as son"
  expect shown(each("by descent to her son, Tom Lee", "Tom Lee, her son, by descent"))
    == "descent | owner Tom Lee as son"
  expect shown("Gift of Ann Lee, 1950") == "gift | giver Ann Lee"
  expect shown(each("sold by Ann Lee to Agnew", "bought by Agnew from Ann Lee"))
    == "sale | owner Agnew | giver Ann Lee"
  expect shown("his sale, Christie's, London, 12 May 1901, lot 145, to John Orr")
    == "sale | owner John Orr | dealer Christie's in London"
  expect holding_in("his sale, Paris, 1901").place?.text == "Paris"
  expect parsed(each("whereabouts unknown, 1933-45", "[...]", "Stolen, Paris, 1940")) == :gap
}

test "a date says no more than its wording" {
  ranges = [
    ("sold to John Orr, 1850", years(1850, 1850), Range {}),
    ("John Orr, 1850", Range { latest: 1850_12_31 }, Range { earliest: 1850_01_01 }),
    ("John Orr, by 1850, until 1870", Range { latest: 1850_12_31 }, years(1870, 1870)),
    ("John Orr, from 1850", years(1850, 1850), Range {}),
    ("John Orr, 1850-70", years(1850, 1850), years(1870, 1870)),
    ("bought by John Orr, after 1850, before 1860", years(1850, 1860), Range {}),
    ("sold at Christie's, 1850-51", years(1850, 1851), Range {}),
  ]

  for (note, start, end) in ranges {
    expect (holding_in(note).start.range, holding_in(note).end.range) == (start, end)
  }

  holding = holding_in("John Orr, by 1850, until about 1870")
  expect holding.end.is_approximate and not holding.start.is_approximate
}

test "at least only ever makes an ownership longer" {
  owner = each("John Orr", "sold to John Orr")
  (start, began) = each(
    ("1900", years(1900, 1900)),
    ("about 1900", years(1895, 1905)),
    ("the 1890s", years(1890, 1899)),
    ("1900/01", years(1900, 1901)),
  )

  begun_by = Range { latest: began.latest }
  for lead in ["since at least", "from at least", "by at least", "at least"] {
    expect holding_in("{owner}, {lead} {start}") == holding_in("{owner}, by {start}")
    for (end, ended) in [
      (", until 1920", years(1920, 1920)),
      (" until at least 1920", Range { earliest: 1920_01_01 }),
    ] {
      holding = holding_in("{owner}, {lead} {start}{end}")
      expect (holding.start.range, holding.end.range) == (begun_by, ended)
    }
  }
}

test "at least lengthens a period at whichever end it stands" {
  (start, began) = each(
    ("from 1900", years(1900, 1900)),
    ("from at least 1900", Range { latest: 1900_12_31 }),
    ("at least 1900", Range { latest: 1900_12_31 }),
  )

  (end, ended) =
    each(("1920", years(1920, 1920)), ("at least 1920", Range { earliest: 1920_01_01 }))
  holding = holding_in("John Orr, {start} {each("to", "-")} {end}")
  expect (holding.start.range, holding.end.range) == (began, ended)
}

test "an owner's place and period may be in brackets" {
  holding = holding_in("John Orr (London, 1850-1870)")
  expect holding.owner?.place?.text == "London" and holding.owner?.life() is none
  expect (holding.start.range, holding.end.range) == (years(1850, 1850), years(1870, 1870))
}

test "an ownership clause that can be read in two ways isn't read at all" {
  note = each(
    "Pawned, 1940",
    "Mary Hale, John Orr",
    "Mary Hale or John Orr",
    "sold to Orr, John",
    "Mary Hale, sold to John Orr",
    "Mary Hale, sold at Christie's, 1900",
    "Mary Hale, sold by her son, 1900",
    "Mary Hale, at Eastwick Museum",
    "gift of Mary Hale, sold to John Orr",
    "by descent to her son, Leeds",
    "not sold to John Orr",
    "stolen from John Orr",
    "sold to, 1900",
    "sold to John Orr, 1900, 1910",
    "sold to John Orr, after 1900, before 1890",
    "John Orr, 1850, until 1840",
    "John Orr, from at least 1920 to 1900",
    "London, 1900",
    "private collection John Orr",
    "(d. 1820) Mary Hale",
    "Jr. Mary Hale",
    "Mary Hale, lot",
  )

  expect parsed(note) fails Unparsed { .. }
}

test "saying when an ownership ended never takes back that it still went on" {
  held = each("1850", "about 1850", "the 1850s", "between 1850 and 1855")
  still_held = holding_in("John Orr, {held}").end.range.earliest else panic("it's dated")
  for end in ["1870", "about 1852", "before 1870", "after 1840", "at least 1860", "the 1800s"] {
    ended = holding_in("John Orr, until {end}").end.range
    both = Range { ..ended, earliest: max(still_held, ended.earliest else still_held) }
    for dates in ["{held}, until {end}", "until {end}, {held}"] {
      expect holding_in("John Orr, {dates}").end.range == both
    }
  }
}

test "with words of transfer, two consecutive years are what they'd be with a slash" {
  transfer = each(
    "sold to John Orr",
    "to John Orr",
    "John Orr, by descent",
    "John Orr, bought from Mary Hale",
    "commissioned by John Orr",
  )

  (first, second) = each(
    ("1850", "51"),
    ("1850", "1"),
    ("1850", "1851"),
    ("1899", "1900"),
    ("451", "450 BC"),
    ("1 BC", "AD 1"),
  )

  for lead in ["", "in ", "about ", "by ", "after "] {
    for rest in ["", ", until 1950"] {
      slashed = holding_in("{transfer}, {lead}{first}/{second}{rest}")
      for dash in ["-", " \u{2013} ", " to "] {
        expect holding_in("{transfer}, {lead}{first}{dash}{second}{rest}") == slashed
      }
    }
  }
}

test "a period that isn't two consecutive years of a transfer is an ownership" {
  (note, start, end) = each(
    ("John Orr, 1850-51", years(1850, 1850), years(1851, 1851)),
    ("sold to John Orr, 1850-52", years(1850, 1850), years(1852, 1852)),
    ("sold to John Orr, 1850s-60s", years(1850, 1859), years(1860, 1869)),
    ("sold to John Orr, from 1850 to 1851", years(1850, 1850), years(1851, 1851)),
    ("sold to John Orr, 1850 to at least 1851", years(1850, 1850), Range { earliest: 1851_01_01 }),
    (
      "sold to John Orr, May 1850-1851",
      Range { earliest: 1850_05_01, latest: 1850_05_31 },
      years(1851, 1851),
    ),
  )

  expect (holding_in(note).start.range, holding_in(note).end.range) == (start, end)
}

test "a by means what it would straight after its verb, whatever stands between them" {
  (verb, rest) = each(
    ("sold", " in 1950"),
    ("Sold", " (1950)"),
    ("sold", " at Christie's"),
    ("sold", " through Agnew, London, 12 May 1950, lot 4,"),
    ("sold", " to John Orr"),
    ("sold", " in 1950 at Christie's to John Orr"),
    ("sold", " to John Orr by 1950"),
    ("given", " to Eastwick Museum"),
    ("presented", " to Eastwick Museum, London, in 1950"),
    ("bequeathed", " to his son"),
    ("purchased", " at Christie's, 1950,"),
    ("bought", " in 1950"),
    ("bought", " from John Orr"),
    ("inherited", " from John Orr"),
    ("commissioned", " from Jan Steen"),
  )

  for party in ["Mary Hale", "Ann Lee (1890-1960)", "her heirs", "the artist", "a dealer"] {
    for by in ["by", "BY"] {
      expect shown("{verb}{rest} {by} {party}") == shown("{verb} by {party},{rest}")
    }
  }
}

test "only the nearest phrase with a method says what a by means" {
  expect shown("sold at Christie's, bought in 1950 by John Orr")
    == "sale | owner John Orr | dealer Christie's"
  expect shown("bought at Christie's, sold in 1950 by Mary Hale")
    == "sale | giver Mary Hale | dealer Christie's"
  expect shown(each("sold at Christie's, acquired by John Orr", "sale, Christie's, by John Orr"))
    == "sale | owner John Orr | dealer Christie's"
}

test "an owner who comes before the verb isn't taken for the one who received it" {
  list = sample_phrases("given,method,gift\n")
  note = "Mary Hale, {each("given", "given in 1950", "sold", "sold in 1950")} by her heirs"
  expect read_clause(note, dividing.split(list, note, :provenance)[0]) fails Unparsed { .. }
}

test "in a sale with no other dealer, an auction house is read as it would be after an at" {
  note = each(
    "sale, London, HOUSE, 1900",
    "her sale, 12 May 1900, HOUSE, London, lot 4, to John Orr",
    "sale, London, HOUSE, sold by Mary Hale",
    "purchased, HOUSE, 1952",
    "sold to John Orr, HOUSE, London, 1900",
    "sold by Mary Hale (HOUSE) to John Orr",
    "owned by John Orr, HOUSE, by purchase",
    "acquired by 1900, by purchase, HOUSE",
    "sold to Sotheby's, HOUSE",
    "bought from Sotheby's, HOUSE",
  )

  holding = holding_in(note.replace("HOUSE", "Christie's"))
  expect holding == holding_in(note.replace("HOUSE", "at Christie's"))
  expect holding.dealer?.party == :named(Name { text: "Christie's", is_listed: true })
}

test "a phrase or another dealer may make an auction house the giver or the owner" {
  expect shown("sale, London, from Christie's") == "sale | giver Christie's"
  expect shown(
    each(
      "sale, London, to Christie's",
      "owned by Christie's, by purchase",
      "by purchase, the collection of Christie's",
      "owned by 1900, Christie's, by purchase",
    )
  ) == "sale | owner Christie's"
  expect shown("sale, London, Christie's, through Agnew")
    == "sale | owner Christie's | dealer Agnew"
  expect shown("sale, London, Christie's Ltd.") == "sale | owner Christie's Ltd."
  expect parsed(
    each("sale, London, Christie's, Sotheby's", "gift of Mary Hale, Christie's")
  ) fails Unparsed { .. }
}
