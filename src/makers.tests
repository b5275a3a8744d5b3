import ./days { Range, years }
import ./dividing
import ./parties { Life }
import ./samples { sample_phrases }

fn parsed(note: Str, field: Field = :maker) -> MakerClause {
  read_clause(note, field, dividing.split(sample_phrases(), note, field)[0])
}

fn makers_in(note: Str) -> List<Text> {
  parsed(note).makers.map(maker => {
    var shown = match maker.party {
      :named(name) => copy name.text
      :unnamed(unnamed) => "({unnamed.description})"
    }

    if maker.role is some(role) { shown.add(" as {role}") }
    shown
  })
}

test "makers, with their place and date" {
  clause = parsed("By Jan Steen (1626-1679), Paris, France, about 1660")
  expect clause.makers.size == 1 and clause.places.map(place => place.text) == ["Paris, France"]
  expect parsed("Jan Steen, Leiden and Frans Hals, Delft").places.size == 2
  expect clause.dates.map(date => date.moment()) == [years(1655, 1665)]
  expect makers_in("attributed to a workshop") == ["(a workshop)"]
  expect makers_in("Designed by Ann Lee, cast by John Orr")
    == ["Ann Lee as designer", "John Orr as founder"]
  expect parsed("Jan Steen or Frans Hals").are_alternatives
  expect not parsed("Jan Steen and Frans Hals").are_alternatives
}

fn life_named(dates: Str) -> Life {
  Life {
    born: if dates.contains("1626") { years(1626, 1626) } else { Range {} },
    died: if dates.contains("1679") { years(1679, 1679) } else { Range {} },
  }
}

test "life dates in brackets, with any places around them, say nothing about the making" {
  dates = each("1626-1679", "b. 1626", "d. 1679", "b. 1626, d. 1679")
  (lead, rest) = each(
    ("Jan Steen ", ""),
    ("Ann Lee (?) ", ", Paris, 1663"),
    ("workshop of Jan Steen ", " (Paris, 1663)"),
    ("Frans Hals, Paris and Jan Steen ", ""),
  )

  plain = parsed("{lead}{rest}")
  for before in ["", "Leiden ", "Leiden, ", "The Hague (England), ", "Leiden? "] {
    for after in ["", " Leiden", ", London, England", " in Delft"] {
      clause = parsed("{lead}({before}{dates}{after}){rest}")
      expect clause.places == plain.places and clause.dates == plain.dates
      expect clause.makers.size == plain.makers.size
      last = clause.makers[clause.makers.size - 1]
      expect (last.relation?.of else last.party).life() == life_named(dates)
    }
  }
}

test "places and dates beside a maker are the making's, unless they're his life's" {
  (note, range) = each(
    ("Jan Steen (Leiden, 1663)", years(1663, 1663)),
    ("Jan Steen (1626-1679), Leiden", Range {}),
    ("Jan Steen (1626-1679) (Leiden)", Range {}),
    ("Jan Steen (1626-1679) Leiden", Range {}),
    ("Jan Steen (Delft 1626-1679, painted in Leiden, 1663)", years(1663, 1663)),
    ("workshop of Jan Steen (Delft 1626-1679) (Leiden, 1660-1665)", years(1660, 1665)),
    ("Jan Steen, 1626-1679, Leiden", years(1626, 1679)),
    ("Jan Steen, Leiden (1660-1665)", years(1660, 1665)),
    ("unknown artist (Leiden, 1660-1665)", years(1660, 1665)),
  )

  expect parsed(note).places.map(place => place.text) == ["Leiden"]
  expect (parsed(note).dates.first()?.moment() else Range {}) == range
}

test "a workshop's master isn't the maker" {
  note = each("Workshop of Jan Steen", "Jan Steen, studio of", "Jan Steen (workshop)")
  expect makers_in(note) == ["(workshop of Jan Steen)"]
  expect parsed(note).makers[0].relation
    == Relation { kind: "workshop", of: :named(Name { text: "Jan Steen", is_listed: true }) }
  expect makers_in(each("circle of Jan Steen or Frans Hals", "Jan Steen or Frans Hals, circle of"))
    == ["(circle of Jan Steen)", "(circle of Frans Hals)"]
  expect makers_in("Jan Steen and workshop") == ["Jan Steen", "(workshop of Jan Steen)"]
}

test "a relation that trails one maker isn't handed to the next name" {
  trailing = each(" (after)", " (workshop)", ", circle of", " and workshop")
  next = each(", engraved by Frans Hals", ", Frans Hals", ", 1660 Frans Hals", ", Haarlem")
  expect parsed("Jan Steen{trailing}{next}") fails Unparsed { .. }
}

test "after a name is a copy, and after a year is a date" {
  expect makers_in("after Jan Steen, after 1700") == ["(copy of Jan Steen)"]
  expect makers_in("Engraved by Ann Lee after Jan Steen") == ["Ann Lee as engraver"]
  note = each("Ann Lee after Jan Steen", "Ann Lee (after Jan Steen)", "Ann Lee, after Jan Steen")
  expect parsed(note).makers[0].relation?.kind == "copy"
}

test "a maker clause that can be read in two ways isn't read at all" {
  note = each(
    "Steen, Jan",
    "Jan Steen or",
    "Jan Steen and or Frans Hals",
    "Jan Steen, workshop and Frans Hals",
    "Frans Hals after Jan Steen and Rembrandt, circle of",
    "or Frans Hals",
    "workshop of",
    "attributed",
    "given to Jan Steen",
    "Purportedly by Jan Steen",
    "copy after workshop of Jan Steen",
    "Jan Steen, follower of Jan Steen",
    "workshop of Jan Steen, copy after",
    "Jan Steen (Haarlem 1626-1679 Leiden)",
    "Jan Steen (b. 1626, b. 1627)",
    "Jan Steen (b. 1679, d. 1626)",
  )

  expect parsed(note) fails Unparsed { .. }
}

test "the date column holds only dates" {
  expect parsed("designed 880, cast 925", :date).dates.size == 2
  expect parsed("Georgian", :date) fails Unparsed { reason: "can't tell how \"Georgian\" fits in" }
}

test "an engraver isn't made a master, and a master isn't made the maker" {
  note = each(
    "Copy after Jan Steen, engraved by Frans Hals",
    "School of Paris, Jan Steen",
    "After a 1642 Rembrandt",
  )

  expect parsed(note) fails Unparsed { .. }
}

fn masters_in(note: Str) -> List<Text> {
  parsed(note).makers.filter_map(maker => {
    if maker.relation?.of is some(:named(master)) { copy master.text } else { none }
  })
}

test "a name is a master only if a relation leads to it, straight or by a list of names" {
  lead = each("", "Ann Lee ", "Ann Lee and ", "designed by ", "Ann Lee, cast by ")
  relation = each("workshop of", "after", "circle")
  for link in [
    "",
    "possibly",
    "Jan Steen and",
    "Jan Steen (1626-1679) or",
    "Jan Steen, Delft, and",
  ] {
    expect masters_in("{lead}{relation} {link} Frans Hals").has("Frans Hals")
  }

  for other in [
    "Paris,",
    "a 1642",
    "1640-42",
    "the 17th century",
    "engraved by",
    "Jan Steen, engraved by",
    "Jan Steen and engraved by",
    "Jan Steen, Delft, 1660, engraved in Paris by",
  ] {
    expect parsed("{lead}{relation} {other} Frans Hals") fails Unparsed { .. }
  }
}

test "a maker who has a role of his own may have a relation of his own" {
  expect makers_in("designed by the workshop of Jan Steen, cast by a follower of Frans Hals")
    == ["(workshop of Jan Steen) as designer", "(follower of Frans Hals) as founder"]
  expect makers_in(each("after 1660, Jan Steen", "after 1660 by Jan Steen")) == ["Jan Steen"]
}
