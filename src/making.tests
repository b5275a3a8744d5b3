import ./days { years }
import ./samples { sample_phrases }

fn making_of(maker: Str, date: Str = "") -> Making {
  read_making(sample_phrases(), Card { id: "1", maker, date })
}

fn certainties(maker: Str) -> List<Certainty> {
  making_of(maker).makers.map(each => each.certainty)
}

test "an attribution keeps its doubt" {
  expect certainties("Jan Steen") == [:certain]
  expect making_of("Attributed to a workshop in Delft").places[0].certainty == :attributed
  expect certainties(each("attrib. Jan Steen", "Jan Steen (attributed to)")) == [:attributed]
  expect certainties("Attributed to Jan Steen and Frans Hals") == [:attributed, :attributed]
  expect certainties("Jan Steen or Frans Hals") == [:possible, :possible]
  expect certainties("Jan Steen; formerly attributed to Frans Hals") == [:certain, :rejected]
}

test "no word of doubt leaves a maker certain, wherever it stands" {
  doubt =
    each("probably", "attrib.", "said to be", "formerly attributed to", "not", "?", "\u{ff1f}")
  pieces = [
    "painted by", "Jan Steen", "(", "Leiden", "1626-1679", ")", "and", "Frans Hals", ",", "1660",
  ]
  expect certainties(pieces.join(" ")) == [:certain, :certain]
  for at in 0..=pieces.size {
    levels = certainties("{pieces[..at].join(" ")} {doubt} {pieces[at..].join(" ")}")
    expect levels.size == 2 and levels.all(level => level.is_doubtful())
  }
}

test "a word of doubt that the list lacks doesn't leave a maker certain" {
  note = each(
    "Purportedly Jan Steen",
    "Att.\nJan Steen",
    "Jan Steen. So they say",
    "Jan Steen\nworkshop of",
  )
  expect not certainties(note).is_empty() and certainties(note).all(level => level == :unconfirmed)
  expect certainties("Att. Jan Steen").is_empty()
}

test "doubt that strays into another clause isn't lost" {
  expect certainties(each("Jan Steen; ?", "Jan Steen. Doubtful", "Jan Steen; not so"))
    == [:possible]
  expect certainties("Jan Steen; attributed, 1660") == [:attributed]
  expect certainties("Circle of Jan Steen; Frans Hals") == [:certain, :unconfirmed]
  expect certainties("Possibly Jan Steen; Frans Hals") == [:possible, :unconfirmed]
  expect certainties("Formerly attributed to Jan Steen; Frans Hals") == [:rejected, :unconfirmed]
}

test "an attribution doesn't put the date in doubt, but other doubt does" {
  making = making_of("attributed to a workshop, about 1820")
  expect making.range() == years(1815, 1825) and making.date_certainty() == :certain
  expect making_of("attributed to a workshop, probably 1820").date_certainty() == :probable
  expect making_of("Jan Steen, attributed to 1660").date_certainty() == :attributed
  expect making_of("Jan Steen", "1660?").date_certainty() == :possible
  expect making_of("Jan Steen", "attributed to 1660").date_certainty() == :attributed
}

test "two dates for the making don't narrow each other" {
  expect making_of("Jan Steen, 1660s", "1665-1675").range() == years(1660, 1675)
  expect making_of("Jan Steen, 1660s", "n.d.").range() == years(1660, 1669)
  expect making_of("Jan Steen", "not before 1660").range() == Range { earliest: 1660_01_01 }
  expect making_of("Jan Steen").range() == Range {}
}

test "each clause is quoted, whether or not it's understood" {
  making = making_of("Jan Steen; so they say", "1660")
  expect making.quotes.map(quote => quote.text) == ["Jan Steen", "1660"]
  expect making.unread.map(unread => unread.quote.text) == ["so they say"]
}

test "a maker or a date is possible at best if the next clause offers another" {
  expect certainties("Jan Steen\nor Frans Hals") == [:possible]
  expect making_of("Jan Steen", "1660; or 1670").date_certainty() == :possible
}

test "a maker isn't certain if a later clause takes the attribution back" {
  expect certainties("Jan Steen; not by Jan Steen") == [:possible, :rejected]
  expect certainties("Jan Steen. Copy after Jan Steen") == [:unconfirmed, :certain]
}

test "a rejected attribution to his workshop, or its help, doesn't put a maker in doubt" {
  expect certainties("Jan Steen; formerly attributed to the workshop of Jan Steen")
    == [:certain, :rejected]
  expect certainties("Jan Steen and workshop") == [:certain, :certain]
}

test "two one-ended dates that stand together are the two ends of the making" {
  start = each("after 1660", "from 1660", "not before 1660")
  end = each("before 1670", "until 1670", "by 1670")
  for dates in ["{start}, {end}", "{start} {end}", "{end} ({start})"] {
    expect making_of("Jan Steen", dates).range() == years(1660, 1670)
    expect making_of("Jan Steen, {dates}").range() == years(1660, 1670)
    expect making_of("", dates.replace("1670", "1650")).unread.size == 1
  }

  // These may be two stages of the work, or two opinions.
  expect making_of("", each("designed {start}, cast {end}", "{start}; {end}")).range() == Range {}
}

test "made by 1670 isn't made in 1670" {
  expect making_of("Jan Steen", "made by 1670").range() == Range { latest: 1670_12_31 }
}

test "an owner who's named in the maker note isn't a maker" {
  making = making_of("Unknown artist. {each("Owned by", "Collection of", "Acquired by")} Mary Hale")
  expect making.makers.all(maker => maker.value.party is :unnamed(_)) and making.unread.size == 1
}

// Every phrase of the starter list that can introduce an owner, with what it needs before it.
fn words_of_ownership() -> List<Text> {
  var wordings: List<Text> = ["in the collection of", "owned by", "acquired by 1900 by"]
  for row in samples.phrase_list.lines() {
    [phrase, kind, _] = row.split(',').list() else continue

    // "By" alone is also how a maker is named.
    if kind is "owner" | "to-owner" | "to" and phrase != "by" { wordings.push(phrase) }
  }

  wordings
}

test "words of ownership never make anyone a maker, wherever they stand" {
  words = each(words_of_ownership())
  list = sample_phrases()
  for lead in [
    "",
    "Jan Steen; ",
    "Jan Steen, ",
    "Jan Steen and ",
    "painted in Delft, 1660, then ",
  ] {
    for owner in [" Mary Hale", "\nMary Hale, 1950", " the workshop of Mary Hale", " a collector"] {
      making = read_making(list, Card { id: "1", maker: "{lead}{words}{owner}" })
      expect making.makers.all(maker => maker.quote.text == "Jan Steen")
      expect making.unread.any(unread => unread.quote.text.ends_with("{words}{owner}"))
    }
  }
}

test "words of ownership don't date the making, unless the list has them as a date" {
  dates = each("owned by 1900", "collection of 1900", "about collection of 1900")
  for making in [making_of("Jan Steen, {dates}"), making_of("Jan Steen", dates)] {
    expect making.dates.is_empty() and making.unread.size == 1
  }

  for making in [
    making_of("By Jan Steen, acquired by 1900"),
    making_of("By Jan Steen", "acquired by 1900"),
  ] {
    expect making.makers.map(maker => maker.certainty) == [Certainty.certain]
    expect making.range() == Range { latest: 1900_12_31 }
  }
}

test "a denial that has an unlisted word leaves the other makers unconfirmed" {
  denial = each("Not Verified", "not by J. Steen", "formerly attributed to Steen")
  expect certainties("Jan Steen; {denial}") == [:unconfirmed, :rejected]
}

test "no maker is certain beside any denial with an unlisted word, wherever that stands" {
  denial = each("not", "NOT BY", "formerly attributed to", "erroneously")
  joint = each("; ", ". ", "\n")
  for rest in [
    "Authentic",
    "J. Steen",
    "Ann Lee",
    "Frans Hals and Ann Lee",
    "Frans Hals (Haarlem)",
  ] {
    for note in [
      "Jan Steen{joint}{denial} {rest}",
      "{denial} {rest}{joint}made by Jan Steen",
      "Jan Steen and workshop; Leiden{joint}{denial} {rest}; 1660",
    ] {
      expect not certainties(note).is_empty() and not certainties(note).has(:certain)
    }
  }

  expect certainties("Jan Steen{joint}{denial} Frans Hals") == [:certain, :rejected]
}
