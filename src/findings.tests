import ./samples { sample_phrases }

fn findings_of(kind: Kind, provenance: Str, maker: Str = "", date: Str = "") -> List<Finding> {
  card = Card { id: "7", maker, date, provenance }
  findings_for(card, history.read_history(sample_phrases(), card)).filter(each => each.kind == kind)
}

fn impossibilities(provenance: Str, maker: Str = "", date: Str = "") -> List<Text> {
  findings_of(:impossible, provenance, maker, date).map(finding => finding.message)
}

test "a gap quotes both of its sides, and what lies between" {
  [_, gap] = findings_of(:gap, "Mary Hale; lost; sold to John Orr") else panic("two gaps")
  expect gap.events == ["7/ownership/1", "7/acquisition/3"]
  expect gap.quotes.map(quote => quote.text) == ["Mary Hale", "lost", "sold to John Orr"]
}

test "impossible sequences" {
  expect impossibilities("sold to John Orr, 12 May 1790", date: "about 1820")
    == ["an acquisition (1790-05-12 at the latest) can't follow the making (1815 at the earliest)"]
  expect impossibilities("Mary Hale, 1900. John Orr, 1850") == [
    "the start of an ownership (1850 at the latest) can't follow "
      + "the end of an ownership (1900 at the earliest)",
  ]
  expect impossibilities("John Orr, by 500 BC", date: "AD 14") == [
    "the start of an ownership (500 BC at the latest) can't follow the making (14 at the earliest)",
  ]
  expect impossibilities("sold to Ann Lee (1790-1860), 1870")
    == ["an acquisition is outside the lifetime of Ann Lee"]
  expect impossibilities("", "Jan Steen (1626-1679)", "1600")
    == ["the making is outside the lifetime of Jan Steen"]
  expect impossibilities("", "Jan Steen, 1660", "1670")
    == ["the maker note and the date column give different dates for the making"]
}

test "sequences that are only unusual" {
  expect impossibilities("sold to John Orr, 1816; sold to Mary Hale, 1816", date: "about 1820")
    .is_empty()
  expect impossibilities(
    "",
    "{each("after", "formerly attributed to")} Jan Steen (1626-1679)",
    "1800",
  ).is_empty()
}

test "unparsed wording is reported from every column" {
  found = findings_of(:unparsed, "Mary Hale; pawned", "so they say", "Georgian")
  expect found.map(finding => (finding.quotes[0].field, finding.quotes[0].text))
    == [(Field.maker, "so they say"), (:date, "Georgian"), (:provenance, "pawned")]
}
