import ./catalog { Span }

fn person(text: Str, born: Int? = none, is_listed: Bool = false) -> Party {
  life =
    born.map(year => Life { born: days.years(year, year), died: days.years(year + 70, year + 70) })
  :named(Name { text, is_listed, life })
}

test "one name is one party, on any card" {
  var directory = Directory()
  expect directory.party("a", person("Ann Lee")) == "party/1"
  expect directory.party("b", person("Tom Lee")) == "party/2"
  expect directory.party("b", person("ANN LEE")) == "party/1"
  expect directory.parties().map(party => party.name else "") == ["Ann Lee", "Tom Lee"]
}

test "life dates tell namesakes apart, unless the name is listed" {
  var directory = Directory()
  expect directory.party("a", person("Ann Lee", 1790))
    != directory.party("a", person("Ann Lee", 1820))
  expect directory.party("a", person("Steen", none, true))
    == directory.party("b", person("Steen", 1626, true))
  expect directory.parties()[2].born == Bounds { earliest: "1626-01-01", latest: "1626-12-31" }
}

test "unnamed parties are never merged" {
  son = Party.unnamed(Unnamed {
    description: "her son",
    field: :provenance,
    span: Span { start: 0, end: 7 },
  })

  var directory = Directory()
  expect ["a", "b", "a"].map(card => directory.party(card, son))
    == ["party/1", "party/2", "party/1"]
}
