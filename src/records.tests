import ./samples { sample_phrases }

fn events_of(provenance: Str, maker: Str = "") -> List<Event> {
  var links = Directory()
  remodel(edit links, sample_phrases(), Card { id: "7", maker, provenance }).events
}

fn acquisitions_in(events: [Event]) -> List<Acquisition> {
  events.filter_map(event => if event is :acquisition(acquired) { acquired } else { none })
}

test "a card with no wording has no events" { expect events_of("").is_empty() }

test "a chain of owners is linked" {
  events =
    events_of("Mary Hale; by descent to her son; sold to John Orr, 1870", "a workshop, c. 1820")
  [descent, sale] = acquisitions_in(events) else panic("two transfers")
  expect events.size == 6
  expect (descent.from?.party, descent.to?.party) == ("party/2", "party/3")
  expect descent.to?.relation == RelationRecord { kind: "son", of: "party/2" }
  expect (sale.from?.party, sale.to?.party) == ("party/3", "party/4")
  expect descent.date == DateRecord {
    range: Bounds { earliest: "1815-01-01", latest: "1870-12-31" },
    as_written: Bounds { earliest: none, latest: none },
    is_approximate: true,
    earliest_required_by: "7/making",
    latest_required_by: "7/acquisition/3",
  }
}

test "after a gap, an object comes from nobody but the giver whom the card names" {
  [descent] = acquisitions_in(events_of("Mary Hale; lost; by descent to her son")) else panic("one")
  expect descent.from is none and descent.to?.relation == RelationRecord { kind: "son", of: none }
  [gift] = acquisitions_in(events_of("Mary Hale; gift of John Orr")) else panic("one")
  expect gift.from?.party == "party/2" and gift.to is none
}

test "a giver who is named again is the same party" {
  [gift] = acquisitions_in(events_of("Ann Lee (1790-1860); gift of Ann Lee")) else panic("one")
  expect gift.from?.party == "party/1"
}

test "a workshop is linked to its master, who isn't the maker" {
  [:making(made)] = events_of("", "Attributed to the workshop of Jan Steen") else panic("one event")
  expect made.makers.map(maker => (maker.party, maker.certainty))
    == [("party/1", Certainty.attributed)]
  expect made.makers[0].relation == RelationRecord { kind: "workshop", of: "party/2" }
}

test "only an heir is taken for the kin of the owner before" {
  events = events_of("Mary Hale; seized by John Orr; restituted to her heirs")
  expect acquisitions_in(events)[1].to?.relation == RelationRecord { kind: "heirs", of: none }
}
