// Reads one card with the example phrase list, for the tests of other modules.
import ./catalog { Card, Span }
import ./certainty { Certainty }
import ./directory { Directory }
import ./history { History, read_history }
import ./making { Making }
import ./parties { Name }
import ./phrases { Phrases }
import ./provenance { Content, Entry, read_entries }
import ./records { Acquisition, Event, ObjectRecord, Ownership, Part }
import ./samples { eastwick, sample_phrases }

// Remodels a card, and adds its parties and places to `links`. `rows` are added to the example
// list.
pub fn record_in(
  edit links: Directory,
  card: Card,
  museum: Name? = none,
  rows: Str = "",
) -> ObjectRecord {
  records.remodel(edit links, sample_phrases(rows), card, museum)
}

// The record of a catalog's only card.
pub fn record_of(
  provenance: Str,
  maker: Str = "Jan Steen",
  date: Str = "",
  museum: Name? = none,
  rows: Str = "",
) -> ObjectRecord {
  var links = Directory()
  record_in(edit links, Card { id: "7", maker, date, provenance }, museum, rows)
}

pub fn history_of(
  provenance: Str,
  maker: Str = "Jan Steen",
  date: Str = "",
  museum: Name? = none,
  rows: Str = "",
) -> History {
  read_history(sample_phrases(rows), Card { id: "7", maker, date, provenance }, museum)
}

// The ownership note as it's read, before any sale is joined to its buyer.
pub fn entries_of(provenance: Str, list: Phrases = sample_phrases()) -> List<Entry> {
  read_entries(list, Card { id: "7", provenance }, Making {})
}

// What each clause says, or none if it's unparsed, since the reason may quote its words.
pub fn clause_readings(provenance: Str) -> List<(Content?, Certainty)> {
  entries_of(provenance).map(entry => {
    (if entry.content is :unread(_) { none } else { entry.content }, entry.certainty)
  })
}

pub fn acquisitions_in(object: ObjectRecord) -> List<Acquisition> {
  object.events.filter_map(event => if event is :acquisition(acquired) { acquired } else { none })
}

pub fn ownerships_in(object: ObjectRecord) -> List<Ownership> {
  object.events.filter_map(event => if event is :ownership(owned) { owned } else { none })
}

// The quote and the message of each finding that isn't a gap.
pub fn faults_in(object: ObjectRecord) -> List<(Text, Text)> {
  object.findings
    .filter(finding => finding.kind is not :gap)
    .map(finding => (finding.quotes[0].text, finding.message))
}

const no_quote = Card { id: "7" }.quote(:provenance, Span { start: 0, end: 0 })

// Each mention of "the artist" is a party of its own, so parties are compared only where they're
// named.
fn unquoted(part: Part, links: Directory) -> Part {
  name = links.parties().first_where(party => party.id == part.party)?.name
  Part { ..part, party: name else "", relation: none, quote: no_quote }
}

// The events with no quotes, and the findings with just the events that they name.
pub fn reading_of(provenance: Str) -> (List<Event>, List<(Text, List<Text>)>) {
  var links = Directory()
  card = Card { id: "7", maker: "Jan Steen", provenance }
  object = record_in(edit links, card, eastwick)
  events = object.events.map(event => match event {
    :making(_) => event
    :acquisition(acquired) => Event.acquisition(Acquisition {
      ..acquired,
      from: acquired.from.map(part => unquoted(part, links)),
      to: acquired.to.map(part => unquoted(part, links)),
      through: acquired.through.map(part => unquoted(part, links)),
      quote: no_quote,
    })
    :ownership(owned) =>
      Event.ownership(Ownership { ..owned, owner: unquoted(owned.owner, links), quote: no_quote })
  })

  (events, object.findings.map(finding => (finding.message, finding.events)))
}
