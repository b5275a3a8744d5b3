// The linked records of one object, in the shape that they're written in. README.md describes it.
import json { Json }
import ./catalog { Card, Quote }
import ./certainty { Certainty }
import ./directory { Bounds, Directory, bounds }
import ./fidelity
import ./findings { Finding }
import ./history { History, Occasion, making_id, previous_owner, read_history, written_for }
import ./makers { Maker }
import ./making { Statement }
import ./owners { Holding, Mention }
import ./parties { Name, Party }
import ./phrases { Method }
import ./reporting

pub data DateRecord is Json {
  range: Bounds,
  as_written: Bounds,
  is_approximate: Bool,
  earliest_required_by: Text?,
  latest_required_by: Text?,
}

pub data RelationRecord is Json { kind: Text, of: Text? }

// A party's part in an event.
pub data Part {
  party: Text,
  is_supplied: Bool = false,
  role: Text? = none,
  relation: RelationRecord? = none,
  place: Text? = none,
  certainty: Certainty,
  quote: Quote,
}

pub Part is Json { omits_defaults = true }

pub data Location is Json { place: Text, certainty: Certainty, quote: Quote }

pub data MakingEvent is Json {
  id: Text,
  makers: List<Part>,
  places: List<Location>,
  date: DateRecord,
  date_certainty: Certainty?,
  quotes: List<Quote>,
}

pub data Acquisition is Json {
  id: Text,
  certainty: Certainty,
  method: Method?,
  from: Part?,
  to: Part?,
  through: Part?,
  place: Text?,
  date: DateRecord,
  quote: Quote,
}

pub data Ownership is Json {
  id: Text,
  certainty: Certainty,
  owner: Part,
  start: DateRecord,
  end: DateRecord,
  quote: Quote,
}

pub type Event = making(MakingEvent) | acquisition(Acquisition) | ownership(Ownership)

pub Event is Json { tag = :member("type") }

pub data ObjectRecord is Json { id: Text, card: Card, events: List<Event>, findings: List<Finding> }

spec fn Event.quotes_card(self, card: Card) -> Bool {
  match self {
    :making(made) => not made.quotes.is_empty()
      and (every quote in made.quotes { quote.is_from(card) })
      and every maker in made.makers { maker.quote.is_from(card) }
    :acquisition(acquired) => acquired.quote.is_from(card)
    :ownership(owned) => owned.quote.is_from(card)
  }
}

// A range that takes an end from an approximate date is approximate too.
fn date_record(card: Card, history: History, occasion: Occasion) -> DateRecord {
  claim fidelity.is_date_of(result, card, history, occasion)

  date = history.date(occasion)
  sources: [Occasion?; 3] = [occasion, date.earliest_from, date.latest_from]
  DateRecord {
    range: bounds(date.range),
    as_written: bounds(date.written),
    is_approximate: sources.any(source => {
      source is some(each) and written_for(history.making, history.entries, each).is_approximate
    }),
    earliest_required_by: date.earliest_from.map(source => history.event_id(card, source)),
    latest_required_by: date.latest_from.map(source => history.event_id(card, source)),
  }
}

fn maker_part(edit links: Directory, card: Card, maker: Statement<Maker>) -> Part {
  claim fidelity.is_maker(result, maker, links, card) and links.extends(old links)

  party = links.party(card.id, maker.value.party)
  relation = maker.value.relation.map(tie => {
    RelationRecord { kind: tie.kind, of: tie.of.map(other => links.party(card.id, other)) }
  })

  Part { party, role: maker.value.role, relation, certainty: maker.certainty, quote: maker.quote }
}

fn making_event(edit links: Directory, card: Card, history: History) -> MakingEvent {
  claim fidelity.is_making(result, card, history)
  claim fidelity.has_makers(result, links, card, history) and links.extends(old links)

  made = history.making
  var parts = List<Part>()
  for maker in made.makers { parts.push(maker_part(edit links, card, maker)) }
  MakingEvent {
    id: making_id(card),
    makers: parts,
    places: made.places.map(place => {
      Location { place: links.place(place.value), certainty: place.certainty, quote: place.quote }
    }),
    date: date_record(card, history, :making),
    date_certainty: made.date_certainty(),
    quotes: made.quotes,
  }
}

fn part(
  edit links: Directory,
  card: Card,
  mention: Mention,
  certainty: Certainty,
  quote: Quote,
) -> Part {
  claim fidelity.is_part(result, mention.party, certainty, quote, links, card)
  claim result.relation?.of is none and (result.relation is none) == (mention.kin is none)
  claim result.is_supplied == mention.is_supplied
  claim links.extends(old links)

  Part {
    party: links.party(card.id, mention.party),
    is_supplied: mention.is_supplied,
    relation: mention.kin.map(kind => RelationRecord { kind, of: none }),
    place: mention.place.map(place => links.place(place)),
    certainty,
    quote,
  }
}

// An heir's kin is the owner before, if nothing lies between them. After any other transfer, as in
// "seized by the state; restituted to her heirs", "her" may be someone else.
fn owner_part(
  edit links: Directory,
  card: Card,
  history: History,
  at: Size,
  owner: Mention,
) -> Part {
  require at < history.entries.size
  proved require history.entries[at].content is :holding(holding) and holding.owner == owner
  claim fidelity.is_owner(result, links, card, history, at) and links.extends(old links)

  var owned_by =
    part(edit links, card, owner, history.entries[at].certainty, history.entries[at].quote)
  if history.holding(at)?.method?.follows_death == true
      and edit owned_by.relation is some(relation)
      and previous_owner(history.entries, at) is some(previous) {
    relation.of = links.party(card.id, previous.owner.party)
  }

  owned_by
}

fn giver_part(
  edit links: Directory,
  card: Card,
  history: History,
  at: Size,
  holding: Holding,
) -> Part? {
  require at < history.entries.size
  proved require history.entries[at].content == :holding(holding)
  claim fidelity.is_giver(result, links, card, history, at) and links.extends(old links)

  entry = history.entries[at]
  if holding.giver is some(giver) and giver.is_whom {
    // Linked or not, it's that owner's own party, and saying "whom" removes no doubt about her.
    before = history.entries[at - 1]
    owner = before.content.owner() else panic("a clause with no owner before it is unparsed")
    level = certainty.weaker(before.certainty, entry.certainty)
    return part(edit links, card, Mention { ..giver, party: owner.party }, level, entry.quote)
  }

  previous = previous_owner(history.entries, at)
  if holding.giver is some(giver) {
    // The earlier clause may have the life dates that say which of two namesakes this is.
    party: Party = previous?.owner.party else giver.party
    return part(edit links, card, Mention { ..giver, party }, entry.certainty, entry.quote)
  }

  before = try previous
  part(edit links, card, Mention { ..before.owner, kin: none }, before.certainty, before.quote)
}

fn holding_events(edit links: Directory, card: Card, history: History, at: Size) -> List<Event> {
  require at < history.entries.size
  claim every event in result { fidelity.is_from_clause(event, card, history, at) }
  claim fidelity.has_events_for(result, card, history, at)
  claim every event in result {
    fidelity.has_clauses_parties(event, links, card, history, at)
  }

  claim links.extends(old links)

  holding = history.holding(at) else return []
  certainty = history.entries[at].certainty
  quote = history.entries[at].quote
  from = giver_part(edit links, card, history, at, holding)
  to = holding.owner.map(owner => owner_part(edit links, card, history, at, owner))

  var events = List<Event>()
  if holding.has_transfer {
    events.push(:acquisition(Acquisition {
      id: history.acquisition_id(card, at),
      certainty,
      method: holding.method,
      from,
      to,
      through: holding.dealer.map(dealer => part(edit links, card, dealer, certainty, quote)),
      place: holding.place.map(place => links.place(place)),
      date: date_record(card, history, history.arrival(at)),
      quote,
    }))
  }

  if to is some(owner) {
    events.push(:ownership(Ownership {
      id: history.ownership_id(card, at),
      certainty,
      owner,
      start: date_record(card, history, :start(at)),
      end: date_record(card, history, :end(at)),
      quote,
    }))
  }

  events
}

pub fn remodel(
  edit links: Directory,
  list: phrases.Phrases,
  card: Card,
  museum: Name? = none,
) -> ObjectRecord {
  claim result.card == card
  claim every event in result.events { event.quotes_card(card) }

  spec expected = read_history(list, card, museum)
  claim fidelity.are_the_events(result.events, card, expected)
  claim fidelity.are_vouched_for(result.events)
  claim reporting.has_the_unparsed(result.findings, expected)
  claim reporting.has_the_conflicts(result.findings, card, expected)
  claim reporting.has_the_early_starts(result.findings, card, expected)
  claim reporting.has_the_lifetimes(result.findings, card, expected)
  claim result.findings.any(finding => finding.kind is :impossible)
    == reporting.is_impossible(expected)
  claim reporting.has_the_gaps(result.findings, card, expected)

  // The ids stay right, however many cards follow.
  claim every event in result.events { fidelity.has_its_parties(event, links, card, expected) }
  claim links.extends(old links)

  history = read_history(list, card, museum)
  var events = List<Event>()
  if not history.making.quotes.is_empty() {
    events.push(:making(making_event(edit links, card, history)))
  }

  for at in 0..history.entries.size {
    invariant every event in events { fidelity.has_its_parties(event, links, card, history) }

    events.append(holding_events(edit links, card, history, at))
  }

  proof fidelity.every_date_is_vouched_for(events, card, history)
  ObjectRecord { id: card.id, card, events, findings: findings.findings_for(card, history) }
}
