// What it means for the written records to say just what a card's History does. These are the terms
// of the claims on `records.remodel`, and none of them runs.
import ./catalog { Card, Quote }
import ./certainty { Certainty }
import ./chain { is_recorded_transfer }
import ./chronology { is_commissioned }
import ./days { Day }
import ./directory { Bounds, Directory, bounds }
import ./history { History, Occasion }
import ./makers { Maker }
import ./making { Statement }
import ./parties { Party }
import ./records { Acquisition, DateRecord, Event, MakingEvent, Ownership, Part }

spec fn making_id(card: Card) -> [u8] { "{card.id}/making".bytes }

spec fn acquisition_id(card: Card, history: History, at: Size) -> [u8] {
  entry = history.entries.get(at) else return []
  "{card.id}/acquisition/{entry.first_clause + 1}".bytes
}

spec fn ownership_id(card: Card, history: History, at: Size) -> [u8] {
  entry = history.entries.get(at) else return []
  "{card.id}/ownership/{entry.last_clause + 1}".bytes
}

// The id of the event that has the occasion's date. A transfer is the start of its ownership,
// unless it's a commission.
pub spec fn id_for(card: Card, history: History, occasion: Occasion) -> [u8] {
  match occasion {
    :making => making_id(card)
    :order(at) => acquisition_id(card, history, at)
    :start(at)
      if history.entries.get(at)?.content is some(:holding(holding))
        and holding.has_transfer
        and holding.method != :commission => acquisition_id(card, history, at)
    :start(at) | :end(at) => ownership_id(card, history, at)
  }
}

spec fn names_event(id: Text?, card: Card, history: History, source: Occasion?) -> Bool {
  match source {
    none => id is none
    some(occasion) => id is some(text) and text.bytes == id_for(card, history, occasion)
  }
}

// The record has the occasion's narrowed range and its written one, and names what moved each end.
pub spec fn is_date_of(
  record: DateRecord,
  card: Card,
  history: History,
  occasion: Occasion,
) -> Bool {
  opaque
  if not chronology.is_occasion(history.entries, occasion) { return false }
  date = history.date(occasion)
  record.range == bounds(date.range)
    and record.as_written == bounds(date.written)
    and names_event(record.earliest_required_by, card, history, date.earliest_from)
    and names_event(record.latest_required_by, card, history, date.latest_from)
}

// An acquisition has the date of its order, if it's a commission.
pub spec fn arrival(history: History, at: Size) -> Occasion {
  if is_commissioned(history.entries, at) { :order(at) } else { :start(at) }
}

pub spec fn is_making(event: MakingEvent, card: Card, history: History) -> Bool {
  event.id.bytes == making_id(card)
    and is_date_of(event.date, card, history, :making)
    and event.quotes == history.making.quotes
    and event.date_certainty == history.making.date_certainty()
}

pub spec fn is_acquisition(event: Acquisition, card: Card, history: History, at: Size) -> Bool {
  history.entries.get(at) is some(entry)
    and entry.content is :holding(holding)
    and holding.has_transfer
    and event.id.bytes == acquisition_id(card, history, at)
    and event.quote == entry.quote
    and event.certainty == entry.certainty
    and event.method == holding.method
    and is_date_of(event.date, card, history, arrival(history, at))
}

pub spec fn is_ownership(event: Ownership, card: Card, history: History, at: Size) -> Bool {
  history.entries.get(at) is some(entry)
    and entry.content is :holding(holding)
    and holding.owner is not none
    and event.id.bytes == ownership_id(card, history, at)
    and event.quote == entry.quote
    and event.certainty == entry.certainty
    and is_date_of(event.start, card, history, :start(at))
    and is_date_of(event.end, card, history, :end(at))
}

pub spec fn is_from_clause(event: Event, card: Card, history: History, at: Size) -> Bool {
  opaque
  match event {
    :making(_) => false
    :acquisition(acquired) => is_acquisition(acquired, card, history, at)
    :ownership(owned) => is_ownership(owned, card, history, at)
  }
}

// The event is the making, or comes from one of the ownership note's clauses.
pub spec fn is_on_card(event: Event, card: Card, history: History) -> Bool {
  if event is :making(made) { return is_making(made, card, history) }
  any at in 0..history.entries.size { is_from_clause(event, card, history, at) }
}

// The clause's transfer and its owner each have their event.
pub spec fn has_events_for(events: [Event], card: Card, history: History, at: Size) -> Bool {
  some(:holding(holding)) = history.entries.get(at)?.content else return true
  (if holding.has_transfer {
    any event in events {
      event is :acquisition(_) and is_from_clause(event, card, history, at)
    }
  })
    and if holding.owner is not none {
      any event in events {
        event is :ownership(_) and is_from_clause(event, card, history, at)
      }
    }
}

// Every event is one of the card's, and none of the card's is left out.
pub spec fn are_the_events(events: [Event], card: Card, history: History) -> Bool {
  (every event in events { is_on_card(event, card, history) })
    and (any event in events { event is :making(_) }) == not history.making.quotes.is_empty()
    and every at in 0..history.entries.size { has_events_for(events, card, history, at) }
}

pub spec fn is_id_of(id: Text?, party: Party?, links: Directory, card: Card) -> Bool {
  match party {
    none => id is none
    some(named) => id is some(text) and links.lists(card.id, named, text)
  }
}

// There's a part just if there's a party, and it has this certainty and this quote.
pub spec fn is_part(
  part: Part?,
  party: Party?,
  certainty: Certainty,
  quote: Quote,
  links: Directory,
  card: Card,
) -> Bool {
  is_id_of(part?.party, party, links, card)
    and if part is some(played) { played.certainty == certainty and played.quote == quote }
}

// The owner before, if the card records a transfer from them.
pub spec fn linked_owner(history: History, at: Size) -> Party? {
  if is_recorded_transfer(history.entries, at)
      and history.entries[at - 1].content is :holding(earlier) {
    earlier.owner?.party
  } else {
    none
  }
}

// An object comes from the linked owner, or else from the giver whom its clause names, if any. A
// giver who isn't named there is as doubtful as either clause. "Whom" is always the owner before.
pub spec fn is_giver(
  from: Part?,
  links: Directory,
  card: Card,
  history: History,
  at: Size,
) -> Bool {
  some(entry) = history.entries.get(at) else return false
  :holding(holding) = entry.content else return false
  if holding.giver?.is_whom == true {
    return history.entries.get(at - 1) is some(earlier)
      and earlier.content.owner() is some(owner)
      and is_part(
        from,
        owner.party,
        certainty.weaker(earlier.certainty, entry.certainty),
        entry.quote,
        links,
        card,
      )
  }

  linked = linked_owner(history, at)
  if linked is none or holding.giver is not none {
    return is_part(
      from,
      linked else holding.giver?.party,
      entry.certainty,
      entry.quote,
      links,
      card,
    )
  }

  before = history.entries[at - 1]
  is_part(
    from,
    linked,
    certainty.weaker(before.certainty, entry.certainty),
    before.quote,
    links,
    card,
  )
}

// "Her son" is tied to the owner before only by a recorded descent, inheritance or bequest.
pub spec fn is_owner(
  owner: Part?,
  links: Directory,
  card: Card,
  history: History,
  at: Size,
) -> Bool {
  some(entry) = history.entries.get(at) else return false
  :holding(holding) = entry.content else return false
  is_heir = holding.method is some(:descent | :inheritance | :bequest)
  kin_of = if is_heir and holding.owner?.kin is not none { linked_owner(history, at) } else { none }
  is_part(owner, holding.owner?.party, entry.certainty, entry.quote, links, card)
    and owner?.is_supplied == holding.owner?.is_supplied
    and is_id_of(owner?.relation?.of, kin_of, links, card)
}

pub spec fn is_dealer(
  dealer: Part?,
  links: Directory,
  card: Card,
  history: History,
  at: Size,
) -> Bool {
  history.entries.get(at) is some(entry)
    and entry.content is :holding(holding)
    and is_part(dealer, holding.dealer?.party, entry.certainty, entry.quote, links, card)
}

pub spec fn has_clauses_parties(
  event: Event,
  links: Directory,
  card: Card,
  history: History,
  at: Size,
) -> Bool {
  match event {
    :making(_) => false
    :acquisition(acquired) => is_giver(acquired.from, links, card, history, at)
      and is_owner(acquired.to, links, card, history, at)
      and is_dealer(acquired.through, links, card, history, at)
    :ownership(owned) => is_owner(owned.owner, links, card, history, at)
  }
}

pub spec fn is_maker(part: Part, maker: Statement<Maker>, links: Directory, card: Card) -> Bool {
  is_part(part, maker.value.party, maker.certainty, maker.quote, links, card)
    and is_id_of(part.relation?.of, maker.value.relation?.of, links, card)
}

pub spec fn has_makers(event: MakingEvent, links: Directory, card: Card, history: History) -> Bool {
  event.makers.size == history.making.makers.size and every at in 0..event.makers.size {
    is_maker(event.makers[at], history.making.makers[at], links, card)
  }
}

// Each part in the event is played by the party that its clause gives, and is just as sure.
pub spec fn has_its_parties(event: Event, links: Directory, card: Card, history: History) -> Bool {
  if event is :making(made) { return has_makers(made, links, card, history) }
  any at in 0..history.entries.size {
    is_from_clause(event, card, history, at)
      and has_clauses_parties(event, links, card, history, at)
  }
}

// The rest is about the harm to avoid, as a reader of the records alone would check it.

pub spec fn has_date(event: Event, date: DateRecord) -> Bool {
  match event {
    :making(made) => made.date == date
    :acquisition(acquired) => acquired.date == date
    :ownership(owned) => owned.start == date or owned.end == date
  }
}

// The event has this id, isn't in doubt, and has a written date that `fits`.
spec fn vouches(event: Event, id: [u8], end: End, day: Text?) -> Bool {
  match event {
    :making(made) => made.id.bytes == id
      and made.date_certainty is some(:certain | :unconfirmed)
      and end.of(made.date.as_written) == day
    :acquisition(acquired) => acquired.id.bytes == id
      and acquired.certainty is :certain | :unconfirmed
      and end.of(acquired.date.as_written) == day
    :ownership(owned) => owned.id.bytes == id
      and owned.certainty is :certain | :unconfirmed
      and (end.of(owned.start.as_written) == day or end.of(owned.end.as_written) == day)
  }
}

pub type End = earliest | latest

spec fn End.of(self, range: Bounds) -> Text? {
  if self is :earliest { range.earliest } else { range.latest }
}

// An end that isn't as written names another of the events, which has that very day written.
pub spec fn is_vouched_for(date: DateRecord, end: End, events: [Event]) -> Bool {
  opaque
  match if end is :earliest { date.earliest_required_by } else { date.latest_required_by } {
    none => end.of(date.range) == end.of(date.as_written)
    some(id) => end.of(date.range) is not none
      and any event in events { vouches(event, id.bytes, end, end.of(date.range)) }
  }
}

proof fn has_written_range(date: DateRecord, card: Card, history: History, occasion: Occasion) {
  claim if is_date_of(date, card, history, occasion) {
    date.as_written == bounds(chronology.written_range(history.making, history.entries, occasion))
  }
}

proof fn a_source_is_recorded(
  events: [Event],
  card: Card,
  history: History,
  source: Occasion,
  end: End,
  day: Day,
) {
  require are_the_events(events, card, history)
  require chronology.is_occasion(history.entries, source)
  require chronology.is_firm(history.making, history.entries, source)

  spec written = chronology.written_range(history.making, history.entries, source)

  require (if end is :earliest { written.earliest } else { written.latest }) == day

  claim any event in events {
    vouches(event, id_for(card, history, source), end, days.iso_text(day))
  }

  prove every date: DateRecord {
    if is_date_of(date, card, history, source) { end.of(date.as_written) == days.iso_text(day) }
  } by {
    has_written_range(date, card, history, source)
  }

  if source is :order(at) | :start(at) | :end(at) {
    prove has_events_for(events, card, history, at)
    prove history.entries[at].content is :holding(holding) and holding.is_complete()
  } else {
    prove history.making.date_certainty() is some(:certain | :unconfirmed)
  }
}

proof fn a_date_is_vouched_for(
  events: [Event],
  card: Card,
  history: History,
  occasion: Occasion,
  date: DateRecord,
  end: End,
) {
  require are_the_events(events, card, history)
  claim if is_date_of(date, card, history, occasion) { is_vouched_for(date, end, events) }

  if chronology.is_occasion(history.entries, occasion) {
    dating = history.date(occasion)
    if dating.earliest_from is some(source) and dating.range.earliest is some(day) {
      a_source_is_recorded(events, card, history, source, :earliest, day)
    }

    if dating.latest_from is some(source) and dating.range.latest is some(day) {
      a_source_is_recorded(events, card, history, source, :latest, day)
    }
  }
}

pub spec fn are_vouched_for(events: [Event]) -> Bool {
  every event in events {
    every date: DateRecord {
      every end: End {
        if has_date(event, date) { is_vouched_for(date, end, events) }
      }
    }
  }
}

pub proof fn every_date_is_vouched_for(events: [Event], card: Card, history: History) {
  require are_the_events(events, card, history)
  claim are_vouched_for(events)

  prove every occasion: Occasion {
    every date: DateRecord {
      every end: End {
        if is_date_of(date, card, history, occasion) { is_vouched_for(date, end, events) }
      }
    }
  } by {
    a_date_is_vouched_for(events, card, history, occasion, date, end)
  }
}
