// What it means for the written records to say just what a card's History does. These are the terms
// of the claims on `records.remodel`, and none of them runs.
import ./catalog { Card }
import ./chronology { is_commissioned }
import ./directory { bounds }
import ./history { History, Occasion }
import ./records { Acquisition, DateRecord, Event, MakingEvent, Ownership }

spec fn names_event(id: Text?, card: Card, found: History, source: Occasion?) -> Bool {
  match source {
    none => id is none
    some(occasion) => id == found.event_id(card, occasion)
  }
}

// The record has the occasion's narrowed range and its written one, and names what moved each end.
pub spec fn is_date_of(record: DateRecord, card: Card, found: History, occasion: Occasion) -> Bool {
  opaque
  date = found.date(occasion)
  record.range == bounds(date.range)
    and record.as_written == bounds(date.written)
    and names_event(record.earliest_required_by, card, found, date.earliest_from)
    and names_event(record.latest_required_by, card, found, date.latest_from)
}

pub spec fn is_making(event: MakingEvent, card: Card, found: History) -> Bool {
  event.id == history.making_id(card)
    and is_date_of(event.date, card, found, :making)
    and event.date_certainty == found.making.date_certainty()
}

pub spec fn is_acquisition(event: Acquisition, card: Card, found: History, at: Size) -> Bool {
  found.entries.get(at) is some(entry)
    and entry.content is :holding(holding)
    and holding.has_transfer
    and event.id == history.acquisition_id(card, at)
    and event.quote == entry.quote
    and event.certainty == entry.certainty
    and event.method == holding.method
    and is_date_of(
      event.date,
      card,
      found,
      if is_commissioned(found.entries, at) { :order(at) } else { :start(at) },
    )
}

pub spec fn is_ownership(event: Ownership, card: Card, found: History, at: Size) -> Bool {
  found.entries.get(at) is some(entry)
    and entry.content is :holding(holding)
    and holding.owner is not none
    and event.id == history.ownership_id(card, at)
    and event.quote == entry.quote
    and event.certainty == entry.certainty
    and is_date_of(event.start, card, found, :start(at))
    and is_date_of(event.end, card, found, :end(at))
}

pub spec fn is_from_clause(event: Event, card: Card, found: History, at: Size) -> Bool {
  opaque
  match event {
    :making(_) => false
    :acquisition(acquired) => is_acquisition(acquired, card, found, at)
    :ownership(owned) => is_ownership(owned, card, found, at)
  }
}

// The event is the making, or comes from one of the ownership note's clauses.
pub spec fn is_on_card(event: Event, card: Card, found: History) -> Bool {
  if event is :making(made) { return is_making(made, card, found) }
  any at in 0..found.entries.size { is_from_clause(event, card, found, at) }
}

// The clause's transfer and its owner each have their event.
pub spec fn has_events_for(events: [Event], card: Card, found: History, at: Size) -> Bool {
  some(:holding(holding)) = found.entries.get(at)?.content else return true
  (if holding.has_transfer {
    any event in events {
      event is :acquisition(_) and is_from_clause(event, card, found, at)
    }
  })
    and if holding.owner is not none {
      any event in events {
        event is :ownership(_) and is_from_clause(event, card, found, at)
      }
    }
}
